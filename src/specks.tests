// Whole runs of the command that leave out specks.
import server/scenarios { read_file_bytes, run_command, write_file }
import ./shapes { box, inside_out }
import ./stl { Facet }
import ./tool { check_report, no_pockets, none_filled, whole_millimeters, with_tool }

// A block, and a slab in the air beside it.
fn block_and_slab() -> List<Facet> {
  box((0.0, 0.0, 0.0), (4.0, 4.0, 5.0)) + box((9.0, 0.0, 2.0), (12.0, 2.0, 4.0))
}

// One pixel that's the whole top layer, and four that are beside the slab.
fn flakes() -> List<Facet> {
  box((6.0, 0.0, 5.0), (7.0, 1.0, 6.0)) + box((6.0, 2.0, 2.0), (8.0, 4.0, 3.0))
}

test "an island of just N pixels is a speck, and a layer that's left black still counts"
    with scenarios {
  check_report([block_and_slab() + flakes()], "--screen 14x6 {whole_millimeters} --speck 4", [
    "layers: 6",
    "resin: 0.092000 ml",
    "islands: 1",
    "layer 3: 6 pixels in a 3x2 box at (10, 3)",
    "specks: 2",
    no_pockets,
  ])
}

test "an island of one more isn't" with scenarios {
  check_report([block_and_slab() + flakes()], "--screen 14x6 {whole_millimeters} --speck 3", [
    "layers: 6",
    "resin: 0.096000 ml",
    "islands: 2",
    "layer 3: 4 pixels in a 2x2 box at (7, 1)",
    "layer 3: 6 pixels in a 3x2 box at (10, 3)",
    "specks: 1",
    no_pockets,
  ])
}

test "gray pixels count in full, a corner joins nothing, and what's held is no speck"
    with scenarios {
  pins = box((0.0, 0.0, 0.0), (1.0, 1.0, 4.0))
    + box((11.0, 5.0, 0.0), (12.0, 6.0, 1.0))
    + box((2.0, 1.0, 2.0), (4.0, 2.0, 3.0))
    + box((4.0, 2.0, 2.0), (6.0, 3.0, 3.0))
    + box((7.75, 4.0, 2.0), (9.25, 5.0, 3.0))
  check_report([pins], "--screen 14x8 {whole_millimeters} --speck 2", [
    "layers: 4",
    "resin: 0.006502 ml",
    "islands: 1",
    "layer 3: 3 pixels in a 3x1 box at (8, 2)",
    "specks: 2",
    no_pockets,
  ])
}

test "a speck in a pocket becomes part of it" with scenarios {
  jar = box((0.0, 0.0, 0.0), (8.0, 8.0, 8.0)) + inside_out(box((2.0, 2.0, 2.0), (6.0, 6.0, 6.0)))
  check_report(
    [jar, box((3.0, 3.0, 3.0), (5.0, 4.0, 4.0))],
    "--screen 10x10 {whole_millimeters} --speck 2",
    [
      "layers: 8",
      "resin: 0.448000 ml",
      "islands: 0",
      "specks: 1",
      "pockets: 1 (0.064000 ml)",
      "layers 3-6: 0.064000 ml at (3, 3)",
    ],
  )
}

// A cube on a post, with a stud under its middle. A hole leaves just the stud's corners.
fn studded() -> List<Facet> {
  box((0.0, 0.0, 0.0), (1.0, 1.0, 4.0))
    + box((1.0, 1.0, 3.0), (4.0, 4.0, 4.0))
    + box((0.0, 0.0, 4.0), (5.0, 5.0, 9.0))
}

test "the specks at a hole's rim are left out" with scenarios {
  check_report([studded()], "--screen 7x7 {whole_millimeters} --wall 1 --drain 2 --speck 1", [
    "layers: 9",
    "resin: 0.097000 ml",
    "islands: 0",
    "specks: 4",
    "drains: 1 (0.028000 ml)",
    "layers 4-5: 0.028000 ml at (3, 3)",
    none_filled,
    no_pockets,
  ])
}

test "specks are counted even if there are none" with scenarios {
  check_report([studded()], "--screen 7x7 {whole_millimeters} --wall 1 --speck 1", [
    "layers: 9",
    "resin: 0.110000 ml",
    "islands: 1",
    "layer 4: 9 pixels in a 3x3 box at (2, 2)",
    "specks: 0",
    "pockets: 1 (0.028000 ml)",
    "layers 5-8: 0.028000 ml at (3, 3)",
  ])
}

// The pin is taller than any one job.
test "a slab that rested only on specks is an island" with scenarios {
  pin = box((3.0, 1.0, 1.0), (4.0, 2.0, 41.0))
  model = box((0.0, 0.0, 0.0), (1.0, 1.0, 1.0)) + pin + box((2.0, 0.0, 41.0), (5.0, 3.0, 43.0))
  check_report([model], "--screen 5x3 {whole_millimeters} --speck {each(1, 8)}", [
    "layers: 43",
    "resin: 0.019000 ml",
    "islands: 1",
    "layer 42: 9 pixels in a 3x3 box at (2, 0)",
    "specks: 40",
    "layers 2-41: 40 pixels at (3, 1)",
    no_pockets,
  ])
}

test "specks are in no picture, even as the layer beneath" with scenarios {
  with_tool(() => {
    write_file("a.stl", shapes.binary_stl(block_and_slab()))
    write_file("b.stl", shapes.binary_stl(flakes() + box((6.0, 0.0, 1.0), (7.0, 1.0, 2.0))))
    expect run_command("slice a.stl -o plain --screen 14x6 {whole_millimeters}").exit_code == 0
    expect run_command(
      "slice a.stl b.stl -o out --screen 14x6 {whole_millimeters} --speck 4"
    ).exit_code == 0
    for layer in 1..=6 {
      picture = read_file_bytes("out/islands-0000{layer}.png")
      expect (picture is not none) == (layer == 3)
      expect picture == read_file_bytes("plain/islands-0000{layer}.png")
    }
  })
}

test "nothing is written if N is out of range" with scenarios {
  with_tool(() => {
    write_file("a.stl", shapes.binary_stl(studded()))
    result = run_command("slice a.stl -o out --speck {each(0, 1001)}")
    expect result.exit_code == 2 and result.stdout == "" and result.stderr.contains("--speck")
    expect read_file_bytes("out/masks.rle") is none and read_file_bytes("out/report.txt") is none
  })
}

// Pins of 1.5 to 3 mm get lines, and so does a fork. One of just 1 mm doesn't, and nor do two such
// that meet only at an edge.
test "each strand over a millimeter tall is listed" with scenarios {
  fringe = box((0.0, 0.0, 0.0), (2.0, 6.0, 6.0))
    + box((0.0, 0.0, 5.0), (14.0, 6.0, 6.0))
    + box((3.0, 1.0, 2.0), (4.0, 2.0, 5.5))
    + box((5.0, 1.0, 4.0), (6.0, 2.0, 5.5))
    + box((7.0, 1.0, 3.0), (8.0, 2.0, 4.0))
    + box((9.0, 1.0, 3.5), (10.0, 2.0, 4.0))
    + box((7.0, 1.0, 4.0), (10.0, 2.0, 4.5))
    + box((12.0, 3.0, 1.0), (13.0, 4.0, 3.0))
    + box((11.0, 2.0, 3.0), (14.0, 5.0, 5.5))
    + box((4.0, 4.0, 1.0), (5.0, 5.0, 2.0))
    + box((5.0, 4.0, 2.0), (6.0, 5.0, 3.0))
  check_report([fringe], "--screen 14x6 --pixel 1 --layer 0.5 --speck 3", [
    "layers: 12",
    "resin: 0.162000 ml",
    "islands: 1",
    "layer 7: 9 pixels in a 3x3 box at (11, 1)",
    "specks: 20",
    "layers 3-6: 4 pixels at (12, 2)",
    "layers 5-10: 6 pixels at (3, 4)",
    "layers 7-9: 6 pixels at (7, 4)",
    no_pockets,
  ])
}

test "a long pin that hangs from an arm isn't left out unannounced" with scenarios {
  arm = box((0.0, 0.0, 0.0), (10.0, 10.0, 32.0)) + box((0.0, 0.0, 30.0), (30.0, 10.0, 32.0))
  check_report([arm + box((20.0, 4.0, 10.0), (20.5, 4.5, 31.0))], "--speck 100", [
    "layers: 640",
    "resin: 3.600000 ml",
    "islands: 0",
    "specks: 400",
    "layers 201-600: 40000 pixels at (2020, 1210)",
    no_pockets,
  ])
}

test "a strand may be one pixel, in the screen's corner and on the top layer" with scenarios {
  model = box((1.0, 0.0, 0.0), (2.0, 1.0, 2.0)) + box((0.0, 1.0, 2.0), (1.0, 2.0, 4.0))
  check_report([model], "--screen 2x2 --pixel 1 --layer 2 --speck 1", [
    "layers: 2",
    "resin: 0.002000 ml",
    "islands: 0",
    "specks: 1",
    "layers 2-2: 1 pixel at (0, 0)",
    no_pockets,
  ])
}

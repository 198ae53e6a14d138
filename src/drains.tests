// Whole runs of the command that report pockets and drain hollows.
import server/scenarios { read_file_bytes, run_command, write_file }
import ./shapes { box, cube, inside_out }
import ./stl
import ./tool {
  check_report, half_millimeters, no_drains, no_pockets, none_filled, small_printer, with_tool,
}

test "a hollow that isn't drained is a pocket" with scenarios {
  check_report([cube(0.0, 10.0)], "--screen 40x40 {half_millimeters} --wall 2", [
    "layers: 20",
    "resin: 0.784000 ml",
    "islands: 0",
    "pockets: 1 (0.216000 ml)",
    "layers 5-16: 0.216000 ml at (14, 14)",
  ])
}

test "a cube is drained to the plate" with scenarios {
  check_report([cube(0.0, 10.0)], "--screen 40x40 {half_millimeters} --wall 2 --drain 2", [
    "layers: 20",
    "resin: 0.777500 ml",
    "islands: 0",
    "drains: 1 (0.216000 ml)",
    "layers 1-4: 0.216000 ml at (16, 16)",
    none_filled,
    no_pockets,
  ])
}

test "a hollow that's a pixel too narrow for the circle is filled" with scenarios {
  cubes = cube(0.0, 10.0) + box((12.0, 0.0, 0.0), (22.5, 10.5, 10.0))
  check_report([cubes], "--screen 51x31 {half_millimeters} --wall 2 --drain 6", [
    "layers: 20",
    "resin: 1.792500 ml",
    "islands: 0",
    "drains: 1 (0.253500 ml)",
    "layers 1-4: 0.253500 ml at (37, 15)",
    "filled: 1 (0.216000 ml)",
    "layers 5-16: 0.216000 ml at (7, 10)",
    no_pockets,
  ])
}

test "a hole of oblong pixels misses the supports" with scenarios {
  supports = box((0.0, 0.0, 0.0), (10.0, 10.0, 0.5))
    + box((3.0, 6.0, 0.0), (4.0, 7.0, 3.5))
    + box((6.0, 2.0, 0.0), (7.0, 3.0, 3.5))
  options = "--screen 24x48 --pixel 0.5x0.25 --layer 0.5 --wall 1.8 --drain 2"
  check_report([box((0.0, 0.0, 3.0), (10.0, 10.0, 13.0)), supports], options, [
    "layers: 26",
    "resin: 0.832750 ml",
    "islands: 0",
    "drains: 1 (0.216000 ml)",
    "layers 7-10: 0.216000 ml at (12, 16)",
    none_filled,
    no_pockets,
  ])
}

test "a low hole through a keel is taken before a shallow one" with scenarios {
  outline = [(0.0, 0.0), (8.0, 8.0), (8.0, 14.0), (-8.0, 14.0), (-8.0, 8.0)]
  keel = shapes.prism(outline, 0.0, 10.0).map(facet => {
    [a, b, c] = facet
    [stood_up(a), stood_up(c), stood_up(b)]
  })

  shelf = box((0.0, 0.0, 9.0), (16.0, 10.0, 14.0))
  check_report([keel + shelf], "--screen 52x24 {half_millimeters} --wall 1.5 --drain 2.5", [
    "layers: 28",
    "resin: 1.325089 ml",
    "islands: 0",
    "drains: 1 (0.658000 ml)",
    "layers 2-12: 0.658000 ml at (14, 7)",
    none_filled,
    no_pockets,
  ])
}

fn stood_up(point: stl.Point) -> stl.Point { stl.Point { x: point.x, y: point.z, z: point.y } }

test "a hollow over ribs is filled, and those one above another each get a hole" with scenarios {
  ribs = List.filled_by(5, i => box((F64(2 * i), 0.0, 0.0), (F64(2 * i + 1), 10.0, 1.5))).flatten()
  ribbed = box((0.0, 0.0, 1.0), (10.0, 10.0, 11.0)) + ribs
  pair = box((12.0, 0.0, 0.0), (22.0, 10.0, 8.0))
    + box((12.0, 0.0, 11.0), (22.0, 10.0, 19.0))
    + box((12.0, 0.0, 7.0), (13.0, 10.0, 12.0))
  check_report([ribbed, pair], "--screen 48x24 {half_millimeters} --wall 2 --drain 2", [
    "layers: 38",
    "resin: 2.379000 ml",
    "islands: 0",
    "drains: 2 (0.288000 ml)",
    "layers 1-4: 0.144000 ml at (32, 8)",
    "layers 23-26: 0.144000 ml at (32, 8)",
    "filled: 1 (0.216000 ml)",
    "layers 7-18: 0.216000 ml at (6, 6)",
    no_pockets,
  ])
}

test "the model's own pockets are left as they are, and a cup on the plate is none" with scenarios {
  own = box((0.0, 0.0, 0.0), (20.0, 10.0, 10.0)) + inside_out(
    box((2.0, 2.0, 2.0), (4.0, 4.0, 4.0))
      + box((4.0, 4.0, 4.0), (5.0, 5.0, 5.0))
      + box((2.0, 7.0, 7.0), (2.5, 7.5, 7.5))
  )

  cup = box((22.0, 0.0, 0.0), (23.0, 4.0, 3.0))
    + box((25.0, 0.0, 0.0), (26.0, 4.0, 3.0))
    + box((22.0, 0.0, 0.0), (26.0, 1.0, 3.0))
    + box((22.0, 3.0, 0.0), (26.0, 4.0, 3.0))
    + box((22.0, 0.0, 2.0), (26.0, 4.0, 3.0))
  check_report([own, cup], "--screen 60x24 {half_millimeters} --wall 2.5 --drain 2", [
    "layers: 20",
    "resin: 1.764625 ml",
    "islands: 0",
    "drains: 1 (0.258125 ml)",
    "layers 1-5: 0.258125 ml at (21, 9)",
    none_filled,
    "pockets: 3 (0.009125 ml)",
    "layers 5-8: 0.008000 ml at (8, 14)",
    "layers 9-10: 0.001000 ml at (12, 12)",
  ])
}

test "a wall that's too thick leaves nothing to drain" with scenarios {
  options = "--screen 40x40 {half_millimeters} --wall {each("5", "1000")} --drain 2"
  rest: List<Str> = ["resin: 1.000000 ml", "islands: 0", no_drains, none_filled, no_pockets]
  check_report([cube(0.0, 10.0)], options, ["layers: 20"] + rest)
  check_report([cube(0.0, 10.0)], "{small_printer} --wall 6 --drain 2", ["layers: 10"] + rest)
}

test "a print whose hollows are all filled is the solid one, even if the circle is off the screen"
    with scenarios {
  with_tool(() => {
    write_file("a.stl", shapes.binary_stl(cube(0.0, 10.0)))
    command = "slice a.stl --screen 20x20 {half_millimeters}"
    expect run_command("{command} -o solid").exit_code == 0
    expect run_command("{command} -o filled --wall 2 --drain {each("6", "1000")}").stdout
        .lines()[3..]
      == [no_drains, "filled: 1 (0.216000 ml)", "layers 5-16: 0.216000 ml at (4, 4)", no_pockets]
    expect read_file_bytes("filled/masks.rle") == read_file_bytes("solid/masks.rle")
  })
}

// The block has a flat chamber under all of its hollow. The chimney, if there is one, is the only
// way from that to the air, and ends in the top layer.
test "a hole may end in a chamber just if that's open, however far above" with scenarios {
  has_chimney = each(false, true)
  block = box((0.0, 0.0, 0.0), (14.0, 10.0, 1.0))
    + box((0.0, 0.0, 2.0), (12.0, 10.0, 12.0))
    + box((0.0, 0.0, 0.0), (1.0, 10.0, 12.0))
    + box((13.0, 0.0, 0.0), (14.0, 10.0, 12.0))
    + box((0.0, 0.0, 0.0), (14.0, 1.0, 12.0))
    + box((0.0, 9.0, 0.0), (14.0, 10.0, 12.0))
  lid = box((0.0, 0.0, 11.5), (if has_chimney { 12.0 } else { 14.0 }, 10.0, 12.0))
  lines: List<Str> = if has_chimney {
    [
      "layers: 24",
      "resin: 1.209500 ml",
      "islands: 0",
      "drains: 1 (0.288000 ml)",
      "layers 5-8: 0.288000 ml at (6, 6)",
      none_filled,
      no_pockets,
    ]
  } else {
    [
      "layers: 24",
      "resin: 1.508000 ml",
      "islands: 0",
      no_drains,
      "filled: 1 (0.288000 ml)",
      "layers 9-20: 0.288000 ml at (4, 4)",
      "pockets: 1 (0.172000 ml)",
      "layers 3-23: 0.172000 ml at (2, 2)",
    ]
  }

  check_report([block + lid], "--screen 28x20 {half_millimeters} --wall 2 --drain 2", lines)
}

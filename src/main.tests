// These tests run the real main on a simulated machine.
import server/scenarios {
  CommandResult, check_concurrent, power_loss, read_file, read_file_bytes, run_command,
  set_disk_fault, write_file,
}
import ./grids
import ./shapes
import ./tool {
  failure, no_pockets, slice_models, small_printer, success, whole_millimeters, with_tool,
}

test "overlapping models, in both forms, use the resin of their union" with scenarios {
  with_tool(() => {
    cube = shapes.box((0.0, 0.0, 0.0), (1.0, 1.0, 1.0))
    write_file("a.stl", shapes.binary_stl(cube))
    write_file("b.stl", shapes.text_stl(shapes.box((0.5, 0.0, 0.0), (1.5, 1.0, 1.0))))
    expect run_command("slice -o out a.stl b.stl")
      == CommandResult { stdout: "layers: 20\nresin: 0.001500 ml\nislands: 0\n{no_pockets}\n" }
  })
}

test "a model that can't be used is named" with scenarios {
  with_tool(() => {
    write_file("a.stl", "hello")
    expect run_command("slice -o out a.stl")
      == failure(1, "a.stl: it isn't an STL file, or it has the wrong length")
    expect run_command("slice -o out b.stl") == failure(2, "b.stl: no such file or folder")

    write_file("c.stl", shapes.binary_stl(shapes.box((0.0, 0.0, 0.0), (1.0, 2.0, 3.0))[1..]))
    expect run_command("slice -o out c.stl") == failure(
      1,
      "c.stl: it isn't closed: there's a hole or a flipped triangle at the edge from (0, 0, 0) to (1, 2, 0)",
    )
  })
}

test "a model that doesn't fit is refused" with scenarios {
  with_tool(() => {
    write_file("a.stl", shapes.binary_stl(shapes.box((0.0, 0.0, 0.0), (1.0, 2.0, 3.0))))
    expect run_command("slice -o out a.stl --screen 100x50 --pixel 0.019x0.024")
      == failure(1, "the model is 1.000 x 2.000 mm, but the screen is 1.900 x 1.200 mm")
  })
}

test "an option that's out of range is refused" with scenarios {
  with_tool(() => {
    for (option, value) in [
      ("--wall", "0"),
      ("--wall", "-1"),
      ("--drain", "0"),
      ("--drain", "1001"),
      ("--drain", "0.0000001"),
      ("--speck", "0"),
      ("--speck", "-1"),
      ("--speck", "1001"),
      ("--speck", "1.5"),
      ("--speck", "few"),
      ("--speck", "99999999999999999999"),
      ("--speck", ""),
      ("--layer", "0"),
      ("--layer", "1001"),
      ("--layer", "0.0000001"),
      ("--screen", "0x5"),
      ("--screen", "65536x5"),
      ("--screen", "5"),
      ("--pixel", "0"),
      ("--pixel", "1x"),
    ] {
      result = run_command("slice -o out a.stl {option} {value}")
      expect result.exit_code == 2 and result.stderr.contains(option)
      expect not result.stderr.contains("needs --wall")
    }
  })
}

test "a drain needs a wall, and nothing is written without one" with scenarios {
  with_tool(() => {
    write_file("cube.stl", shapes.binary_stl(shapes.box((0.0, 0.0, 0.0), (10.0, 10.0, 10.0))))
    expect run_command("slice cube.stl -o out --drain 2")
      == failure(2, "--drain needs --wall (see --help)")
    expect read_file_bytes("out/masks.rle") is none and read_file("out/report.txt") is none
  })
}

const tiny = "--screen 4x3 {whole_millimeters}"

test "the folder holds the masks and the report" with scenarios {
  with_tool(() => {
    write_file("a.stl", shapes.binary_stl(shapes.box((0.0, 0.0, 0.0), (2.0, 1.0, 1.0))))
    report = "layers: 1\nresin: 0.002000 ml\nislands: 0\n{no_pockets}\n"
    expect run_command("slice a.stl -o out {tiny}") == CommandResult { stdout: report }
    expect read_file("out/report.txt") == report

    masks = read_file_bytes("out/masks.rle") else panic("there are no masks")
    expect masks.starts_with("RESINRL1") and masks[44..] == [0, 5, 255, 2, 0, 5]
    expect run_command("slice a.stl -o a.stl {tiny}").exit_code == 3
  })
}

test "two runs into one folder act as if one ran after the other" with scenarios {
  with_tool(() => {
    write_file("a.stl", shapes.binary_stl(shapes.box((0.0, 0.0, 0.0), (2.0, 1.0, 1.0))))
    write_file("b.stl", shapes.binary_stl(shapes.box((0.0, 0.0, 0.0), (1.0, 1.0, 2.0))))
    check_concurrent("slice a.stl -o out {tiny}", "slice b.stl -o out {tiny}")
  })
}

test "show draws a layer, or says why it can't" with scenarios {
  with_tool(() => {
    base = shapes.box((0.0, 0.0, 0.0), (4.0, 1.0, 1.0))
    write_file("a.stl", shapes.binary_stl(base + shapes.box((0.0, 0.0, 1.0), (1.5, 1.0, 2.0))))
    expect run_command("slice a.stl -o out {tiny}").exit_code == 0
    expect run_command("show out/masks.rle 2 -o 2.png") == CommandResult {}
    expect read_file_bytes("2.png")
      == picture.of_mask(grids.mask_of([[0, 0, 0, 0], [255, 128, 0, 0], [0, 0, 0, 0]]), 4)

    for number in [0, 3] {
      expect run_command("show out/masks.rle {number} -o x.png")
        == failure(1, "out/masks.rle: its layers are numbered from 1 to 2")
    }

    expect run_command("show a.stl 1 -o x.png")
      == failure(1, "a.stl: it isn't a mask file, or its header is damaged")
    expect run_command("show out/masks.rle 1 -o out/masks.rle")
      == failure(1, "the picture would replace the mask file")

    masks = read_file_bytes("out/masks.rle") else panic("there are no masks")
    write_file("short.rle", masks[..masks.size - 1])
    expect run_command("show short.rle 2 -o x.png")
      == failure(1, "short.rle: layer 2 is damaged or cut short")
    expect read_file_bytes("x.png") is none
  })
}

test "a report with every list has them in order, and its top layer can be shown" with scenarios {
  blocks = shapes.cube(0.0, 8.0) + shapes.box((9.0, 0.0, 0.0), (13.0, 4.0, 8.0))
  jar = shapes.box((14.0, 0.0, 0.0), (18.0, 4.0, 4.0))
    + shapes.inside_out(shapes.box((15.0, 1.0, 1.0), (17.0, 3.0, 3.0)))
  hanging =
    shapes.box((10.0, 6.0, 2.0), (11.0, 7.0, 5.0)) + shapes.box((9.0, 5.0, 5.0), (12.0, 8.0, 6.0))
  with_tool(() => {
    options = "--screen 20x10 {whole_millimeters} --wall 1 --drain 2 --speck 2"
    expect slice_models([blocks, jar, hanging], options) == success([
      "layers: 8",
      "resin: 0.484000 ml",
      "islands: 1",
      "layer 6: 9 pixels in a 3x3 box at (10, 1)",
      "specks: 3",
      "layers 3-5: 3 pixels at (11, 2)",
      "drains: 1 (0.216000 ml)",
      "layers 1-1: 0.216000 ml at (3, 3)",
      "filled: 1 (0.024000 ml)",
      "layers 2-7: 0.024000 ml at (11, 6)",
      "pockets: 1 (0.008000 ml)",
      "layers 2-3: 0.008000 ml at (16, 6)",
    ])

    roofs = List.filled_by(10, y => List.filled_by(20, x => {
      if 1 <= x < 9 and 1 <= y < 9 or 10 <= x < 14 and 5 <= y < 9 { u8(255) } else { 0 }
    }))

    expect run_command("show out/masks.rle 8 -o top.png") == CommandResult {}
    expect read_file_bytes("top.png") == picture.of_mask(grids.mask_of(roofs), 20)
    expect run_command("show out/masks.rle 9 -o above.png")
      == failure(1, "out/masks.rle: its layers are numbered from 1 to 8")
    expect read_file_bytes("above.png") is none
  })
}

test "a hollow cube keeps exactly its walls, and a thick wall leaves it solid" with scenarios {
  with_tool(() => {
    // The halves meet in the middle of a pixel, and there must be no wall between them.
    left = shapes.box((0.0, 0.0, 0.0), (4.1, 10.0, 10.0))
    write_file("a.stl", shapes.binary_stl(left + shapes.box((4.1, 0.0, 0.0), (10.0, 10.0, 10.0))))
    for (wall, resin) in [
      ("2", "0.784000"),
      ("1.9", "0.784000"),
      ("5", "1.000000"),
      ("1000", "1.000000"),
    ] {
      report =
        run_command("slice a.stl -o out --screen 44x24 --pixel 0.25x0.5 --layer 0.2 --wall {wall}")
      expect report.stdout.starts_with("layers: 50\nresin: {resin} ml\n")
    }
  })
}

// A post, and two blocks that start in the air beside it. One starts a later band of layers.
fn floating_blocks() -> List<u8> {
  shapes.binary_stl(
    shapes.box((0.0, 0.0, 0.0), (1.0, 3.0, 40.0))
      + shapes.box((2.0, 0.0, 1.0), (4.0, 2.0, 3.0))
      + shapes.box((3.0, 2.0, 32.0), (4.0, 3.0, 33.0))
  )
}

test "each island is reported, on the layer where it starts" with scenarios {
  with_tool(() => {
    write_file("a.stl", floating_blocks())
    expect run_command("slice a.stl -o out {tiny}").stdout.lines() == [
      "layers: 40",
      "resin: 0.129000 ml",
      "islands: 2",
      "layer 2: 4 pixels in a 2x2 box at (2, 1)",
      "layer 33: 1 pixel in a 1x1 box at (3, 0)",
      no_pockets,
    ]

    for layer in 1..=40 {
      picture = read_file_bytes("out/islands-{layer.zero_pad(5)}.png")
      expect (picture is not none) == (layer == 2 or layer == 33)
    }
  })
}

test "a large island's size has no commas" with scenarios {
  with_tool(() => {
    post = shapes.box((0.0, 0.0, 0.0), (2.0, 2.0, 3.0))
    write_file("a.stl", shapes.text_stl(post + shapes.box((4.0, 0.0, 2.0), (44.0, 30.0, 3.0))))
    expect run_command("slice a.stl -o out --screen 46x32 {whole_millimeters}").stdout.lines() == [
      "layers: 3",
      "resin: 1.212000 ml",
      "islands: 1",
      "layer 3: 1200 pixels in a 40x30 box at (5, 1)",
      no_pockets,
    ]
  })
}

test "slicing again removes the old pictures, and no other file" with scenarios {
  with_tool(() => {
    write_file("a.stl", floating_blocks())
    write_file("b.stl", shapes.binary_stl(shapes.box((0.0, 0.0, 0.0), (1.0, 1.0, 3.0))))
    expect run_command("slice a.stl -o out {tiny}").exit_code == 0
    mine = ["out/islands-2.png", "out/00002.png", "out/islands-00002.png.bak"]
    for name in mine { write_file(name, "mine") }

    expect run_command("slice b.stl -o out {tiny}").exit_code == 0
    expect read_file_bytes("out/islands-00002.png") is none
    expect mine.all(name => read_file(name) == "mine")
  })
}

fn print_files() -> List<List<u8>?> {
  ["report.txt", "masks.rle", "islands-00002.png", "islands-00033.png"].map(
    name => read_file_bytes("out/{name}")
  )
}

test "if any of its files is refused, no part of a model is printed" with scenarios {
  with_tool(() => {
    write_file("a.stl", floating_blocks())
    expect run_command("slice a.stl -o out {tiny}").exit_code == 0
    old_print = print_files()

    // Each of these would fit alone. With the blocks, all but the open one go over one border.
    cube = shapes.box((0.0, 0.0, 0.0), (1.0, 1.0, 1.0))
    (x, y) = each((0.0, 0.0), (-0.01, 0.0), (3.01, 0.0), (0.0, -0.01), (0.0, 2.01))
    facets = if x == 0.0 and y == 0.0 {
      cube[1..]
    } else {
      shapes.box((x, y, 0.0), (x + 1.0, y + 1.0, 1.0))
    }

    write_file(
      "b.stl",
      if each(false, true) {
        shapes.binary_stl(facets)
      } else {
        shapes.text_stl(facets).into_bytes()
      },
    )

    result = run_command("slice {each("a.stl b.stl", "b.stl a.stl")} -o out {tiny}")
    expect result.exit_code == 1 and result.stdout == "" and print_files() == old_print
  })
}

test "wherever the disk fails, a folder with a report holds one whole print" with scenarios {
  with_tool(() => {
    write_file("a.stl", floating_blocks())
    write_file("b.stl", shapes.binary_stl(shapes.box((0.0, 0.0, 0.0), (1.0, 1.0, 3.0))))
    expect run_command("slice a.stl -o out {tiny}").exit_code == 0
    new_print = print_files()
    var operations = 0
    loop {
      expect run_command("slice b.stl -o out {tiny}").exit_code == 0
      old_print = print_files()
      set_disk_fault(:error_after(operations), optional: true)
      exit_code = run_command("slice a.stl -o out {tiny}").exit_code
      set_disk_fault(:ok)
      files = print_files()
      if exit_code == 0 {
        expect files == new_print and operations > 0
        break
      }

      expect exit_code == 3
      expect files[0] is none or files == old_print or files == new_print
      operations += 1
    }
  })
}

// `simulate` kills the run or cuts the power at each file operation, and may tear what wasn't
// synced.
test "wherever a run is cut off, a folder with a report holds one whole print" with scenarios {
  set_time_limit(120s)
  with_tool(() => {
    write_file("a.stl", floating_blocks())
    write_file("b.stl", shapes.binary_stl(shapes.box((0.0, 0.0, 0.0), (1.0, 1.0, 3.0))))

    // One print has pictures and the other has none, so both removing and adding them is tried.
    (old_model, new_model) = each(("a.stl", "b.stl"), ("b.stl", "a.stl"))
    command = "slice {new_model} -o out {tiny}"
    expect run_command(command).exit_code == 0
    new_print = print_files()
    expect run_command("slice {old_model} -o out {tiny}").exit_code == 0
    old_print = print_files()

    exit_code = simulate(() => run_command(command).exit_code)
    files = print_files()
    expect files[0] is none or files == old_print or files == new_print
    if exit_code != 0 { expect run_command(command).exit_code == 0 }

    // A run that has succeeded has nothing left to lose.
    power_loss()
    expect print_files() == new_print
  })
}

test "a byte order mark, a short tail and a tail of zeros are ignored" with scenarios {
  with_tool(() => {
    cube = shapes.binary_stl(shapes.box((0.0, 0.0, 0.0), (10.0, 10.0, 10.0)))
    marked = shapes.text_stl(shapes.box((20.0, 0.0, 0.0), (30.0, 10.0, 10.0)))
    narrow = shapes.binary_stl(shapes.box((32.0, 0.0, 0.0), (40.0, 10.0, 10.0)))
    write_file("marked.stl", "\u{feff}" + marked)
    write_file("padded.stl", cube + each(List.filled(2, u8(0)), List.filled(49, u8(0x1a))))
    write_file("zeros.stl", narrow + List.filled(340, u8(0)))
    expect run_command("slice marked.stl padded.stl zeros.stl -o out {small_printer}")
      == CommandResult { stdout: "layers: 10\nresin: 2.800000 ml\nislands: 0\n{no_pockets}\n" }
  })
}

test "a binary file with uncounted triangles is refused" with scenarios {
  with_tool(() => {
    cube = shapes.binary_stl(shapes.box((0.0, 0.0, 0.0), (10.0, 10.0, 10.0)))
    more = shapes.binary_stl(shapes.box((32.0, 0.0, 0.0), (40.0, 10.0, 10.0)))
    write_file("miscounted.stl", cube + more[84..])
    expect run_command("slice miscounted.stl -o out {small_printer}")
      == failure(1, "miscounted.stl: it isn't an STL file, or it has the wrong length")
  })
}

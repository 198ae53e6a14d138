// Whole runs of the command with files that may add nothing to the print.
import server/scenarios
import ./shapes { box, cube, double_sided }
import ./tool { check_refusal, check_report, no_pockets, small_printer }

const unlit = "it would light no pixel, so it may be empty, double-sided, or too small or thin"

test "a file with no triangles is refused beside a good one" with scenarios {
  check_refusal([cube(0.0, 10.0), []], small_printer, "1.stl: {unlit}")
}

test "so is a double-sided one, and only the first such file is named" with scenarios {
  two_sided = double_sided(box((20.0, 0.0, 0.0), (30.0, 10.0, 10.0)))
  check_refusal([copy two_sided, cube(0.0, 10.0)], small_printer, "0.stl: {unlit}")
  check_refusal([cube(0.0, 10.0), copy two_sided, []], small_printer, "1.stl: {unlit}")
  check_refusal([two_sided], small_printer, "0.stl: {unlit}")
}

test "the first file is named if the print has no layers" with scenarios {
  foil = each([], box((0.0, 0.0, 0.0), (10.0, 10.0, 0.4)))
  for options in [small_printer, "{small_printer} --wall 1 --drain 1 --speck 1"] {
    check_refusal([foil, []], options, "0.stl: the model is empty, or thinner than half a layer")
  }
}

test "a file that's open, or a model that doesn't fit, is refused before an empty one"
    with scenarios {
  open = "it isn't closed: there's a hole or a flipped triangle at the edge from (0, 0, 0) to (10, 10, 0)"
  check_refusal([[], copy cube(0.0, 10.0)[1..]], small_printer, "1.stl: {open}")

  too_wide = "the model is 41.000 x 10.000 mm, but the screen is 40.000 x 12.000 mm"
  far = box((31.0, 0.0, 0.0), (41.0, 10.0, 10.0))
  check_refusal([[], cube(0.0, 10.0), far], small_printer, too_wide)

  // That holds even if the print has no layers.
  check_refusal([[], box((0.0, 0.0, 0.0), (41.0, 10.0, 0.4))], small_printer, too_wide)
}

test "a file is judged where it lies among the others" with scenarios {
  // On the plate by itself, this would be cut.
  check_refusal(
    [cube(0.0, 10.0), box((12.0, 0.0, 0.6), (14.0, 2.0, 1.4))],
    small_printer,
    "1.stl: {unlit}",
  )

  // And this wouldn't.
  check_report([cube(0.0, 10.0), box((10.0, 0.0, 0.4), (12.0, 2.0, 0.6))], small_printer, [
    "layers: 10",
    "resin: 1.004000 ml",
    "islands: 0",
    no_pockets,
  ])
}

test "a file may be given twice, be hidden in another, or be only gray" with scenarios {
  inner = box((2.0, 2.0, 2.0), (8.0, 8.0, 8.0))
  hair = box((11.0, 0.0, 0.0), (11.25, 4.0, 1.0))
  bar = box((13.0, 0.0, 0.0), (14.0, 10.0, 1.0))
  check_report([cube(0.0, 10.0), cube(0.0, 10.0), inner, hair, bar], small_printer, [
    "layers: 10",
    "resin: 1.011004 ml",
    "islands: 0",
    no_pockets,
  ])
}

test "or be lost to hollowing or as a speck" with scenarios {
  inner = box((4.0, 4.0, 4.0), (6.0, 6.0, 6.0))
  flake = box((11.0, 0.0, 5.0), (12.0, 1.0, 6.0))
  check_report([cube(0.0, 10.0), inner, flake], "{small_printer} --wall 2 --speck 1", [
    "layers: 10",
    "resin: 0.784000 ml",
    "islands: 0",
    "specks: 1",
    "pockets: 1 (0.216000 ml)",
    "layers 3-8: 0.216000 ml at (16, 3)",
  ])
}

// Whole runs of the command on files with cavities or mirrored solids.
import server/scenarios
import ./shapes { cube, inside_out }
import ./tool { check_report, no_pockets }

test "a part with an inside-out copy of itself prints" with scenarios {
  check_report([cube(0.0, 10.0) + inside_out(cube(0.0, 10.0))], "", [
    "layers: 200",
    "resin: 1.000000 ml",
    "islands: 0",
    no_pockets,
  ])
}

test "an inward shell that's flush with the bottom is a solid" with scenarios {
  flush = inside_out(shapes.box((2.0, 2.0, 0.0), (8.0, 8.0, 5.0)))
  check_report([cube(0.0, 10.0) + flush], "", [
    "layers: 200",
    "resin: 1.000000 ml",
    "islands: 0",
    no_pockets,
  ])
}

test "so is a right-way shell that's flush with a mirrored solid's side" with scenarios {
  larger = shapes.box((20.0, 0.0, 0.0), (40.0, 20.0, 20.0))
  flush = shapes.box((0.0, 2.0, 2.0), (5.0, 8.0, 8.0))
  check_report([larger + inside_out(cube(0.0, 10.0)) + flush], "", [
    "layers: 400",
    "resin: 9.000000 ml",
    "islands: 0",
    no_pockets,
  ])
}

test "a thin wall buries a cavity, down to one pixel and one layer" with scenarios {
  (wall, resin, layers, trapped, first) = each(
    (0.25, "0.142625", "6-195", "0.857375", "(1825, 1105)"),
    (0.05, "0.029701", "2-199", "0.970299", "(1821, 1101)"),
  )
  check_report([cube(0.0, 10.0) + inside_out(cube(wall, 10.0 - wall))], "", [
    "layers: 200",
    "resin: {resin} ml",
    "islands: 0",
    "pockets: 1 ({trapped} ml)",
    "layers {layers}: {trapped} ml at {first}",
  ])
}

test "two halves bury a cavity together" with scenarios {
  halves =
    shapes.box((0.0, 0.0, 0.0), (5.0, 10.0, 10.0)) + shapes.box((5.0, 0.0, 0.0), (10.0, 10.0, 10.0))
  check_report([halves + inside_out(cube(2.0, 8.0))], "", [
    "layers: 200",
    "resin: 0.784000 ml",
    "islands: 0",
    "pockets: 1 (0.216000 ml)",
    "layers 41-160: 0.216000 ml at (1860, 1140)",
  ])
}

test "so do two solids that touch along a diagonal" with scenarios {
  right = shapes.prism([(0.0, 0.0), (8.0, 0.0), (8.0, 8.0)], 0.0, 10.0)
  left = shapes.prism([(-1.0, -1.0), (8.0, 8.0), (0.0, 8.0)], 0.0, 9.0)
  cavity = inside_out(shapes.box((2.0, 2.0, 2.0), (6.0, 6.0, 8.0)))
  check_report([right + left + cavity], "--screen 400x400", [
    "layers: 200",
    "resin: 0.548004 ml",
    "islands: 0",
    "pockets: 1 (0.096000 ml)",
    "layers 41-160: 0.096000 ml at (170, 150)",
  ])
}

test "a folded part cuts no hole in another solid, even in a file with a cavity" with scenarios {
  outline = [(0.0, 0.0), (6.0, 0.0), (6.0, 10.0), (10.0, 10.0), (10.0, 6.0), (0.0, 6.0)]
  crossed = shapes.prism(outline, 0.0, 10.0) + shapes.box((5.0, 5.0, 0.0), (12.0, 12.0, 10.0))
  jar = shapes.box((20.0, 0.0, 0.0), (30.0, 10.0, 10.0))
    + inside_out(shapes.box((22.0, 2.0, 2.0), (28.0, 8.0, 8.0)))
  check_report([crossed], "", ["layers: 200", "resin: 0.840000 ml", "islands: 0", no_pockets])
  check_report([crossed + jar], "", [
    "layers: 200",
    "resin: 1.624000 ml",
    "islands: 0",
    "pockets: 1 (0.216000 ml)",
    "layers 41-160: 0.216000 ml at (2060, 1160)",
  ])
}

test "overlapping cavities merge" with scenarios {
  check_report([cube(0.0, 10.0) + inside_out(cube(2.0, 6.0) + cube(4.0, 8.0))], "", [
    "layers: 200",
    "resin: 0.880000 ml",
    "islands: 0",
    "pockets: 1 (0.120000 ml)",
    "layers 41-160: 0.120000 ml at (1860, 1180)",
  ])
}

test "a pillar through a cavity prints" with scenarios {
  pillar = shapes.box((4.0, 4.0, 1.0), (6.0, 6.0, 9.0))
  check_report([cube(0.0, 10.0) + inside_out(cube(2.0, 8.0)) + pillar], "", [
    "layers: 200",
    "resin: 0.808000 ml",
    "islands: 0",
    "pockets: 1 (0.192000 ml)",
    "layers 41-160: 0.192000 ml at (1860, 1140)",
  ])
}

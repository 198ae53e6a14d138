import math { tau }
import random
import ./chains { lane_count }
import ./grids { Grid }
import ./plain/raster as plain { Segment, ScreenPoint }

fn outline(corners: [(F64, F64)]) -> List<Segment> {
  points = corners.map(((x, y)) => ScreenPoint { x, y })
  List.filled_by(points.size, i => Segment { from: points[i], to: points[(i + 1) % points.size] })
}

fn rectangle(left: F64, top: F64, right: F64, bottom: F64) -> List<Segment> {
  outline([(left, top), (right, top), (right, bottom), (left, bottom)])
}

// Enough for any of these tests.
const solids = List.filled(60, plain.Shell { file: 0, is_cavity: false })

fn raster_of(screen: Screen, shells: [plain.Shell]) -> Raster {
  Raster(screen, 1, shells.map(shell => Shell { file: shell.file, is_cavity: shell.is_cavity }))
}

fn filled(segments: [Segment], screen: Screen) -> Stencil {
  var raster = raster_of(screen, solids)
  add_all(edit raster, segments)
  raster.fill()
}

fn add_all(edit raster: Raster, segments: [Segment]) {
  lanes = segments.chunks(lane_count).map(part => {
    var eight = Segments {}
    for k, Segment { from, to, shell } in part {
      (eight.from_x[k], eight.from_y[k]) = (from.x, from.y)
      (eight.to_x[k], eight.to_y[k], eight.shell[k]) = (to.x, to.y, shell)
    }

    eight
  })

  for batch in lanes.chunks(chains.batch_size) { raster.add(batch) }
}

fn drawn(segments: [Segment], width: u16, height: u16) -> Grid {
  grids.drawn(filled(segments, Screen { width, height }), Screen { width, height })
}

test "an edge pixel is as bright as the share that's covered" {
  expect drawn(rectangle(0.5, 1.0, 3.25, 2.5), 5, 4)
    == [[0, 0, 0, 0, 0], [128, 255, 255, 64, 0], [64, 128, 128, 32, 0], [0, 0, 0, 0, 0]]
  expect drawn(outline([(0.0, 0.0), (2.0, 2.0), (0.0, 2.0)]), 2, 2) == [[128, 0], [255, 128]]
  expect drawn([], 2, 1) == [[0, 0]]
}

test "overlapping solids leave no hole, and their shared edge is no brighter" {
  half = rectangle(0.5, 0.0, 2.5, 1.0)
  expect drawn(half + half, 3, 1) == [[128, 255, 128]]
  expect drawn(half + rectangle(1.25, 0.0, 2.75, 1.0), 3, 1) == [[128, 255, 191]]
}

test "solids that touch leave no seam" {
  left = outline([(0.0, 0.0), (0.3, 0.0), (2.7, 2.0), (0.0, 2.0)])
  right = outline([(0.3, 0.0), (3.0, 0.0), (3.0, 2.0), (2.7, 2.0), (1.1, 2.0 / 3.0)])
  expect drawn(left + right, 3, 2) == [[255, 255, 255], [255, 255, 255]]
}

test "edges that start 1/65536 of a pixel apart are met in order" {
  hair = 1.0 / 65536.0
  expect drawn(rectangle(0.0, 0.0, hair, 0.05), 1, 1) == [[0]]
  expect drawn(rectangle(hair, 0.0, 0.0, 0.05), 1, 1) == [[0]]
}

test "a loop that goes the other way is a hole" {
  expect drawn(rectangle(0.0, 0.0, 3.0, 1.0) + rectangle(2.0, 0.0, 1.0, 1.0), 3, 1)
    == [[255, 0, 255]]
}

test "the largest screen can be lit to its borders" {
  all = rectangle(-1e-4, -1e-4, 65535.0001, 65535.0001)
  expect filled(all, Screen { width: 65535, height: 65535 }).exposure() == 65535 * 65535 * 255
}

// Counts the loops around one spot, from scratch.
fn is_inside(segments: [Segment], x: F64, y: F64) -> Bool {
  var windings = [0, 0]
  for Segment { from, to, shell } in segments {
    side = (to.x - from.x) * (y - from.y) - (to.y - from.y) * (x - from.x)
    if from.y <= y < to.y and side > 0.0 { windings[shell] += 1 }
    if to.y <= y < from.y and side < 0.0 { windings[shell] -= 1 }
  }

  windings != [0, 0]
}

test "tangled loops match a count of sample points" (seed: u32) {
  var rng = random.new(seed), segments = List<Segment>()
  for _ in 0..rng.between(1, 3) {
    shell = u32(rng.below(2))
    loop_of_one =
      outline(List.filled_by(rng.between(3, 5), _ => (rng.float() * 4.0, rng.float() * 3.0)))

    segments += loop_of_one.map(segment => Segment { ..segment, shell })
  }

  for y, row in drawn(segments, 4, 3) {
    for x, gray in row {
      var hits = 0
      for i in 0..16 * 64 {
        // The samples are staggered, so that their errors don't add up along an upright edge.
        across = (F64(i / 16) + (F64(i % 16) + 0.5) / 16.0) / 64.0
        if is_inside(segments, F64(x) + across, F64(y) + (F64(i % 16) + 0.5) / 16.0) { hits += 1 }
      }

      expect (Int(gray) - (hits * 255 + 512) / 1024).abs() <= 3
    }
  }
}

// A wobbly loop near the screen's right border, which it may cross. Rounding its corners makes
// level edges, and edges that meet on the borders of pixels.
fn any_loop(edit rng: random.Rng, screen: Screen) -> List<Segment> {
  (x, y) = (F64(screen.width) - rng.float() * 150.0, rng.float() * F64(screen.height))
  (across, down) = (rng.float().powi(2) * 60.0, rng.float() * 6.0)
  (count, start, wobble) = (rng.between(3, 40), rng.float() * tau, rng.float().powi(4) * 1.5)
  turn = if rng.chance(0.8) { tau } else { -tau }
  grain = if rng.chance(0.3) { 2.0 } else { 1e9 }
  shell = u32(rng.below(3))
  corners = List.filled_by(count, i => {
    (angle, length) = (start + turn * F64(i) / F64(count), 1.0 - wobble * rng.float())
    (
      ((x + across * length * angle.cos()) * grain).round() / grain,
      ((y + down * length * angle.sin()) * grain).round() / grain,
    )
  })

  outline(corners).map(segment => Segment { ..segment, shell })
}

test "layer after layer, it gives the plain version's pixels" (seed: u32) {
  var rng = random.new(seed)
  screen = Screen { width: if rng.chance(0.2) { 65535 } else { 150 }, height: 12 }
  shells =
    List.filled_by(3, _ => plain.Shell { file: u32(rng.below(2)), is_cavity: rng.chance(0.3) })
  var raster = raster_of(screen, shells)
  for _ in 0..4 {
    var segments = List.filled_by(rng.between(0, 9), _ => any_loop(edit rng, screen)).flatten()
    if rng.chance(0.3) { segments.rotate_left(segments.size / 2) }
    if rng.chance(0.2) { rng.shuffle(edit segments) }
    add_all(edit raster, segments)
    grids.check_stencil(
      raster.fill(),
      plain.fill(segments, shells, screen.width, screen.height),
      screen,
    )
  }
}

test "slivers that all pass each other between two lines give the plain version's pixels" {
  screen = Screen { width: 150, height: 1 }
  segments = List
    .filled_by(60, i => {
      (top, bottom) = (2.25 * F64(i), 140.0 - 2.25 * F64(i))
      outline([(top, 0.46), (top + 0.75, 0.46), (bottom + 0.75, 0.54), (bottom, 0.54)])
        .map(segment => Segment { ..segment, shell: u32(i) })
    })
    .flatten()

  grids.check_stencil(filled(segments, screen), plain.fill(segments, solids, 150, 1), screen)
}

test "a level edge of any length gives the plain version's pixels" {
  screen = Screen { width: 150, height: 3 }
  for left_width in 0..34 {
    for gap in 0..34 {
      corner = 0.5 + F64(left_width)
      segments =
        outline([(corner, 0.3), (corner + F64(gap), 0.3), (149.0, 2.6), (0.25, 2.6), (0.25, 0.9)])
      grids.check_stencil(filled(segments, screen), plain.fill(segments, solids, 150, 3), screen)
    }
  }
}

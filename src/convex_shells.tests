// Compares solids and cavities with a model that follows NOTES.md, and shares no method with the
// code. Every shell is convex, so a spot is inside one if it's behind each of its faces.
import math { tau }
import random
import ./plate { Placement, Plate }
import ./plates { plate_of, printed, side, unit_plate }
import ./shapes { inside_out }
import ./stl { Facet, Point }

data Shell { outward: List<Facet>, faces_in: Bool }

fn Shell.facets(self) -> List<Facet> {
  if @faces_in { inside_out(@outward) } else { @outward }
}

fn Shell.has(self, spot: Point) -> Bool {
  @outward.all(([a, b, c]) => {
    shapes.is_behind(corner_of(spot), [corner_of(a), corner_of(b), corner_of(c)])
  })
}

// Whether a test holds for any middle in or beside the shell's bounding box, of pixels this size.
// The middles are a little off center, as they are in src/enclosure.stet.
fn Shell.has_middle(self, at: Placement, step: F64, is_wanted: fn(Point) -> Bool) -> Bool {
  corners = @outward.flat_map(facet => facet.list())
  xs = middles(at.middle_x + 0.0031 * step, step, corners.map(corner => corner.x))
  ys = middles(at.middle_y - 0.0013 * step, step, corners.map(corner => corner.y))
  zs = middles(at.bottom, step, corners.map(corner => corner.z))
  zs.any(z => ys.any(y => xs.any(x => is_wanted(shapes.point((x, y, z))))))
}

// The origin is at a pixel's corner.
fn middles(origin: F64, step: F64, corners: [F32]) -> List<F64> {
  List
    .filled_by(300, i => origin + (F64(i - 150) + 0.5) * step)
    .filter(
      at => corners.any(corner => corner < at + step) and corners.any(corner => corner > at - step)
    )
}

fn is_outside(spot: Point, shells: [Shell]) -> Bool { not shells.any(shell => shell.has(spot)) }

fn Shell.sticks_out_of(self, others: [Shell], at: Placement, step: F64) -> Bool {
  @has_middle(at, step, spot => @has(spot) and is_outside(spot, others))
}

// Whether each middle that's in it, or within a step of it along every axis, is in the others.
fn Shell.is_deep_in(self, others: [Shell], at: Placement, step: F64) -> Bool {
  not @sticks_out_of(others, at, step) and not @has_middle(at, step, spot => {
    is_outside(spot, others)
      and @outward.any(
        ([a, b, c]) => shapes.meets_cube(
          [corner_of(a), corner_of(b), corner_of(c)],
          corner_of(spot),
          step,
        )
      )
  })
}

fn corner_of(point: Point) -> shapes.Corner { (point.x, point.y, point.z) }

// The pixels of these tests are cubes.
fn buried(guests: [Shell], hosts: [Shell], all: [Shell], at: Placement) -> List<Shell> {
  deep = guests.filter(shell => shell.is_deep_in(hosts, at, at.layer))
  doubted = without(guests, deep).filter(
    shell => not shell.sticks_out_of(hosts, at, at.layer) and shell.sticks_out_of([], at, at.layer)
  )
  deep + doubted.filter(shell => shell.is_deep_in(without(all, doubted), at, at.layer / 2.0))
}

fn without(shells: [Shell], others: [Shell]) -> List<Shell> {
  shells.filter(shell => not others.has(shell))
}

// Returns the shells as they should print, where only cavities face in.
fn sorted_out(shells: [Shell], model: Plate) -> List<Shell> {
  is_mirrored = shells.sum(shell => shapes.volume(shell.facets())) < 0.0
  all = shells.map(shell => Shell { ..shell, faces_in: shell.faces_in != is_mirrored })
  (inward, at) = (all.filter(shell => shell.faces_in), model.placement)
  outward = without(all, inward)
  var cavities = copy inward, solids = copy outward
  loop {
    count = solids.size
    cavities = buried(cavities, solids, all, at)
    solids = without(solids, buried(solids, without(inward, cavities), all, at))
    if solids.size == count { break }
  }

  cavities += without(outward, solids)
  all.map(shell => Shell { ..shell, faces_in: cavities.has(shell) })
}

// Large shells overlap, and small ones are inside one, span two, poke out or stand apart.
fn any_convex_shell(edit rng: random.Rng, size: F64) -> List<Facet> {
  (x, y, z) = (rng.float() * 6.0, rng.float() * 6.0, rng.float() * 6.0)
  match rng.below(3) {
    0 => shapes.box((x - size, y - size, z - size), (x + size, y + size, z + size))
    1 => shapes.lump(edit rng, (x, y, z), (size, size * 1.5, size * 2.0), rng.between(2, 4), 0.0)
      .filter(([a, b, c]) => a != b and b != c and c != a)
    else => shapes.tetrahedron([
      (x - size, y - size * rng.float(), z - size),
      (x + size * 2.0, y - size, z - size * rng.float()),
      (x, y + size * 2.0, z - size),
      (x + size * rng.float(), y, z + size * 2.0),
    ])
  }
}

test "each of some convex shells ends up facing as NOTES.md says" (seed: u32) {
  set_time_limit(120s)
  var rng = random.new(seed)
  (large, is_mirrored) = (rng.between(1, 3), rng.chance(0.3))
  var shells = List.filled_by(large + rng.between(1, 4), i => {
    size = if i < large { 2.0 + rng.float() * 3.0 } else { 0.2 + rng.float() * 1.5 }
    faces_in = rng.chance(if i < large { 0.15 } else { 0.7 }) != is_mirrored
    Shell { outward: any_convex_shell(edit rng, size), faces_in }
  })

  rng.shuffle(edit shells)
  model = plate_of(shells.flat_map(shell => shell.facets()))
  (joined, expected) = (model.meshes[0], sorted_out(shells, model))
  var rest = shapes.facets_of(joined)
  for shell in expected {
    expect (shapes.volume(rest[..shell.outward.size]) < 0.0) == shell.faces_in
    rest.remove_range(0, shell.outward.size)
  }

  expect joined.faces_in == expected.map(shell => shell.faces_in)
}

// No two boxes have a face in one plane, but scan lines often meet their faces' diagonals. Box i
// has the ith pair of each axis's shuffled numbers.
test "boxes in one file print as their union, less their cavities" (seed: u32) {
  set_time_limit(120s)
  var rng = random.new(seed)
  count = rng.between(2, 6)
  [xs, ys, zs] = List.filled_by(3, _ => {
    var inner = List.filled_by(side - 1, i => F64(i + 1))
    rng.shuffle(edit inner)

    // The model spans the screen, so that centering doesn't move it.
    if rng.chance(0.8) { [0.0, F64(side)] + inner } else { [0.0, inner[0], F64(side)] + inner[1..] }
  }) else panic("there are three")

  shells = List.filled_by(count, i => {
    [x, y, z] = [xs, ys, zs].map(
      all => (min(all[2 * i], all[2 * i + 1]), max(all[2 * i], all[2 * i + 1]))
    ) else panic("there are three")
    Shell { outward: shapes.box((x.0, y.0, z.0), (x.1, y.1, z.1)), faces_in: rng.chance(0.5) }
  })

  facets = shells.flat_map(shell => shell.facets())
  expected = sorted_out(shells, unit_plate([facets]))
  for z, layer in printed(facets) {
    for y, row in layer {
      for x, gray in row {
        middle = shapes.point((F64(x) + 0.5, F64(side - y) - 0.5, F64(z) + 0.5))
        around = expected.filter(shell => shell.has(middle))
        cavities = around.count(shell => shell.faces_in)
        expect gray == if around.size - cavities > cavities { 255 } else { 0 }
      }
    }
  }
}

// The corners of a regular tetrahedron, turned at random, whose faces are 1 from the origin.
fn any_regular_corners(edit rng: random.Rng) -> [shapes.Corner; 4] {
  var corners = [(1.0, 1.0, 1.0), (1.0, -1.0, -1.0), (-1.0, 1.0, -1.0), (-1.0, -1.0, 1.0)]
  for _ in 0..3 {
    angle = rng.float() * tau
    (cos, sin) = (angle.cos(), angle.sin())
    for edit corner in corners {
      (x, y, z) = copy corner
      corner = (z, x * cos - y * sin, x * sin + y * cos)
    }
  }

  scaled(corners, [F64(3).sqrt(); 4])
}

fn scaled(take corners: [shapes.Corner; 4], scales: [F64]) -> [shapes.Corner; 4] {
  for i, edit at in corners { at = (at.0 * scales[i], at.1 * scales[i], at.2 * scales[i]) }
  corners
}

// A pixel is 0.4. The inner shell comes nearest with a face, with an edge or only with a tip, which
// points at the outer one's corner or at the middle of its face.
test "on any slope, a wall of one pixel buries a shell, and a touch makes it a solid" (seed: u32) {
  set_time_limit(120s)
  var rng = random.new(seed)
  (corners, radius) = (any_regular_corners(edit rng), 3.0 + rng.float())
  outer = shapes.tetrahedron(scaled(corners, [radius; 4]))
  (nearest, direction) = (rng.between(1, 3), if rng.chance(0.5) { 1.0 } else { -1.0 / 3.0 })
  (is_mirrored, has_larger) = (rng.chance(0.5), rng.chance(0.5))
  larger = if has_larger { shapes.box((-9.0, -9.0, 13.0), (9.0, 9.0, 18.0)) } else { [] }
  for wall in [-0.05, 0.0, 0.4] {
    scales =
      List.filled_by(4, i => direction * (radius - wall) * if i < nearest { 1.0 } else { 0.6 })
    part = inside_out(shapes.tetrahedron(scaled(corners, scales))) + outer
    model = plate_of((if is_mirrored { inside_out(part) } else { part }) + larger)
    is_cavity = shapes.volume(shapes.facets_of(model.meshes[0])[..4]) < 0.0
    expect is_cavity == (wall > 0.0)
  }
}

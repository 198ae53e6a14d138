import math { tau }
import random
import server/scenarios
import ./grids
import ./band { Walker }
import ./mesh { Mesh }
import ./plate { Plate }
import ./printer { Pixel, Printer, Screen }
import ./shapes { cube, inside_out }
import ./stl { Facet }
import ./sweep { Sweep }
import ./tool { check_report, no_pockets }

fn plate_of(facets: [Facet]) -> Plate {
  Plate([Mesh(facets)], Printer {
    screen: Screen { width: 80, height: 80 },
    pixel: Pixel { x: 0.4, y: 0.4 },
    layer: 0.4,
  })
}

// Each shell counts by the way that it faces, and overlaps count twice.
fn signed_volume(facets: [Facet]) -> F64 {
  shapes.volume(shapes.facets_of(plate_of(facets).meshes[0]))
}

test "an inside-out solid is turned, alone or overlapping a larger or a smaller one" {
  expect signed_volume(inside_out(cube(0.0, 2.0))) == 8.0
  expect signed_volume(cube(0.0, 4.0) + inside_out(cube(3.0, 5.0))) == 72.0
  expect signed_volume(inside_out(cube(0.0, 4.0)) + cube(3.0, 5.0)) == 72.0
}

test "a cavity stays one, even if the whole file is inside out" {
  // The cavity's corners are in line with the diagonals of the cube's sides.
  hollow = cube(0.0, 6.0) + inside_out(cube(1.0, 5.0))
  expect signed_volume(hollow) == 152.0 and signed_volume(inside_out(hollow)) == 152.0
  expect signed_volume(hollow + cube(2.0, 3.0)) == 153.0
}

test "a shell that's inside a solid's bounding box, but pokes out of the solid, is turned" {
  corner =
    shapes.tetrahedron([(0.0, 0.0, 0.0), (12.0, 0.0, 0.0), (0.0, 12.0, 0.0), (0.0, 0.0, 12.0)])
  expect signed_volume(corner + inside_out(cube(2.0, 3.0))) == 287.0
  expect signed_volume(corner + inside_out(cube(3.5, 4.5))) == 289.0
}

// The rest follows NOTES.md, and shares no method with the code. Every shell is convex, so a spot
// is inside one if it's behind each of its faces.
data Shell { outward: List<Facet>, faces_in: Bool }

fn Shell.facets(self) -> List<Facet> {
  if @faces_in { inside_out(@outward) } else { @outward }
}

fn Shell.has(self, spot: Point) -> Bool {
  @outward.all(([a, b, c]) => {
    (u, v) = (Vector.of(b).minus(Vector.of(a)), Vector.of(c).minus(Vector.of(a)))
    (x, y, z) = (u.y * v.z - u.z * v.y, u.z * v.x - u.x * v.z, u.x * v.y - u.y * v.x)
    back = Vector.of(a).minus(Vector.of(spot))
    x * back.x + y * back.y + z * back.z > 0.0
  })
}

// Whether a test holds for any middle in or beside the shell's bounding box, of pixels this size.
// The middles are a little off center, as they are in src/enclosure.stet.
fn Shell.has_middle(self, at: Placement, step: F64, is_wanted: fn(Point) -> Bool) -> Bool {
  corners = @outward.flat_map(facet => facet.list())
  xs = middles(at.middle_x + 0.0031 * step, step, corners.map(corner => corner.x))
  ys = middles(at.middle_y - 0.0013 * step, step, corners.map(corner => corner.y))
  zs = middles(at.bottom, step, corners.map(corner => corner.z))
  zs.any(z => ys.any(y => xs.any(x => is_wanted(shapes.point((x, y, z))))))
}

// The origin is at a pixel's corner.
fn middles(origin: F64, step: F64, corners: [F32]) -> List<F64> {
  List
    .filled_by(300, i => origin + (F64(i - 150) + 0.5) * step)
    .filter(
      at => corners.any(corner => corner < at + step) and corners.any(corner => corner > at - step)
    )
}

fn is_outside(spot: Point, shells: [Shell]) -> Bool { not shells.any(shell => shell.has(spot)) }

fn Shell.sticks_out_of(self, others: [Shell], at: Placement, step: F64) -> Bool {
  @has_middle(at, step, spot => @has(spot) and is_outside(spot, others))
}

// Whether each middle that's in it, or within a step of it along every axis, is in the others.
fn Shell.is_deep_in(self, others: [Shell], at: Placement, step: F64) -> Bool {
  not @sticks_out_of(others, at, step) and not @has_middle(at, step, spot => {
    is_outside(spot, others)
      and @outward.any(
        ([a, b, c]) => shapes.meets_cube(
          [corner_of(a), corner_of(b), corner_of(c)],
          corner_of(spot),
          step,
        )
      )
  })
}

fn corner_of(point: Point) -> shapes.Corner { (point.x, point.y, point.z) }

// The pixels of these tests are cubes.
fn buried(guests: [Shell], hosts: [Shell], all: [Shell], at: Placement) -> List<Shell> {
  deep = guests.filter(shell => shell.is_deep_in(hosts, at, at.layer))
  doubted = without(guests, deep).filter(
    shell => not shell.sticks_out_of(hosts, at, at.layer) and shell.sticks_out_of([], at, at.layer)
  )
  deep + doubted.filter(shell => shell.is_deep_in(without(all, doubted), at, at.layer / 2.0))
}

fn without(shells: [Shell], others: [Shell]) -> List<Shell> {
  shells.filter(shell => not others.has(shell))
}

// Returns the shells as they should print, where only cavities face in.
fn sorted_out(shells: [Shell], model: Plate) -> List<Shell> {
  is_mirrored = shells.sum(shell => shapes.volume(shell.facets())) < 0.0
  all = shells.map(shell => Shell { ..shell, faces_in: shell.faces_in != is_mirrored })
  (inward, at) = (all.filter(shell => shell.faces_in), model.placement)
  outward = without(all, inward)
  var cavities = copy inward, solids = copy outward
  loop {
    count = solids.size
    cavities = buried(cavities, solids, all, at)
    solids = without(solids, buried(solids, without(inward, cavities), all, at))
    if solids.size == count { break }
  }

  cavities += without(outward, solids)
  all.map(shell => Shell { ..shell, faces_in: cavities.has(shell) })
}

// Large shells overlap, and small ones are inside one, span two, poke out or stand apart.
fn any_convex_shell(edit rng: random.Rng, size: F64) -> List<Facet> {
  (x, y, z) = (rng.float() * 6.0, rng.float() * 6.0, rng.float() * 6.0)
  match rng.below(3) {
    0 => shapes.box((x - size, y - size, z - size), (x + size, y + size, z + size))
    1 => shapes.lump(edit rng, (x, y, z), (size, size * 1.5, size * 2.0), rng.between(2, 4), 0.0)
      .filter(([a, b, c]) => a != b and b != c and c != a)
    else => shapes.tetrahedron([
      (x - size, y - size * rng.float(), z - size),
      (x + size * 2.0, y - size, z - size * rng.float()),
      (x, y + size * 2.0, z - size),
      (x + size * rng.float(), y, z + size * 2.0),
    ])
  }
}

test "each of some convex shells ends up facing as NOTES.md says" (seed: u32) {
  set_time_limit(120s)
  var rng = random.new(seed)
  (large, is_mirrored) = (rng.between(1, 3), rng.chance(0.3))
  var shells = List.filled_by(large + rng.between(1, 4), i => {
    size = if i < large { 2.0 + rng.float() * 3.0 } else { 0.2 + rng.float() * 1.5 }
    faces_in = rng.chance(if i < large { 0.15 } else { 0.7 }) != is_mirrored
    Shell { outward: any_convex_shell(edit rng, size), faces_in }
  })

  rng.shuffle(edit shells)
  model = plate_of(shells.flat_map(shell => shell.facets()))
  (joined, expected) = (model.meshes[0], sorted_out(shells, model))
  var rest = shapes.facets_of(joined)
  for shell in expected {
    expect (shapes.volume(rest[..shell.outward.size]) < 0.0) == shell.faces_in
    rest.remove_range(0, shell.outward.size)
  }

  expect joined.faces_in == expected.map(shell => shell.faces_in)
}

const side = 14

const screen = Screen { width: side, height: side }

// The files' corners are whole numbers from 0 to `side`.
fn unit_plate(files: [List<Facet>]) -> Plate {
  Plate(files.map(facets => Mesh(facets)), Printer {
    screen,
    pixel: Pixel { x: 1, y: 1 },
    layer: 1,
  })
}

fn printed(facets: [Facet]) -> List<grids.Grid> { printed_together([copy facets]) }

fn printed_together(files: [List<Facet>]) -> List<grids.Grid> {
  model = unit_plate(files)
  var walker = Walker(), sweep = Sweep(model, none)
  slopes = walker.band(model, 0, side)
  sweep.layers(model, slopes, 0, side).map(layer => grids.drawn(layer, screen))
}

// No two boxes have a face in one plane, but scan lines often meet their faces' diagonals. Box i
// has the ith pair of each axis's shuffled numbers.
test "boxes in one file print as their union, less their cavities" (seed: u32) {
  set_time_limit(120s)
  var rng = random.new(seed)
  count = rng.between(2, 6)
  [xs, ys, zs] = List.filled_by(3, _ => {
    var inner = List.filled_by(side - 1, i => F64(i + 1))
    rng.shuffle(edit inner)

    // The model spans the screen, so that centering doesn't move it.
    if rng.chance(0.8) { [0.0, F64(side)] + inner } else { [0.0, inner[0], F64(side)] + inner[1..] }
  }) else panic("there are three")

  shells = List.filled_by(count, i => {
    [x, y, z] = [xs, ys, zs].map(
      all => (min(all[2 * i], all[2 * i + 1]), max(all[2 * i], all[2 * i + 1]))
    ) else panic("there are three")
    Shell { outward: shapes.box((x.0, y.0, z.0), (x.1, y.1, z.1)), faces_in: rng.chance(0.5) }
  })

  facets = shells.flat_map(shell => shell.facets())
  expected = sorted_out(shells, unit_plate([facets]))
  for z, layer in printed(facets) {
    for y, row in layer {
      for x, gray in row {
        middle = shapes.point((F64(x) + 0.5, F64(side - y) - 0.5, F64(z) + 0.5))
        around = expected.filter(shell => shell.has(middle))
        cavities = around.count(shell => shell.faces_in)
        expect gray == if around.size - cavities > cavities { 255 } else { 0 }
      }
    }
  }
}

test "a cavity may span two solids, and then takes only one of them from their overlap" {
  halves =
    shapes.box((0.0, 0.0, 0.0), (8.0, 14.0, 14.0)) + shapes.box((6.0, 1.0, 1.0), (14.0, 13.0, 13.0))
  cavity = inside_out(shapes.box((4.0, 4.0, 4.0), (10.0, 10.0, 10.0)))
  expect printed(halves + cavity)[7][7][3..11] == [255, 0, 0, 255, 255, 0, 0, 255]
}

test "an inside-out shell that's flush with a solid's face is a solid, on any side" {
  (low, high) = each(
    ((0.0, 2.0, 2.0), (1.0, 3.0, 3.0)),
    ((5.0, 2.0, 2.0), (6.0, 3.0, 3.0)),
    ((2.0, 0.0, 2.0), (3.0, 1.0, 3.0)),
    ((2.0, 5.0, 2.0), (3.0, 6.0, 3.0)),
    ((2.0, 2.0, 0.0), (3.0, 3.0, 1.0)),
    ((2.0, 2.0, 5.0), (3.0, 3.0, 6.0)),
  )

  expect signed_volume(cube(0.0, 6.0) + inside_out(shapes.box(low, high))) == 217.0
}

test "a mirrored strut with both ends inside other solids leaves no hole at its joints" {
  posts =
    shapes.box((0.0, 0.0, 0.0), (5.0, 14.0, 14.0)) + shapes.box((9.0, 0.0, 0.0), (14.0, 14.0, 14.0))
  strut = inside_out(shapes.box((2.0, 6.0, 6.0), (12.0, 8.0, 8.0)))
  expect printed(posts + strut)[7][7] == List.filled(side, u8(255))
}

// Its corners are whole numbers.
data Block { low: [Int; 3], high: [Int; 3] }

const everything = Block { low: [0; 3], high: [side; 3] }

fn Block.facets(self) -> List<Facet> {
  shapes.box(
    (F64(@low[0]), F64(@low[1]), F64(@low[2])),
    (F64(@high[0]), F64(@high[1]), F64(@high[2])),
  )
}

fn Block.has(self, at: [Int; 3]) -> Bool {
  [0, 1, 2].all(axis => @low[axis] <= at[axis] < @high[axis])
}

fn Block.meets(self, other: Block) -> Bool {
  [0, 1, 2].all(axis => @low[axis] < other.high[axis] and other.low[axis] < @high[axis])
}

fn Block.holds(self, other: Block) -> Bool {
  [0, 1, 2].all(axis => @low[axis] <= other.low[axis] and other.high[axis] <= @high[axis])
}

fn Block.grown(self, margin: Int) -> Block {
  var block = self
  for axis in 0..3 {
    (block.low[axis], block.high[axis]) = (@low[axis] - margin, @high[axis] + margin)
  }

  block
}

fn Block.is_within(self, others: [Block]) -> Bool {
  for x in @low[0]..@high[0] {
    for y in @low[1]..@high[1] {
      for z in @low[2]..@high[2] {
        if not others.any(other => other.has([x, y, z])) { return false }
      }
    }
  }

  true
}

fn Block.facing(self, faces_in: Bool) -> List<Facet> {
  if faces_in { inside_out(@facets()) } else { @facets() }
}

fn any_block(edit rng: random.Rng, within: Block) -> Block {
  var block = within
  for axis in 0..3 {
    block.low[axis] = rng.between(within.low[axis], within.high[axis] - 1)
    block.high[axis] = rng.between(block.low[axis] + 1, within.high[axis])
  }

  block
}

// Up to six slabs, which fill everything but a gap.
fn slabs_around(gap: Block) -> List<Block> {
  var rest = everything, slabs = List<Block>()
  for axis in 0..3 {
    var before = rest, after = rest
    (before.high[axis], after.low[axis]) = (gap.low[axis], gap.high[axis])
    (rest.low[axis], rest.high[axis]) = (gap.low[axis], gap.high[axis])
    slabs += [before, after].filter(slab => slab.low[axis] < slab.high[axis])
  }

  slabs
}

fn check_pixels(facets: [Facet], is_lit: fn([Int; 3]) -> Bool) {
  check_files([copy facets], is_lit)
}

fn check_files(files: [List<Facet>], is_lit: fn([Int; 3]) -> Bool) {
  layers = printed_together(files)
  expect layers.size == side
  for z, layer in layers {
    for y, row in layer {
      for x, gray in row {
        expect gray == if is_lit([x, side - 1 - y, z]) { 255 } else { 0 }
      }
    }
  }
}

fn check_block_among_slabs(block: Block, gap: Block) {
  slabs = slabs_around(gap)
  facets = slabs.flat_map(slab => slab.facets()) + inside_out(block.facets())
  is_cavity = block.grown(1).is_within(slabs)
  check_pixels(facets, at => if block.has(at) { not is_cavity } else { not gap.has(at) })
}

test "a solid that's inside a mirrored one, but reaches the surface, isn't its cavity" {
  block = Block { low: [1, 2, 0], high: [8, 12, 10] }
  check_block_among_slabs(block, Block { low: [7, 4, 5], high: [8, 6, 9] })
}

// The gap may be a slot that the block bridges, a bore that it plugs or a void that it surrounds.
test "an inward block is a cavity only if no part of it is in the open, or touches it" (seed: u32) {
  set_time_limit(120s)
  var rng = random.new(seed)
  var gap = any_block(edit rng, Block { low: [4; 3], high: [10; 3] })
  for axis in rng.sample([0, 1, 2], rng.below(3)) { (gap.low[axis], gap.high[axis]) = (0, side) }
  check_block_among_slabs(any_block(edit rng, everything), gap)
}

// Each solid reaches the screen's border, so only the last block can be buried. It may be flush
// with a face, an edge or a corner, which another solid may cover.
test "a block is a cavity just if it's buried, and in solids that face the other way" (seed: u32) {
  set_time_limit(120s)
  var rng = random.new(seed)
  block = any_block(edit rng, Block { low: [3; 3], high: [side - 3; 3] })
  var solids = [
    Block { low: [0; 3], high: [1; 3] },
    Block { low: [side - 1; 3], high: [side; 3] },
  ].map(pin => (pin, false))
  for _ in 0..rng.between(1, 5) {
    var solid = block
    for axis in 0..3 {
      solid.low[axis] -= rng.between(0, 3)
      solid.high[axis] += rng.between(0, 3)
    }

    axis = rng.below(3)
    solid.low[axis] = 0
    if rng.chance(0.2) { solid.high[axis] = rng.between(1, solid.high[axis]) }
    solids.push((solid, rng.chance(0.5)))
  }

  faces_in = rng.chance(0.5)
  is_cavity = block.grown(1).is_within(solids.map(solid => solid.0))
    and block.is_within(solids.filter(solid => solid.1 != faces_in).map(solid => solid.0))

  var shells = solids + [(block, faces_in)]
  rng.shuffle(edit shells)
  check_pixels(shells.flat_map(shell => shell.0.facing(shell.1)), at => {
    count = solids.count(solid => solid.0.has(at))
    if block.has(at) { not is_cavity or count > 1 } else { count > 0 }
  })
}

// The corners of a regular tetrahedron, turned at random, whose faces are 1 from the origin.
fn any_regular_corners(edit rng: random.Rng) -> [shapes.Corner; 4] {
  var corners = [(1.0, 1.0, 1.0), (1.0, -1.0, -1.0), (-1.0, 1.0, -1.0), (-1.0, -1.0, 1.0)]
  for _ in 0..3 {
    angle = rng.float() * tau
    (cos, sin) = (angle.cos(), angle.sin())
    for edit corner in corners {
      (x, y, z) = copy corner
      corner = (z, x * cos - y * sin, x * sin + y * cos)
    }
  }

  scaled(corners, [F64(3).sqrt(); 4])
}

fn scaled(take corners: [shapes.Corner; 4], scales: [F64]) -> [shapes.Corner; 4] {
  for i, edit at in corners { at = (at.0 * scales[i], at.1 * scales[i], at.2 * scales[i]) }
  corners
}

// A pixel is 0.4. The inner shell comes nearest with a face, with an edge or only with a tip, which
// points at the outer one's corner or at the middle of its face.
test "on any slope, a wall of one pixel buries a shell, and a touch makes it a solid" (seed: u32) {
  set_time_limit(120s)
  var rng = random.new(seed)
  (corners, radius) = (any_regular_corners(edit rng), 3.0 + rng.float())
  outer = shapes.tetrahedron(scaled(corners, [radius; 4]))
  (nearest, direction) = (rng.between(1, 3), if rng.chance(0.5) { 1.0 } else { -1.0 / 3.0 })
  (is_mirrored, has_larger) = (rng.chance(0.5), rng.chance(0.5))
  larger = if has_larger { shapes.box((-9.0, -9.0, 13.0), (9.0, 9.0, 18.0)) } else { [] }
  for wall in [-0.05, 0.0, 0.4] {
    scales =
      List.filled_by(4, i => direction * (radius - wall) * if i < nearest { 1.0 } else { 0.6 })
    part = inside_out(shapes.tetrahedron(scaled(corners, scales))) + outer
    model = plate_of((if is_mirrored { inside_out(part) } else { part }) + larger)
    is_cavity = shapes.volume(shapes.facets_of(model.meshes[0])[..4]) < 0.0
    expect is_cavity == (wall > 0.0)
  }
}

test "a mirrored fin that's thinner than a pixel prints as it would the right way" {
  base = shapes.box((0.0, 0.0, 0.0), (14.0, 14.0, 7.0))
  fin = each(
    shapes.box((3.0, 3.0, 2.0), (3.25, 9.0, 14.0)),
    shapes.box((3.0, 3.0, 2.0), (9.0, 3.25, 14.0)),
  )

  expect printed(base + inside_out(fin)) == printed(base + fin)
}

test "a mirrored solid that shares a corner with another leaves no hole where they overlap" {
  mirrored = inside_out(shapes.box((0.0, 0.0, 0.0), (2.0, 2.0, 14.0)))
  layers = printed(shapes.box((0.0, 0.0, 0.0), (14.0, 14.0, 7.0)) + mirrored)
  expect layers[3][side - 1] == List.filled(side, u8(255))
}

// Blocks from one corner, which share edges and faces too if their sizes match. Each is the longest
// along one axis, so none is a cavity.
test "touching solids in one file print as their union, whichever are mirrored" (seed: u32) {
  set_time_limit(120s)
  var rng = random.new(seed)
  var blocks = List.filled_by(3, axis => {
    var high = [4 * rng.between(1, 2), 4 * rng.between(1, 2), 4 * rng.between(1, 2)]
    high[axis] = side
    Block { low: [0; 3], high }
  })

  rng.shuffle(edit blocks)
  facets = blocks.flat_map(block => {
    var own = block.facets()
    rng.shuffle(edit own)
    if rng.chance(0.5) { inside_out(own) } else { own }
  })

  check_pixels(facets, at => blocks.any(block => block.has(at)))
}

test "a hollow part keeps its cavity beside a larger mirrored one" {
  hollow = cube(0.0, 4.0) + inside_out(cube(1.0, 3.0))
  expect signed_volume(hollow + inside_out(cube(5.0, 10.0))) == 64.0 - 8.0 + 125.0
}

// A solid, and then perhaps a cavity in that, a solid in the cavity, and so on. A solid that's
// wholly inside another part could as well be that one's cavity, so the nest ends before any such.
// The first cavity has a wall on every side, and what's in it may be flush.
fn any_nest(edit rng: random.Rng, outermost: Block, other: Block) -> List<Block> {
  var nest: List<Block> = [outermost], block = outermost
  while rng.chance(0.8) {
    for axis in 0..3 {
      block.low[axis] += rng.between(Int(axis == 2 or nest.size == 1), 1)
      block.high[axis] -= 1
      if block.low[axis] >= block.high[axis] { return nest }
    }

    if nest.size % 2 == 0 and other.holds(block) { break }
    nest.push(block)
  }

  nest
}

// They may be apart, touch or overlap.
test "two hollow parts in one file print as their union, whichever are mirrored" (seed: u32) {
  set_time_limit(120s)
  var rng = random.new(seed)
  left = Block { low: [0; 3], high: [rng.between(3, 12), 13, 13] }
  right = Block { low: [rng.between(3, 11), 1, 1], high: [side; 3] }
  nests = [any_nest(edit rng, left, right), any_nest(edit rng, right, left)]

  var facets = List<Facet>()
  for nest in nests {
    is_mirrored = rng.chance(0.5)
    for depth, block in nest {
      faces_in = (depth % 2 == 1) != is_mirrored
      facets += block.facing(faces_in)
    }
  }

  check_pixels(facets, at => nests.any(nest => nest.count(block => block.has(at)) % 2 == 1))
}

// One shell, which winds around `body` the way that it faces, and around `fold` the other way.
data Part { facets: List<Facet>, body: Block, fold: Block? = none }

// It's a plain block, one that crosses itself at an edge, or one that winds twice around a corner.
fn any_part(edit rng: random.Rng, within: Block) -> Part {
  block = any_block(edit rng, within)
  ([x0, y0, bottom], [x1, y1, top]) = (block.low, block.high)
  if rng.chance(0.5) and x1 - x0 >= 3 and y1 - y0 >= 3 {
    // The fold is the smaller, so the shell faces as its body does.
    (x, y) = (rng.between((x0 + x1) / 2 + 1, x1 - 1), rng.between((y0 + y1) / 2 + 1, y1 - 1))
    outline = [(x0, y0), (x, y0), (x, y1), (x1, y1), (x1, y), (x0, y)]
    return Part {
      facets: shapes.prism(outline.map(at => (F64(at.0), F64(at.1))), F64(bottom), F64(top)),
      body: Block { ..block, high: [x, y, top] },
      fold: Block { ..block, low: [x, y, bottom] },
    }
  }

  // These triangles are in among the block's, so they're part of its shell.
  twice = if rng.chance(0.3) {
    Block { ..any_block(edit rng, block), low: block.low }.facets()
  } else {
    []
  }

  Part { facets: block.facets()[..1] + twice + block.facets()[1..], body: block }
}

data File { solids: List<Part>, cavities: List<Part> }

// The first solid buries all of the cavities.
fn any_file(edit rng: random.Rng) -> File {
  host = Block { low: [rng.below(4), 0, 0], high: [side - rng.below(4), side, side] }
  inner = host.grown(-1)
  File {
    solids: [Part { facets: host.facets(), body: host }]
      + List.filled_by(rng.below(4), _ => any_part(edit rng, everything)),
    cavities: List.filled_by(rng.below(6), _ => any_part(edit rng, inner)),
  }
}

fn File.has(self, at: [Int; 3]) -> Bool {
  folds = (@solids + @cavities).count(part => part.fold is some(fold) and fold.has(at))
  @solids.count(part => part.body.has(at)) + folds > @cavities.count(part => part.body.has(at))
}

test "a spot prints just if it's in more of some file's solids than of its cavities" (seed: u32) {
  set_time_limit(120s)
  var rng = random.new(seed)
  files = List.filled_by(rng.between(1, 2), _ => any_file(edit rng))
  written = files.map(file => {
    var shells =
      file.solids.map(part => part.facets) + file.cavities.map(part => inside_out(part.facets))
    rng.shuffle(edit shells)
    if rng.chance(0.3) { inside_out(shells.flatten()) } else { shells.flatten() }
  })

  // It spans the screen, so that centering moves nothing.
  rail = Block { low: [0; 3], high: [side, 1, 1] }
  check_files(written + [rail.facets()], at => rail.has(at) or files.any(file => file.has(at)))
}

test "a part with an inside-out copy of itself prints" with scenarios {
  check_report([cube(0.0, 10.0) + inside_out(cube(0.0, 10.0))], "", [
    "layers: 200",
    "resin: 1.000000 ml",
    "islands: 0",
    no_pockets,
  ])
}

test "an inward shell that's flush with the bottom is a solid" with scenarios {
  flush = inside_out(shapes.box((2.0, 2.0, 0.0), (8.0, 8.0, 5.0)))
  check_report([cube(0.0, 10.0) + flush], "", [
    "layers: 200",
    "resin: 1.000000 ml",
    "islands: 0",
    no_pockets,
  ])
}

test "so is a right-way shell that's flush with a mirrored solid's side" with scenarios {
  larger = shapes.box((20.0, 0.0, 0.0), (40.0, 20.0, 20.0))
  flush = shapes.box((0.0, 2.0, 2.0), (5.0, 8.0, 8.0))
  check_report([larger + inside_out(cube(0.0, 10.0)) + flush], "", [
    "layers: 400",
    "resin: 9.000000 ml",
    "islands: 0",
    no_pockets,
  ])
}

test "a thin wall buries a cavity, down to one pixel and one layer" with scenarios {
  (wall, resin, layers, trapped, first) = each(
    (0.25, "0.142625", "6-195", "0.857375", "(1825, 1105)"),
    (0.05, "0.029701", "2-199", "0.970299", "(1821, 1101)"),
  )
  check_report([cube(0.0, 10.0) + inside_out(cube(wall, 10.0 - wall))], "", [
    "layers: 200",
    "resin: {resin} ml",
    "islands: 0",
    "pockets: 1 ({trapped} ml)",
    "layers {layers}: {trapped} ml at {first}",
  ])
}

test "two halves bury a cavity together" with scenarios {
  halves =
    shapes.box((0.0, 0.0, 0.0), (5.0, 10.0, 10.0)) + shapes.box((5.0, 0.0, 0.0), (10.0, 10.0, 10.0))
  check_report([halves + inside_out(cube(2.0, 8.0))], "", [
    "layers: 200",
    "resin: 0.784000 ml",
    "islands: 0",
    "pockets: 1 (0.216000 ml)",
    "layers 41-160: 0.216000 ml at (1860, 1140)",
  ])
}

test "so do two solids that touch along a diagonal" with scenarios {
  right = shapes.prism([(0.0, 0.0), (8.0, 0.0), (8.0, 8.0)], 0.0, 10.0)
  left = shapes.prism([(-1.0, -1.0), (8.0, 8.0), (0.0, 8.0)], 0.0, 9.0)
  cavity = inside_out(shapes.box((2.0, 2.0, 2.0), (6.0, 6.0, 8.0)))
  check_report([right + left + cavity], "--screen 400x400", [
    "layers: 200",
    "resin: 0.548004 ml",
    "islands: 0",
    "pockets: 1 (0.096000 ml)",
    "layers 41-160: 0.096000 ml at (170, 150)",
  ])
}

// The base keeps the origin at a pixel's corner, so the face between them is on many middles.
test "solids that touch bury a cavity, whichever way the face between them runs" (seed: u32) {
  var rng = random.new(seed), facets = shapes.box((-15.0, -15.0, 0.0), (15.0, 15.0, 1.0))
  direction = (F64(2 * rng.between(-2, 1) + 1), F64(2 * rng.below(2) + 1))
  for turn in [1.0, -1.0] {
    (x, y) = (direction.0 * turn, direction.1 * turn)
    (behind, ahead) = (F64(rng.between(3, 5)), F64(rng.between(3, 5)))
    outline = [(-x * behind, -y * behind), (x * ahead, y * ahead), (-y * 3.0, x * 3.0)]
    facets += shapes.prism(outline, 0.0, F64(rng.between(9, 12)))
  }

  cavity = inside_out(shapes.box((-1.0, -1.0, 2.0), (1.0, 1.0, 7.0)))
  expect signed_volume(facets + cavity) == signed_volume(facets) - 20.0
}

test "a folded part cuts no hole in another solid, even in a file with a cavity" with scenarios {
  outline = [(0.0, 0.0), (6.0, 0.0), (6.0, 10.0), (10.0, 10.0), (10.0, 6.0), (0.0, 6.0)]
  crossed = shapes.prism(outline, 0.0, 10.0) + shapes.box((5.0, 5.0, 0.0), (12.0, 12.0, 10.0))
  hollow = shapes.box((20.0, 0.0, 0.0), (30.0, 10.0, 10.0))
    + inside_out(shapes.box((22.0, 2.0, 2.0), (28.0, 8.0, 8.0)))
  check_report([crossed], "", ["layers: 200", "resin: 0.840000 ml", "islands: 0", no_pockets])
  check_report([crossed + hollow], "", [
    "layers: 200",
    "resin: 1.624000 ml",
    "islands: 0",
    "pockets: 1 (0.216000 ml)",
    "layers 41-160: 0.216000 ml at (2060, 1160)",
  ])
}

test "overlapping cavities merge" with scenarios {
  check_report([cube(0.0, 10.0) + inside_out(cube(2.0, 6.0) + cube(4.0, 8.0))], "", [
    "layers: 200",
    "resin: 0.880000 ml",
    "islands: 0",
    "pockets: 1 (0.120000 ml)",
    "layers 41-160: 0.120000 ml at (1860, 1180)",
  ])
}

test "a pillar through a cavity prints" with scenarios {
  pillar = shapes.box((4.0, 4.0, 1.0), (6.0, 6.0, 9.0))
  check_report([cube(0.0, 10.0) + inside_out(cube(2.0, 8.0)) + pillar], "", [
    "layers: 200",
    "resin: 0.808000 ml",
    "islands: 0",
    "pockets: 1 (0.192000 ml)",
    "layers 41-160: 0.192000 ml at (1860, 1140)",
  ])
}

test "a cavity around one end of a hollow bar doesn't fill the bar's other end" {
  parts = [
    (Block { low: [4, 0, 0], high: [14, 14, 14] }, false),
    (Block { low: [8, 3, 3], high: [13, 11, 11] }, true),
    (Block { low: [0, 0, 0], high: [7, 14, 14] }, true),
    (Block { low: [2, 5, 5], high: [12, 9, 9] }, true),
    (Block { low: [9, 6, 6], high: [11, 8, 8] }, false),
  ].flat_map(shell => shell.0.facing(shell.1))
  cavity = Block { low: [1, 4, 4], high: [6, 10, 10] }.facets()
  expect printed(parts)[7][7][6..] == [255, 255, 255, 0, 0, 255, 0, 255]
  expect printed(parts + cavity)[7][7][6..] == [255, 255, 255, 0, 0, 255, 0, 255]
}

// Two parts overlap, and each further block is no wider than the one before, but of any length.
// This checks the answer against the rule, and doesn't work one out.
test "the cavities are just the buried shells in solids that faced the other way" (seed: u32) {
  var rng = random.new(seed), room = Block { low: [1; 3], high: [side - 1; 3] }
  var shells: List<(Block, Bool)> = [
    (Block { low: [0; 3], high: [rng.between(6, 9), side, side] }, true),
    (Block { low: [rng.between(3, 6), 0, 0], high: [side; 3] }, false),
  ]

  for depth in 0..rng.between(3, 5) {
    room.high[0] = rng.between(max(room.low[0] + 1, 2 * depth + 4), min(4 * depth + 8, side - 1))
    shells.push((room, (depth % 2 == 1) != rng.chance(0.1)))
    for axis in 0..3 { room.low[axis] += rng.below(2) }
  }

  is_cavity = unit_plate([shells.flat_map(shell => shell.0.facing(shell.1))]).meshes[0].faces_in
  for i, (block, faces_in) in shells {
    var hosts = List<Block>()
    for j, other in shells {
      if not is_cavity[j] and other.1 != faces_in { hosts.push(other.0) }
    }

    expect is_cavity[i] == (i >= 2 and block.is_within(hosts))
  }
}

// Compares what prints with a count of the blocks around each pixel. They may be mirrored, flush,
// folded or nested.
import random
import ./plates { printed, printed_together, side, unit_plate }
import ./shapes { inside_out }
import ./stl { Facet }

// Its corners are whole numbers.
data Block { low: [Int; 3], high: [Int; 3] }

const everything = Block { low: [0; 3], high: [side; 3] }

fn Block.facets(self) -> List<Facet> {
  shapes.box(
    (F64(@low[0]), F64(@low[1]), F64(@low[2])),
    (F64(@high[0]), F64(@high[1]), F64(@high[2])),
  )
}

fn Block.has(self, at: [Int; 3]) -> Bool {
  [0, 1, 2].all(axis => @low[axis] <= at[axis] < @high[axis])
}

fn Block.holds(self, other: Block) -> Bool {
  [0, 1, 2].all(axis => @low[axis] <= other.low[axis] and other.high[axis] <= @high[axis])
}

fn Block.grown(self, margin: Int) -> Block {
  var block = self
  for axis in 0..3 {
    (block.low[axis], block.high[axis]) = (@low[axis] - margin, @high[axis] + margin)
  }

  block
}

fn Block.is_within(self, others: [Block]) -> Bool {
  for x in @low[0]..@high[0] {
    for y in @low[1]..@high[1] {
      for z in @low[2]..@high[2] {
        if not others.any(other => other.has([x, y, z])) { return false }
      }
    }
  }

  true
}

fn Block.facing(self, faces_in: Bool) -> List<Facet> {
  if faces_in { inside_out(@facets()) } else { @facets() }
}

fn any_block(edit rng: random.Rng, within: Block) -> Block {
  var block = within
  for axis in 0..3 {
    block.low[axis] = rng.between(within.low[axis], within.high[axis] - 1)
    block.high[axis] = rng.between(block.low[axis] + 1, within.high[axis])
  }

  block
}

// Up to six slabs, which fill everything but a gap.
fn slabs_around(gap: Block) -> List<Block> {
  var rest = everything, slabs = List<Block>()
  for axis in 0..3 {
    var before = rest, after = rest
    (before.high[axis], after.low[axis]) = (gap.low[axis], gap.high[axis])
    (rest.low[axis], rest.high[axis]) = (gap.low[axis], gap.high[axis])
    slabs += [before, after].filter(slab => slab.low[axis] < slab.high[axis])
  }

  slabs
}

fn check_pixels(facets: [Facet], is_lit: fn([Int; 3]) -> Bool) {
  check_files([copy facets], is_lit)
}

fn check_files(files: [List<Facet>], is_lit: fn([Int; 3]) -> Bool) {
  layers = printed_together(files)
  expect layers.size == side
  for z, layer in layers {
    for y, row in layer {
      for x, gray in row {
        expect gray == if is_lit([x, side - 1 - y, z]) { 255 } else { 0 }
      }
    }
  }
}

fn check_block_among_slabs(block: Block, gap: Block) {
  slabs = slabs_around(gap)
  facets = slabs.flat_map(slab => slab.facets()) + inside_out(block.facets())
  is_cavity = block.grown(1).is_within(slabs)
  check_pixels(facets, at => if block.has(at) { not is_cavity } else { not gap.has(at) })
}

test "a solid that's inside a mirrored one, but reaches the surface, isn't its cavity" {
  block = Block { low: [1, 2, 0], high: [8, 12, 10] }
  check_block_among_slabs(block, Block { low: [7, 4, 5], high: [8, 6, 9] })
}

// The gap may be a slot that the block bridges, a bore that it plugs or a void that it surrounds.
test "an inward block is a cavity only if no part of it is in the open, or touches it" (seed: u32) {
  set_time_limit(120s)
  var rng = random.new(seed)
  var gap = any_block(edit rng, Block { low: [4; 3], high: [10; 3] })
  for axis in rng.sample([0, 1, 2], rng.below(3)) { (gap.low[axis], gap.high[axis]) = (0, side) }
  check_block_among_slabs(any_block(edit rng, everything), gap)
}

// Each solid reaches the screen's border, so only the last block can be buried. It may be flush
// with a face, an edge or a corner, which another solid may cover.
test "a block is a cavity just if it's buried, and in solids that face the other way" (seed: u32) {
  set_time_limit(120s)
  var rng = random.new(seed)
  block = any_block(edit rng, Block { low: [3; 3], high: [side - 3; 3] })
  var solids = [
    Block { low: [0; 3], high: [1; 3] },
    Block { low: [side - 1; 3], high: [side; 3] },
  ].map(pin => (pin, false))
  for _ in 0..rng.between(1, 5) {
    var solid = block
    for axis in 0..3 {
      solid.low[axis] -= rng.between(0, 3)
      solid.high[axis] += rng.between(0, 3)
    }

    axis = rng.below(3)
    solid.low[axis] = 0
    if rng.chance(0.2) { solid.high[axis] = rng.between(1, solid.high[axis]) }
    solids.push((solid, rng.chance(0.5)))
  }

  faces_in = rng.chance(0.5)
  is_cavity = block.grown(1).is_within(solids.map(solid => solid.0))
    and block.is_within(solids.filter(solid => solid.1 != faces_in).map(solid => solid.0))

  var shells = solids + [(block, faces_in)]
  rng.shuffle(edit shells)
  check_pixels(shells.flat_map(shell => shell.0.facing(shell.1)), at => {
    count = solids.count(solid => solid.0.has(at))
    if block.has(at) { not is_cavity or count > 1 } else { count > 0 }
  })
}

// Blocks from one corner, which share edges and faces too if their sizes match. Each is the longest
// along one axis, so none is a cavity.
test "touching solids in one file print as their union, whichever are mirrored" (seed: u32) {
  set_time_limit(120s)
  var rng = random.new(seed)
  var blocks = List.filled_by(3, axis => {
    var high = [4 * rng.between(1, 2), 4 * rng.between(1, 2), 4 * rng.between(1, 2)]
    high[axis] = side
    Block { low: [0; 3], high }
  })

  rng.shuffle(edit blocks)
  facets = blocks.flat_map(block => {
    var own = block.facets()
    rng.shuffle(edit own)
    if rng.chance(0.5) { inside_out(own) } else { own }
  })

  check_pixels(facets, at => blocks.any(block => block.has(at)))
}

// A solid, and then perhaps a cavity in that, a solid in the cavity, and so on. A solid that's
// wholly inside another part could as well be that one's cavity, so the nest ends before any such.
// The first cavity has a wall on every side, and what's in it may be flush.
fn any_nest(edit rng: random.Rng, outermost: Block, other: Block) -> List<Block> {
  var nest: List<Block> = [outermost], block = outermost
  while rng.chance(0.8) {
    for axis in 0..3 {
      block.low[axis] += rng.between(Int(axis == 2 or nest.size == 1), 1)
      block.high[axis] -= 1
      if block.low[axis] >= block.high[axis] { return nest }
    }

    if nest.size % 2 == 0 and other.holds(block) { break }
    nest.push(block)
  }

  nest
}

// They may be apart, touch or overlap.
test "two hollow parts in one file print as their union, whichever are mirrored" (seed: u32) {
  set_time_limit(120s)
  var rng = random.new(seed)
  left = Block { low: [0; 3], high: [rng.between(3, 12), 13, 13] }
  right = Block { low: [rng.between(3, 11), 1, 1], high: [side; 3] }
  nests = [any_nest(edit rng, left, right), any_nest(edit rng, right, left)]

  var facets = List<Facet>()
  for nest in nests {
    is_mirrored = rng.chance(0.5)
    for depth, block in nest {
      faces_in = (depth % 2 == 1) != is_mirrored
      facets += block.facing(faces_in)
    }
  }

  check_pixels(facets, at => nests.any(nest => nest.count(block => block.has(at)) % 2 == 1))
}

// One shell, which winds around `body` the way that it faces, and around `fold` the other way.
data Part { facets: List<Facet>, body: Block, fold: Block? = none }

// It's a plain block, one that crosses itself at an edge, or one that winds twice around a corner.
fn any_part(edit rng: random.Rng, within: Block) -> Part {
  block = any_block(edit rng, within)
  ([x0, y0, bottom], [x1, y1, top]) = (block.low, block.high)
  if rng.chance(0.5) and x1 - x0 >= 3 and y1 - y0 >= 3 {
    // The fold is the smaller, so the shell faces as its body does.
    (x, y) = (rng.between((x0 + x1) / 2 + 1, x1 - 1), rng.between((y0 + y1) / 2 + 1, y1 - 1))
    outline = [(x0, y0), (x, y0), (x, y1), (x1, y1), (x1, y), (x0, y)]
    return Part {
      facets: shapes.prism(outline.map(at => (F64(at.0), F64(at.1))), F64(bottom), F64(top)),
      body: Block { ..block, high: [x, y, top] },
      fold: Block { ..block, low: [x, y, bottom] },
    }
  }

  // These triangles are in among the block's, so they're part of its shell.
  twice = if rng.chance(0.3) {
    Block { ..any_block(edit rng, block), low: block.low }.facets()
  } else {
    []
  }

  Part { facets: block.facets()[..1] + twice + block.facets()[1..], body: block }
}

data File { solids: List<Part>, cavities: List<Part> }

// The first solid buries all of the cavities.
fn any_file(edit rng: random.Rng) -> File {
  host = Block { low: [rng.below(4), 0, 0], high: [side - rng.below(4), side, side] }
  inner = host.grown(-1)
  File {
    solids: [Part { facets: host.facets(), body: host }]
      + List.filled_by(rng.below(4), _ => any_part(edit rng, everything)),
    cavities: List.filled_by(rng.below(6), _ => any_part(edit rng, inner)),
  }
}

fn File.has(self, at: [Int; 3]) -> Bool {
  folds = (@solids + @cavities).count(part => part.fold is some(fold) and fold.has(at))
  @solids.count(part => part.body.has(at)) + folds > @cavities.count(part => part.body.has(at))
}

test "a spot prints just if it's in more of some file's solids than of its cavities" (seed: u32) {
  set_time_limit(120s)
  var rng = random.new(seed)
  files = List.filled_by(rng.between(1, 2), _ => any_file(edit rng))
  written = files.map(file => {
    var shells =
      file.solids.map(part => part.facets) + file.cavities.map(part => inside_out(part.facets))
    rng.shuffle(edit shells)
    if rng.chance(0.3) { inside_out(shells.flatten()) } else { shells.flatten() }
  })

  // It spans the screen, so that centering moves nothing.
  rail = Block { low: [0; 3], high: [side, 1, 1] }
  check_files(written + [rail.facets()], at => rail.has(at) or files.any(file => file.has(at)))
}

test "a cavity around one end of a hollow bar doesn't fill the bar's other end" {
  parts = [
    (Block { low: [4, 0, 0], high: [14, 14, 14] }, false),
    (Block { low: [8, 3, 3], high: [13, 11, 11] }, true),
    (Block { low: [0, 0, 0], high: [7, 14, 14] }, true),
    (Block { low: [2, 5, 5], high: [12, 9, 9] }, true),
    (Block { low: [9, 6, 6], high: [11, 8, 8] }, false),
  ].flat_map(shell => shell.0.facing(shell.1))
  cavity = Block { low: [1, 4, 4], high: [6, 10, 10] }.facets()
  expect printed(parts)[7][7][6..] == [255, 255, 255, 0, 0, 255, 0, 255]
  expect printed(parts + cavity)[7][7][6..] == [255, 255, 255, 0, 0, 255, 0, 255]
}

// Two parts overlap, and each further block is no wider than the one before, but of any length.
// This checks the answer against the rule, and doesn't work one out.
test "the cavities are just the buried shells in solids that faced the other way" (seed: u32) {
  var rng = random.new(seed), room = Block { low: [1; 3], high: [side - 1; 3] }
  var shells: List<(Block, Bool)> = [
    (Block { low: [0; 3], high: [rng.between(6, 9), side, side] }, true),
    (Block { low: [rng.between(3, 6), 0, 0], high: [side; 3] }, false),
  ]

  for depth in 0..rng.between(3, 5) {
    room.high[0] = rng.between(max(room.low[0] + 1, 2 * depth + 4), min(4 * depth + 8, side - 1))
    shells.push((room, (depth % 2 == 1) != rng.chance(0.1)))
    for axis in 0..3 { room.low[axis] += rng.below(2) }
  }

  is_cavity = unit_plate([shells.flat_map(shell => shell.0.facing(shell.1))]).meshes[0].faces_in
  for i, (block, faces_in) in shells {
    var hosts = List<Block>()
    for j, other in shells {
      if not is_cavity[j] and other.1 != faces_in { hosts.push(other.0) }
    }

    expect is_cavity[i] == (i >= 2 and block.is_within(hosts))
  }
}

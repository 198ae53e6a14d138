// Does the jobs that take a model's layers to their finished form.
import ./agenda { Agenda, Job, Layers, Outcome, Pace, Picture, are_from, is_total_from }
import ./ball { Ball, is_near }
import ./band { Walker }
import ./cutter { Cutter, is_drained_safely }
import ./discs { Discs }
import ./hollows { is_deep_inside }
import ./islands { are_islands_of }
import ./mask { white }
import ./mask_file { frame_size }
import ./mesh { Mesh }
import ./picture
import ./plate { Plate }
import ./pockets
import ./printer { Length, Printer }
import ./region { Region, row_step }
import ./round { Round }
import ./runs { exposure_from }
import ./sieve { Sieve, SpeckSize, is_sifted_safely }
import ./stencil { Stencil }
import ./sweep { Sweep }
import ./totals { Totals }

// What every core shares. With no discs, the model stays solid, and with no round it isn't drained.
pub data Slicer { model: Plate, shape: Discs?, first_round: Round?, speck: SpeckSize? }

pub fn Slicer.new(
  take meshes: List<Mesh>,
  machine: Printer,
  wall: Length?,
  drain: Length? = none,
  speck: SpeckSize? = none,
) -> Slicer {
  claim if succeeds and result.shape is some(shape) {
    wall is some(thickness) and is_ball_of(shape.ball, thickness, machine)
  }

  model = Plate(meshes, machine)
  ball = if wall is some(thickness) { Ball.of(thickness, machine, model.layer_count) } else { none }
  first_round = drain.map(diameter => {
    if wall is some(thickness) and ball is not none {
      Round.first(machine, thickness, diameter)
    } else {
      Round.only(machine)
    }
  })

  Slicer { model, shape: ball.map(each => Discs(each)), first_round, speck }
}

// The jobs for going up through the print once.
pub fn Slicer.agenda(self, take round: Round?, cores: Int, pace: Pace) -> Agenda {
  depth = if round?.needs_hollows() == false { none } else { @shape?.ball.layers() }
  sieve = @speck.map(most => Sieve(most, @model.machine.layer))
  agenda.new(@model.machine, @model.layer_count, depth, cores, pace, round, sieve)
}

pub spec fn is_ball_of(ball: Ball, wall: Length, machine: Printer) -> Bool {
  every dx: Size, dy: Size, dz: Size {
    ball.holds(dx, dy, dz) == is_near(wall, machine, dx, dy, dz)
  }
}

// Whether a pixel of the print is white as it's cut. Nothing beyond the print is.
pub spec fn is_white(cut: [Stencil], x: Int, y: Int, z: Int) -> Bool {
  0 <= x < row_step and 0 <= z < cut.size and cut[z].gray(y * row_step + x) == white
}

// Whether each pixel of layer z is as it was cut, or else is black and has only white in its ball.
pub spec fn is_hollowed_safely(layer: Stencil, cut: [Stencil], z: Int, ball: Ball) -> Bool {
  0 <= z < cut.size and every x in 0..row_step {
    every y in 0..row_step {
      gray = layer.gray(y * row_step + x)
      gray == cut[z].gray(y * row_step + x)
        or gray == 0 and every dx: Int, dy: Int, dz: Int {
          if dx.abs() <= ball.reach_at(dy, dz) { is_white(cut, x + dx, y + dy, z + dz) }
        }
    }
  }
}

// The harm that mustn't happen: a pixel that's within the wall thickness of the outside is changed.
pub proof fn the_wall_is_kept(
  layer: Stencil,
  cut: [Stencil],
  ball: Ball,
  wall: Length,
  machine: Printer,
  x: u16,
  y: u16,
  z: Int,
  dx: i32,
  dy: i32,
  dz: i32,
) {
  require is_ball_of(ball, wall, machine), is_hollowed_safely(layer, cut, z, ball)
  require is_near(wall, machine, Int(dx).abs(), Int(dy).abs(), Int(dz).abs()),
    not is_white(cut, x + dx, y + dy, z + dz)
  claim layer.gray(y * row_step + x) == cut[z].gray(y * row_step + x)

  prove ball.holds(Int(dx).abs(), Int(dy).abs(), Int(dz).abs())
    and Int(dx).abs() <= ball.reach_at(dy, dz)
}

// Nor does draining take anything from a pixel that hollowing kept, unless it's in a hole.
pub proof fn only_holes_cut_the_wall(
  layer: Stencil,
  hollowed: Stencil,
  cut: Stencil,
  z: Int,
  cutter: Cutter,
) {
  require is_drained_safely(layer, hollowed, z, cutter)
  claim every at: Int {
    if hollowed.gray(at) == cut.gray(at) { layer.gray(at) >= cut.gray(at) or cutter.drills(z, at) }
  }
}

// One core's memory, which it keeps from job to job.
pub type Worker { slicer: read Slicer, walker: Walker = Walker(), sweep: Sweep }

pub fn Worker.new(slicer: Slicer) -> Worker {
  Worker { slicer, sweep: Sweep(slicer.model, slicer.shape?.reach()) }
}

// `write` is given bytes of the mask file, and their offset there.
pub fn Worker.run<E>(edit self, take job: Job, write: fn(Int, [u8]) fails E) -> Outcome fails E {
  claim every all: Layers {
    if succeeds
        and @slicer.shape is some(shape)
        and old job is :hollow(first, given, _)
        and (old job).is_of(all, shape.ball.layers()) {
      result is :hollowed(start, layers)
        and start == first
        and layers.size == given.size
        and every i, layer in layers { is_hollowed_safely(layer, all.cut, first + i, shape.ball) }
    }
  }

  claim if succeeds and old job is :drain(first, given, :cut(cutter)) {
    is_drained_from(result, first, given, cutter)
  }

  claim if succeeds and old job is :sift(first, given, sieve) {
    is_sifted_from(result, first, given, sieve)
  }

  claim every all: Layers {
    if succeeds
        and old job is :write(first, layers, _, _)
        and are_from(layers, all.finished, first) {
      result is :written(start, totals, _, _, _)
        and start == first
        and totals.layer_count == layers.size
        and is_total_from(totals, all.finished, first)
    }
  }

  // A job's layers are searched against the one beneath them, and written at their offset.
  claim before inspect(start, given, below) {
    old job is :write(first, layers, beneath, _)
      and start == first
      and given == layers
      and below == beneath
  }

  claim before write_layers(given, at, _) {
    old job is :write(_, layers, _, offset) and given == layers and at == offset
  }

  claim if succeeds and result is :written(_, totals, _, _, _) {
    write_layers returned _ and any inspect returned found { found.0 == totals }
  }

  match take job {
    :list(first, end) => :listed(first, @walker.band(@slicer.model, first, end))
    :cut(first, end, slopes) => :cut(first, @sweep.layers(@slicer.model, slopes.value, first, end))
    :hollow(first, layers, window) => :hollowed(first, @hollowed(layers, window))
    :drain(first, layers, round) => drained(first, layers, round)
    :sift(first, layers, sieve) => sifted(first, layers, sieve)
    :write(first, layers, beneath, offset) => {
      (totals, pictures) = inspect(first, layers, beneath)
      steps = pockets.steps_of(layers, beneath)

      :written(first, totals, steps, pictures, write_layers(layers, offset, write))
    }
  }
}

fn Worker.hollowed(
  self,
  take layers: List<Stencil>,
  take window: List<Frozen<Region>>,
) -> List<Stencil> {
  claim @slicer.shape is not none, result.size == (old layers).size
  claim every cut: List<Stencil>, first: Int {
    if @slicer.shape is some(shape)
        and is_window_of(old layers, old window, cut, first, shape.ball.layers()) {
      every i, layer in result { is_hollowed_safely(layer, cut, first + i, shape.ball) }
    }
  }

  shape = @slicer.shape else panic("a solid model isn't hollowed")
  found = hollows.find(window, shape, @slicer.model.machine.screen.width)
  for i, hollow in found {
    layers[i].hollow_out(hollow)
    prove every cut: List<Stencil>, first: Int {
      if is_window_of(old layers, window, cut, first, shape.ball.layers()) {
        is_hollowed_safely(layers[i], cut, first + i, shape.ball)
      }
    } by {
      removes_safely(layers[i], cut, first, i, window, hollow, shape.ball)
    }
  }

  layers
}

spec fn is_window_of(
  layers: [Stencil],
  window: [Frozen<Region>],
  cut: [Stencil],
  first: Int,
  depth: Int,
) -> Bool {
  are_from(layers, cut, first)
    and window.size == layers.size + 2 * depth
    and agenda.are_solids_from(window, cut, first - depth)
}

proof fn removes_safely(
  layer: Stencil,
  cut: [Stencil],
  first: Int,
  i: Int,
  window: [Frozen<Region>],
  hollow: Region,
  ball: Ball,
) {
  require 0 <= first + i < cut.size, agenda.are_solids_from(window, cut, first - ball.layers())
  require every x: Int, y: Int {
    if hollow.has(x, y) { is_deep_inside(window, ball, x, y, i + ball.layers()) }
  }

  require every at: Int {
    layer.gray(at)
      == if region.spans_have(hollow.borders, at) { 0 } else { cut[first + i].gray(at) }
  }

  claim is_hollowed_safely(layer, cut, first + i, ball)

  prove every x in 0..row_step {
    every y in 0..row_step {
      every dx: Int, dy: Int, dz: Int {
        if hollow.has(x, y) and dx.abs() <= ball.reach_at(dy, dz) {
          is_white(cut, x + dx, y + dy, first + i + dz)
        }
      }
    }
  } by {
    z = i + ball.layers() + dz
    prove 0 <= z < window.size and window[z].has(x + dx, y + dy)
  }
}

// Whether a job gave back its own layers, safely drained, and a cutter with the same holes.
pub spec fn is_drained_from(
  outcome: Outcome,
  first: Int,
  given: [Stencil],
  cutter: Cutter,
) -> Bool {
  outcome is :drained(start, layers, :cut(after))
    and start == first
    and after.has_holes_of(cutter)
    and layers.size == given.size
    and every i, layer in layers { is_drained_safely(layer, given[i], first + i, cutter) }
}

fn drained(first: Int, take layers: List<Stencil>, take round: Round) -> Outcome {
  claim result is :drained(_, _, _)
  claim if old round is :cut(cutter) { is_drained_from(result, first, old layers, cutter) }

  for i in 0..layers.size { round.add(first + i, edit layers[i]) }

  :drained(first, layers, round)
}

// What's lit just under layer i, given what's lit under them all.
pub spec fn lit_under(layers: [Stencil], i: Int, beneath: Region?) -> Region? {
  if 0 < i <= layers.size { layers[i - 1].lit } else { beneath }
}

// Whether a job gave back its own layers, less only specks, and a sieve that's ready for the next.
pub spec fn is_sifted_from(outcome: Outcome, first: Int, given: [Stencil], sieve: Sieve) -> Bool {
  outcome is :sifted(start, layers, after)
    and start == first
    and layers.size == given.size
    and after.most == sieve.most
    and after.beneath == lit_under(layers, layers.size, sieve.beneath)
    and every i, layer in layers {
      is_sifted_safely(layer, given[i], lit_under(layers, i, sieve.beneath), sieve.most)
    }
}

fn sifted(first: Int, take layers: List<Stencil>, take sieve: Sieve) -> Outcome {
  claim is_sifted_from(result, first, old layers, old sieve)

  for i in 0..layers.size {
    invariant sieve.beneath == lit_under(layers, i, (old sieve).beneath)

    sieve.sift(edit layers[i])
  }

  :sifted(first, layers, sieve)
}

// The volume and the islands both come from the very mask that's written, after any hollowing,
// draining and sifting. A hollow's roof can have islands too, and so can what rested on a speck.
fn inspect(first: Int, layers: [Stencil], beneath: Region?) -> (Totals, List<Picture>) {
  claim result.0.exposure == layers.sum(layer => exposure_from(layer.runs(), 0))
  claim result.0.layer_count == layers.size

  // Each layer is reported in turn, and all but the print's first with their islands.
  claim before Totals.add(totals, number, _, found) {
    i = totals.layer_count
    0 <= i < layers.size
      and number == first + i + 1
      and if number == 1 {
        found.is_empty()
      } else if i > 0 {
        are_islands_of(found, layers[i].lit, layers[i - 1].lit)
      } else {
        beneath is some(below) and are_islands_of(found, layers[0].lit, below)
      }
  }

  var totals = Totals(), pictures = List<Picture>()
  for i, layer in layers {
    // The plate holds the first layer.
    number = first + i + 1
    if number == 1 {
      totals.add(number, layer.exposure(), [])
      continue
    }

    below = if i > 0 { layers[i - 1].lit } else { beneath else panic("there's a layer beneath") }
    found = islands.find(layer.lit, below)
    totals.add(number, layer.exposure(), found)
    if not found.is_empty() {
      pictures.push(Picture { layer: number, png: picture.of_islands(layer.lit, below, found) })
    }
  }

  (totals, pictures)
}

// Layers smaller than this are joined, since that costs less than a write for each.
const small_write = 1 << 15

spec fn size_of(layers: [Stencil]) -> Int { layers.sum(layer => layer.bytes.size) }

// Whether the bytes are these layers' runs, each after a frame.
spec fn has_runs_of(bytes: [u8], layers: [Stencil]) -> Bool {
  last = layers.last() else return bytes.size == 0
  start = bytes.size - last.bytes.size
  start >= 0
    and bytes[start + frame_size..] == last.runs()
    and has_runs_of(bytes[..start], layers[..layers.size - 1])
}

// Returns the number of bytes.
fn write_layers<E>(take layers: List<Stencil>, offset: Int, write: fn(Int, [u8]) fails E) -> Int
    fails E {
  // What's written are the very runs whose exposure was counted, each layer in its place.
  claim before write_part(at, bytes, _) {
    any end in 0..layers.size + 1 {
      any first in 0..end {
        at == offset + size_of(layers[..first]) and has_runs_of(bytes, layers[first..end])
      }
    }
  }

  claim if succeeds { result == size_of(old layers) }

  var pending = List<u8>(), size = 0
  spec all = layers
  spec var first = 0
  last = layers.size - 1
  for i, layer in take layers {
    invariant size == size_of(all[..first]), size + pending.size == size_of(all[..i])
    invariant has_runs_of(pending, all[first..i])

    bytes = layer.framed()
    if pending.is_empty() { pending = bytes } else { pending.append(bytes) }
    prove has_runs_of(pending, all[first..i + 1])
    if pending.size >= small_write or i == last {
      size += write_part(offset + size, pending, write)
      pending.clear()
      spec first = i + 1
    }
  }

  size
}

// Returns the number of bytes. A claim can name this function's calls, and can't name a closure's.
fn write_part<E>(at: Int, bytes: [u8], write: fn(Int, [u8]) fails E) -> Size fails E {
  write(at, bytes)
  bytes.size
}

// Does the jobs that take a model's layers to their finished form.
import ./agenda { Job, Outcome, Picture }
import ./ball { Ball }
import ./band { Walker }
import ./cavity
import ./discs { Discs }
import ./islands
import ./mask_file
import ./mesh { Mesh }
import ./picture
import ./plate { Plate }
import ./printer { Length, Printer }
import ./region { Region }
import ./report { Report }
import ./runs { exposure_from }
import ./stencil { Stencil }
import ./sweep { Sweep }

// What every core shares. With no discs, the model stays solid.
pub data Slicer { model: Plate, shape: Discs? }

pub fn Slicer.new(take meshes: List<Mesh>, machine: Printer, wall: Length?) -> Slicer {
  model = Plate(meshes, machine)
  ball = if wall is some(thickness) { Ball.of(thickness, machine, model.layer_count) } else { none }
  Slicer { model, shape: ball.map(each => Discs(each)) }
}

// One core's memory, which it keeps from job to job.
pub type Worker { slicer: read Slicer, walker: Walker = Walker(), sweep: Sweep }

pub fn Worker.new(slicer: Slicer) -> Worker {
  Worker { slicer, sweep: Sweep(slicer.model, slicer.shape?.reach()) }
}

// `write` is given bytes of the mask file, and their offset there.
pub fn Worker.run<E>(edit self, take job: Job, write: fn(Int, [u8]) fails E) -> Outcome fails E {
  match take job {
    :list(first, end) => :listed(first, @walker.band(@slicer.model, first, end))
    :cut(first, end, slopes) => :cut(first, @sweep.layers(@slicer.model, slopes.value, first, end))
    :hollow(first, layers, window) => :hollowed(first, @hollowed(layers, window))
    :write(first, layers, beneath, offset) => {
      (totals, pictures) = inspect(first, layers, beneath)
      :written(first, totals, pictures, write_layers(layers, offset, write))
    }
  }
}

fn Worker.hollowed(
  self,
  take layers: List<Stencil>,
  take window: List<Frozen<Region>>,
) -> List<Stencil> {
  shape = @slicer.shape else panic("a solid model isn't hollowed")
  for i, holes in take cavity.find(window, shape, @slicer.model.machine.screen.width) {
    layers[i].remove(holes)
  }

  layers
}

// The volume and the islands both come from the very mask that's written, after any hollowing. A
// cavity's roof can have islands too.
fn inspect(first: Int, layers: [Stencil], beneath: Region?) -> (Report, List<Picture>) {
  claim result.0.exposure == layers.sum(layer => exposure_from(layer.runs(), 0))
  claim result.0.layer_count == layers.size

  var totals = Report(), pictures = List<Picture>()
  for i, layer in layers {
    // The plate holds the first layer.
    number = first + i + 1
    if number == 1 {
      totals.add(number, layer.exposure(), [])
      continue
    }

    below = if i > 0 { layers[i - 1].lit } else { beneath else panic("there's a layer beneath") }
    found = islands.find(layer.lit, below)
    totals.add(number, layer.exposure(), found)
    if not found.is_empty() {
      pictures.push(Picture { layer: number, png: picture.of_islands(layer.lit, below, found) })
    }
  }

  (totals, pictures)
}

// Layers smaller than this are joined, since that costs less than a write for each.
const small_write = 1 << 15

// Returns the number of bytes.
fn write_layers<E>(take layers: List<Stencil>, offset: Int, write: fn(Int, [u8]) fails E) -> Int
    fails E {
  var pending = List<u8>(), size = 0
  last = layers.size - 1
  for i, layer in take layers {
    bytes = mask_file.framed(layer.bytes)
    if pending.is_empty() { pending = bytes } else { pending.append(bytes) }
    if pending.size >= small_write or i == last {
      write(offset + size, pending)
      size += pending.size
      pending.clear()
    }
  }

  size
}

// Takes the sweep's layers through each step to their finished form, a batch at a time.
import parallel
import ./ball { Ball }
import ./band { Walker }
import ./hollow { Hollower }
import ./islands { Island }
import ./mask_file
import ./mesh { Mesh }
import ./picture
import ./plate { Plate }
import ./printer { Length, Printer }
import ./region { Region }
import ./stencil { Stencil }
import ./sweep { Sweep }

pub data Layer {
  number: Int,
  encoded: List<u8>,
  exposure: Int,
  islands: List<Island> = [],
  picture: List<u8>? = none,  // A PNG of the islands, if there are any.
}

pub type Slicer {
  pub readonly machine: Printer,
  model: Plate,
  next_layer: Int = 0,
  hollower: Hollower?,
  finished: Int = 0,
  last_finished: Region? = none,
}

// With no wall thickness, the model stays solid.
pub fn Slicer.new(take meshes: List<Mesh>, machine: Printer, wall: Length?) -> Slicer {
  model = Plate(meshes, machine)
  ball = if wall is some(thickness) { Ball.of(thickness, machine, model.layer_count) } else { none }
  Slicer {
    machine,
    hollower: ball.map(each => Hollower(each, machine.screen.width, model.layer_count)),
    model,
  }
}

pub fn Slicer.layer_count(self) -> u32 { @model.layer_count }

pub fn Slicer.is_done(self) -> Bool { @next_layer == @model.layer_count }

// Cuts up to `count` more layers, and returns those that are now finished. They're numbered from 1.
pub fn Slicer.advance(edit self, count: Size) -> List<Layer> {
  start = @next_layer
  @next_layer = min(start + count, @model.layer_count)
  var masks = parallel
    .filled_by((@next_layer - start).ceil_div(32), i => {
      (first, end) = (start + 32 * i, min(start + 32 * (i + 1), @next_layer))
      var walker = Walker(), sweep = Sweep(@model, @hollower is not none), cut = List<Stencil>()
      slopes = walker.band(@model, first, end)
      for at in first..end by 8 {
        cut.append(sweep.layers(@model, slopes, at, min(at + 8, end)))
      }

      cut
    })
    .flatten()

  if edit @hollower is some(hollower) { masks = hollower.add(masks) }

  layers = parallel.filled_by(masks.size, i => {
    number = @finished + i + 1
    if i > 0 {
      finish(number, masks[i], masks[i - 1].lit)
    } else if @last_finished is some(beneath) {
      finish(number, masks[i], beneath)
    } else {
      without_islands(number, masks[i])  // The plate holds the first layer.
    }
  })

  @finished += layers.size
  if masks.pop() is some(last) { @last_finished = last.lit }
  layers
}

// The volume and the islands both come from the very mask that's written, after any hollowing. A
// cavity's roof can have islands too.
fn finish(number: Int, layer: Stencil, beneath: Region) -> Layer {
  var finished = without_islands(number, layer)
  finished.islands = islands.find(layer.lit, beneath)
  if not finished.islands.is_empty() {
    finished.picture = picture.of_islands(layer.lit, beneath, finished.islands)
  }

  finished
}

fn without_islands(number: Int, layer: Stencil) -> Layer {
  Layer { number, encoded: mask_file.framed(layer.bytes), exposure: layer.exposure }
}

// Takes the sweep's layers through each step to their finished form, a batch at a time.
import parallel
import ./ball { Ball }
import ./hollow { Hollower }
import ./islands { Island }
import ./mask { Mask }
import ./mask_file
import ./mesh { Mesh }
import ./printer { Length, Printer }
import ./sweep { Sweep }

pub data Layer { number: Int, encoded: List<u8>, exposure: Int, islands: List<Island> }

pub type Slicer {
  pub readonly machine: Printer,
  sweep: Sweep,
  hollower: Hollower?,
  finished: Int = 0,
  last_finished: Mask? = none,
}

// With no wall thickness, the model stays solid.
pub fn Slicer.new(meshes: [Mesh], machine: Printer, wall: Length?) -> Slicer {
  sweep = Sweep(meshes, machine)
  ball = if wall is some(thickness) { Ball.of(thickness, machine, sweep.layer_count) } else { none }
  Slicer { machine, hollower: ball.map(each => Hollower(each, sweep.layer_count)), sweep }
}

pub fn Slicer.layer_count(self) -> u32 { @sweep.layer_count }

pub fn Slicer.is_done(self) -> Bool { @sweep.is_done() }

// Cuts up to `count` more layers, and returns those that are now finished. They're numbered from 1.
pub fn Slicer.advance(edit self, count: Size) -> List<Layer> {
  var masks = @sweep.advance(count)
  if edit @hollower is some(hollower) { masks = hollower.add(masks) }

  // Islands are looked for after hollowing, since a cavity's roof can have them too.
  layers = parallel.filled_by(masks.size, i => {
    found = if i > 0 {
      islands.find(masks[i], masks[i - 1])
    } else if @last_finished is some(beneath) {
      islands.find(masks[i], beneath)
    } else {
      []  // The plate holds the first layer.
    }

    Layer {
      number: @finished + i + 1,
      encoded: mask_file.encode_layer(masks[i], @machine.screen),
      exposure: mask.exposure(masks[i]),
      islands: found,
    }
  })

  @finished += layers.size
  if masks.pop() is some(last) { @last_finished = last }
  layers
}

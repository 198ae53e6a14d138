// Takes the sweep's layers through each step to their finished form, a batch at a time.
import parallel
import ./mask
import ./mask_file
import ./mesh { Mesh }
import ./printer { Printer }
import ./sweep { Sweep }

pub data Layer { number: Int, encoded: List<u8>, exposure: Int }

pub type Slicer { pub readonly machine: Printer, sweep: Sweep }

pub fn Slicer.new(meshes: [Mesh], machine: Printer) -> Slicer {
  Slicer { machine, sweep: Sweep(meshes, machine) }
}

pub fn Slicer.layer_count(self) -> u32 { @sweep.layer_count }

pub fn Slicer.is_done(self) -> Bool { @sweep.is_done() }

// Finishes the next layers side by side. They're numbered from 1.
pub fn Slicer.advance(edit self, count: Size) -> List<Layer> {
  first = @sweep.next_layer
  masks = @sweep.advance(count)
  parallel.filled_by(masks.size, i => Layer {
    number: first + i + 1,
    encoded: mask_file.encode_layer(masks[i], @machine.screen),
    exposure: mask.exposure(masks[i]),
  })
}

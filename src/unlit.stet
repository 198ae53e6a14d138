// Finds a file that would add nothing to a print, even if it were alone on the plate.
//
// Its triangles can't tell that, since they may enclose nothing, or only what the cuts miss or what
// rounds to black. So it's cut as it will be for the print, until a pixel is lit.
import ./band { Walker }
import ./plate { Plate }
import ./sweep { Sweep }

// Returns the index of the first such file.
pub fn first_in(model: Plate) -> Int? {
  var sweep = Sweep(model, none)
  for file in 0..model.meshes.size {
    if not lights_a_pixel(model, file, edit sweep) { return file }
  }

  none
}

// What to tell the user about that file.
pub fn reason(model: Plate) -> Str {
  if model.layer_count == 0 {
    "the model is empty, or thinner than half a layer"
  } else {
    "it would light no pixel, so it may be empty, double-sided, or too small or thin"
  }
}

const max_band = 16

fn lights_a_pixel(model: Plate, file: Int, edit sweep: Sweep) -> Bool {
  box = model.meshes[file].box()
  if box.is_empty() { return false }

  // Nearly every file lights its lowest layer, so the bands start small.
  top = model.first_cut_from(box.high.z)
  var walker = Walker(), first = model.first_cut_from(box.low.z), size = 1
  while first < top {
    end = min(first + size, top)
    slopes = walker.band_of_file(model, file, first, end)
    if sweep.layers(model, slopes, first, end).any(layer => layer.lit.size() > 0) { return true }
    (first, size) = (end, min(2 * size, max_band))
  }

  false
}

// Finds a file that would add nothing to a print, even if it were alone on the plate.
//
// Its triangles can't tell that, since they may enclose nothing, or only what the cuts miss or what
// rounds to black. So it's cut as it will be for the print, until a pixel is lit.
import ./band { Slope, Walker }
import ./mesh { Mesh }
import ./plate { Plate }
import ./sweep { Sweep }

// Returns the index of the first such file.
pub fn first_in(model: Plate) -> Int? {
  var sweep = Sweep(model, none), first_shell = u32(0)
  for file, joined in model.meshes {
    if not lights_a_pixel(model, joined, first_shell, edit sweep) { return file }
    first_shell += u32(joined.faces_in.size)
  }

  none
}

// What to tell the user about that file.
pub fn reason(model: Plate) -> Str {
  if model.layer_count == 0 {
    "the model is empty, or thinner than half a layer"
  } else {
    "it would light no pixel, so it may be empty, double-sided, or too small or thin"
  }
}

const max_band = 16

fn lights_a_pixel(model: Plate, joined: Mesh, first_shell: u32, edit sweep: Sweep) -> Bool {
  box = joined.box()
  if box.is_empty() { return false }

  // Nearly every file lights its lowest layer, so the bands start small.
  top = model.first_cut_from(box.high.z)
  var walker = Walker(), first = model.first_cut_from(box.low.z), size = 1
  while first < top {
    end = min(first + size, top)
    var slopes = List<Slope>()
    walker.add_faces(joined, model.placement.cuts(first, end), first_shell, edit slopes)
    if sweep.layers(model, slopes, first, end).any(layer => layer.lit.size() > 0) { return true }
    (first, size) = (end, min(2 * size, max_band))
  }

  false
}

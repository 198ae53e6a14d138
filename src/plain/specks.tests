// Leaves the specks out of a whole print, a pixel at a time.
import ../grids { Grid }
import ../printer { Length }
import ./air

// Returns the layers, and the report's lines.
pub fn left_out(given: [Grid], most: Int, layer: Length) -> (List<Grid>, Text) {
  var layers = copy given, count = 0
  for z in 1..layers.size {
    for patch in grids.floating_patches(layers[z], layers[z - 1]) {
      if patch.size <= most {
        count += 1
        for (x, y) in patch { layers[z][y][x] = 0 }
      }
    }
  }

  var text = "specks: {count}\n"
  for air.Pocket { first, top, pixels } in air.changes(given, layers) {
    if (top + 1 - first.z) * layer.units <= 1_000_000 { continue }
    size = pixels.with_noun("pixel").replace(",", "")
    text.add("layers {first.z + 1}-{top + 1}: {size} at ({first.x}, {first.y})\n")
  }

  (layers, text)
}

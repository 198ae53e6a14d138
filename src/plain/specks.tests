// Leaves the specks out of a whole print, a pixel at a time.
import ../grids { Grid }

// Returns the layers, and the report's line.
pub fn left_out(take layers: List<Grid>, most: Int) -> (List<Grid>, Text) {
  var count = 0
  for z in 1..layers.size {
    for patch in grids.floating_patches(layers[z], layers[z - 1]) {
      if patch.size <= most {
        count += 1
        for (x, y) in patch { layers[z][y][x] = 0 }
      }
    }
  }

  (layers, "specks: {count}\n")
}

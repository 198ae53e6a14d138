// Masks as plain grids of pixels, for the tests' slow models.
import ./mask { Mask }
import ./rows { Rows }

pub type Grid = List<List<u8>>

// This also checks that the runs are in the form that a Mask promises.
pub fn pixels(layer: Mask, width: Int) -> Grid {
  List.filled_by(layer.height(), y => {
    var row = List.filled(width, u8(0)), end = 0, gray = u8(0)
    for run in layer.row(y) {
      expect run.gray != 0 and end <= run.start < run.end
      expect run.start > end or run.gray != gray
      row[run.start..run.end].fill(run.gray)
      (end, gray) = (run.end, run.gray)
    }

    row
  })
}

pub fn mask_of(grid: Grid) -> Mask {
  var layer: Mask = Rows.new()
  for row in grid {
    for x, gray in row { mask.add_run(edit layer, x, x + 1, gray) }
    layer.end_row()
  }

  layer
}

pub fn total(grid: Grid) -> Int { grid.sum(row => row.sum(gray => Int(gray))) }

import ./grids
import ./islands

test "an island in the screen's corner gets a whole frame, which hides no other island" {
  layer = grids.mask_of([[1, 0, 0, 0, 255, 0, 0, 0, 0, 255, 0, 0]])
  beneath = grids.mask_of([[0, 0, 0, 255, 255, 0, 0, 0, 0, 0, 0, 255]])
  canvas = draw_islands(layer, beneath, islands.find(layer, beneath))
  expect canvas.bounds == Bounds { left: -16, top: -16, right: 28, bottom: 17 }

  rows =
    canvas.pixels.chunks(44).map(row => row.map(ink => [".", "b", "h", "+", "#"][ink]).join(""))
  expect rows[5] == "............................................"
  expect rows[6] == "......++++++++++++++++++++++++++++++........"
  expect rows[16] == "......++.......+#..bh....#+b......++........"
  expect rows[26] == rows[6] and rows[27] == rows[5]
}

import random
import ./grids
import ./islands
import ./plain/islands as plain_islands
import ./plain/picture as plain

test "an island in the screen's corner gets a whole frame, which hides no other island" {
  layer = grids.lit_part([[1, 0, 0, 0, 255, 0, 0, 0, 0, 255, 0, 0]])
  beneath = grids.lit_part([[0, 0, 0, 255, 255, 0, 0, 0, 0, 0, 0, 255]])
  bounds = frame(layer, beneath)
  expect bounds == Bounds { left: -16, top: -16, right: 28, bottom: 17 }

  var rows = List<Text>()
  draw_islands(layer, beneath, islands.find(layer, beneath), bounds, strokes => {
    var row = ""
    for stroke in strokes {
      row.add([".", "b", "h", "+", "#"][stroke.color].repeat(stroke.end - row.size))
    }

    rows.push(row)
  })

  expect rows[5] == "............................................"
  expect rows[6] == "......++++++++++++++++++++++++++++++........"
  expect rows[16] == "......++.......+#..bh....#+b......++........"
  expect rows[26] == rows[6] and rows[27] == rows[5]
}

test "a run ends at the first different byte" {
  for length in 1..20 {
    run = List.filled(length, u8(7))
    expect run_length(run) == length and run_length(run + [8] + run) == length
  }
}

// Runs of any length up to several of deflate's longest matches.
fn stripes(edit rng: random.Rng, width: Int, density: F64) -> grids.Grid {
  List.filled_by(30, _ => {
    var row = List<u8>()
    while row.size < width {
      gray = if rng.chance(density) { u8(rng.between(1, 255)) } else { 0 }
      row.grow_by(rng.between(1, if rng.chance(0.5) { 4 } else { width }), gray)
    }

    copy row[..width]
  })
}

test "pictures are the same as those that are drawn pixel by pixel" (seed: u32) {
  var rng = random.new(seed)
  (width, density) = (rng.between(1, 1500), rng.float())
  (layer, beneath) =
    (stripes(edit rng, width, density / 2.0), stripes(edit rng, width, density / 4.0))
  (upper, lower) = (grids.mask_of(layer), grids.mask_of(beneath))
  expect of_mask(upper, width) == plain.of_mask(upper, width)

  (lit, lit_beneath) = (grids.lit_part(layer), grids.lit_part(beneath))
  found = islands.find(lit, lit_beneath)
  if not found.is_empty() {
    expect of_islands(lit, lit_beneath, found)
      == plain.of_islands(upper, lower, plain_islands.find(upper, lower))
  }
}

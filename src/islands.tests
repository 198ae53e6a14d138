import random
import ./grids { Grid }

fn drawn(rows: [Str]) -> Region {
  grids.lit_part(rows.map(row => row.bytes.map(c => if c == '#' {
    u8(255)
  } else if c == '-' {
    1
  } else {
    0
  })))
}

test "a patch is held by one faint pixel, however far along it that is" {
  hook = drawn(["#.#.#", "#.#.#", "#-###"])
  expect find(hook, drawn(["....-", ".....", "....."])).is_empty()

  islands = find(hook, drawn([".#.#.", ".#.#.", "....."]))
  expect islands.map(island => (island.bounds, island.pixels))
    == [(Bounds { left: 0, top: 0, right: 5, bottom: 3 }, 11)]
}

test "a touch at a corner holds nothing" {
  islands = find(drawn(["#..", ".#.", "..#"]), drawn(["#..", "...", "..."]))
  expect islands.map(island => island.bounds.left) == [1, 2]
}

fn noise(edit rng: random.Rng, density: F64) -> Grid {
  List.filled_by(9, _ => List.filled_by(12, _ => if rng.chance(density) {
    u8(1 + 254 * rng.below(2))
  } else {
    0
  }))
}

test "it finds the same islands as a flood fill" (seed: u32) {
  var rng = random.new(seed)
  (density, support) = (rng.float(), rng.float() / 4.0)
  (layer, beneath) = (noise(edit rng, density), noise(edit rng, support))
  islands = find(grids.lit_part(layer), grids.lit_part(beneath))
  expected = grids.floating_patches(layer, beneath)
  expect islands.size == expected.size
  for i, patch in expected {
    var pixels = List<(Int, Int)>()
    for span in islands[i].spans {
      for at in span.start..span.end { pixels.push((at % row_step, at / row_step)) }
    }

    expect pixels.sorted() == patch.sorted() and islands[i].pixels == patch.size

    (xs, ys) = (patch.map(pixel => pixel.0), patch.map(pixel => pixel.1))
    Bounds { left, top, right, bottom } = islands[i].bounds
    expect xs.min() == left and xs.max() == right - 1 and ys.min() == top and ys.max() == bottom - 1
  }
}

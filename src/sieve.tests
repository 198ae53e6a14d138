import random
import ./grids { Grid }
import ./plain/specks
import ./printer { Length, Millimeters }

fn sifted(layers: [Grid], most: SpeckSize, height: Length = 0.05) -> (List<Grid>, Text) {
  var sieve = Sieve(most, height)
  finished = layers.map(grid => {
    var layer = grids.stencil_of(grid)
    sieve.sift(edit layer)
    grids.drawn(layer, grids.screen_of(grid))
  })

  (finished, sieve.specks().text())
}

// A print that's one row deep, as seen from the front.
fn from_the_front(rows: [Str]) -> List<Grid> {
  rows.reversed().map(row => [row.bytes.map(c => u8(255 * Int(c == '#') + Int(c == '-')))])
}

test "a faint pixel counts as one, and holds what's on it" {
  expect sifted(from_the_front(["#.--.---", "-......."]), 2)
    == (from_the_front(["#....---", "-......."]), "specks: 1\n")
}

test "a tip is left out until it's too large to be a speck" {
  expect sifted(from_the_front(["..#..", "#####", ".###.", "..#..", "....."]), 3)
    == (from_the_front(["..#..", "#####", ".....", ".....", "....."]), "specks: 2\n")
}

fn any_layers(edit rng: random.Rng) -> List<Grid> {
  (width, height) = (rng.between(1, 12), rng.between(1, 9))
  List.filled_by(rng.between(1, 8), _ => {
    share = rng.float() * 0.7
    List.filled_by(height, _ => List.filled_by(width, _ => {
      if rng.chance(share) { u8(min(rng.between(1, 500), 255)) } else { 0 }
    }))
  })
}

test "it leaves out the same specks as a flood fill, and lists each tall group of lost pixels" (
  seed: u32,
) {
  var rng = random.new(seed)
  (layers, most) = (any_layers(edit rng), rng.between(1, 12))

  // Some number of these layers make exactly a millimeter, or a hair more or less.
  height = Millimeters.units(1_000_000 / rng.between(1, 5) + rng.between(-1, 1))
  expect sifted(layers, most, height) == specks.left_out(layers, most, height)
}

// This goes by the finished pixels alone, and not by the order that specks are found in.
test "no speck stays, and all that's lost is small, whole and over nothing" (seed: u32) {
  var rng = random.new(seed)
  (layers, most) = (any_layers(edit rng), rng.between(1, 12))
  finished = sifted(layers, most).0
  expect finished[0] == layers[0]
  for z in 1..layers.size {
    expect grids.floating_patches(finished[z], finished[z - 1]).all(patch => patch.size > most)

    var restored = copy finished[z]
    for patch in grids.floating_patches(layers[z], finished[z - 1]) {
      if patch.size > most or patch.any(((x, y)) => finished[z][y][x] != 0) { continue }
      for (x, y) in patch { restored[y][x] = layers[z][y][x] }
    }

    expect restored == layers[z]
  }
}

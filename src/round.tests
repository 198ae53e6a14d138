import random
import ./grids { Grid }
import ./plain/air
import ./plain/drains
import ./warrens { Warren }

// Returns the finished layers, and the lists of drains and filled hollows.
fn drained(warren: Warren) -> (List<Grid>, Text) {
  var round = Round.first(warren.machine, warren.wall, warren.diameter)
  loop {
    var layers = warren.cut.map(grid => grids.stencil_of(grid))
    for z, edit layer in layers {
      if round.needs_hollows() {
        layer.hollow_out(layer.lit.difference(grids.lit_part(warren.hollowed[z])))
      }

      round.add(z, edit layer)
    }

    if round is :cut(cutter) {
      return (
        layers.map(layer => grids.drawn(layer, warren.machine.screen)),
        cutter.drainage.text(),
      )
    }

    round = round.next()
  }
}

test "three rounds give the print that draining it whole does" (seed: u32) {
  set_time_limit(120s)
  var rng = random.new(seed)
  warren = warrens.any_warren(edit rng)
  expected = drains.of(warren.cut, warren.hollowed, warren.machine, warren.wall, warren.diameter)
  expect drained(warren) == (expected.layers, expected.text)
}

// This goes by the finished pixels and the report alone, and not by the rule for choosing holes.
test "draining traps no resin, fills no pocket of the model's, and cuts only what it reports" (
  seed: u32,
) {
  set_time_limit(120s)
  var rng = random.new(seed)
  warren = warrens.any_warren(edit rng)
  (layers, text) = drained(warren)
  var in_holes = Set<(Int, Int, Int)>()
  for line in text.cut_text("filled").0.lines()[1..] {
    [bottom, top, _, _, x, y] = line.split_in(ascii_set_where(c => not c.is_digit()))
        .filter_map(word => word.to_int())
      else panic("it isn't a drain's line")
    for z in bottom - 1..top {
      for (dx, dy) in drains.circle_of(warren.diameter, warren.machine) {
        in_holes.add((x + dx, y + dy, z))
      }
    }
  }

  for z, marks in air.of(layers).marks {
    for y, row in marks {
      for x, mark in row {
        if in_holes.has((x, y, z)) {
          expect mark == air.open
        } else if layers[z][y][x] != warren.cut[z][y][x] {
          expect mark == air.open and warren.hollowed[z][y][x] != warren.cut[z][y][x]
        }
      }
    }
  }
}

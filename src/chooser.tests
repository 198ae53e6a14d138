import random
import ./grids
import ./plain/air
import ./plain/drains
import ./warrens

test "the depths, worked by hand" {
  expect Depths.of(1.8, 2, 0.5) == Depths { most: 11, to_plate: 4 }
  expect Depths.of(2, 2, 0.5) == Depths { most: 12, to_plate: 4 }
  expect Depths.of(0.1, 0.1, 1) == Depths { most: 0, to_plate: 0 }
}

test "the holes are those that trying every one gives" (seed: u32) {
  set_time_limit(120s)
  var rng = random.new(seed)
  warrens.Warren { cut, hollowed, machine, wall, diameter } = warrens.any_warren(edit rng)

  // Any pixel of a pocket will do as a floor.
  var own_floors = List<Voxel>()
  for layer, marks in air.of(cut).marks {
    for y, row in marks {
      for x, mark in row {
        if mark >= 0 { own_floors.push(Voxel { layer, place: region.place(x, y) }) }
      }
    }
  }

  depths = Depths.of(wall, diameter, machine.layer)
  var chooser = Chooser(machine, Circle.of(diameter, machine), depths, own_floors)
  for z, grid in hollowed {
    lit = grids.lit_part(grid)
    chooser.add(lit, grids.lit_part(cut[z]).difference(lit))
  }

  expect chooser.plan.drainage.text() == drains.of(cut, hollowed, machine, wall, diameter).text
}

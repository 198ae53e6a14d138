import random
import ./grids
import ./groups { Group, Tracker }
import ./plain/air

test "any of a print's pockets are found again from their floors" (seed: u32) {
  var rng = random.new(seed)
  (width, height, share) = (rng.between(3, 12), rng.between(3, 12), rng.float() * 0.4)
  layers = List.filled_by(rng.between(3, 12), _ => List.filled_by(height, _ => {
    List.filled_by(width, _ => u8(Int(not rng.chance(share))))
  }))

  var tracker = Tracker<Floors>(Section.around(Region([]))), found = List<(Group, Floors)>()
  for grid in layers {
    found.append(tracker.add(Section.around(grids.lit_part(grid))))
  }

  found.sort_by(((pocket, _)) => pocket.first)
  is_chosen = found.map(_ => rng.chance(0.5))
  var floors = List<Voxel>()
  for i, (_, own) in found {
    if is_chosen[i] { floors.extend(own.all) }
  }

  var trail = Trail(floors)
  for z, marks in air.of(layers).marks {
    expect trail.next(() => Section.around(grids.lit_part(layers[z])))
      == grids.region_of(width, height, (x, y) => marks[y][x] >= 0 and is_chosen[marks[y][x]])
  }
}

import random
import ./grids { Grid }
import ./plain/air
import ./region { Region }

fn pockets_in(layers: [Grid]) -> List<air.Pocket> {
  var tracker = Tracker<NoNotes>(Section.around(Region([]))), found = List<Group>()
  for grid in layers {
    for (pocket, _) in tracker.add(Section.around(grids.lit_part(grid))) { found.push(pocket) }
    expect tracker.joiner.groups.size < tracker.section.pools.size
  }

  found.sorted_by(pocket => pocket.first).map(pocket => {
    Voxel { layer, place } = pocket.first
    first = air.Voxel { z: layer, y: region.row(place), x: region.column(place) }
    air.Pocket { first, top: pocket.top, pixels: pocket.pixels }
  })
}

// Layers of three rows, which are white but for the dots in the middle one.
fn side_view(rows: [Str]) -> List<Grid> {
  rows.reversed().map(row => {
    wall = List.filled(row.size, u8(255))
    [wall, row.bytes.map(mark => if mark == '.' { u8(0) } else { 255 }), wall]
  })
}

test "a cup is open air, whether it faces the plate or the top" {
  expect pockets_in(side_view(["#.###", "#.#.#", "###.#"])) == []
}

test "so is a siphon, whose way out is above its dead end" {
  expect pockets_in(side_view(["#####", "#.##.", "#.#..", "#...#", "#####"])) == []
  expect pockets_in(side_view(["#####", "#....", "#.###", "#.###", "#####"])) == []
}

test "legs that join are one pocket, which starts in the longer" {
  expect pockets_in(side_view(["#####", "#...#", "#.#.#", "###.#", "#####"]))
    == [air.Pocket { first: air.Voxel { z: 1, y: 1, x: 3 }, top: 3, pixels: 6 }]
}

test "pockets that touch at an edge are apart" {
  expect pockets_in(side_view(["####", "#.##", "##.#", "####"])).size == 2
}

// Around a third of the pixels being black, groups are large and tangled but often still sealed.
test "the pockets are just the groups that a flood from outside doesn't reach" (seed: u32) {
  var rng = random.new(seed)
  (width, height, share) = (rng.between(1, 14), rng.between(1, 14), rng.float() * 0.5)
  layers = List.filled_by(rng.between(1, 14), _ => List.filled_by(height, _ => {
    List.filled_by(width, _ => if rng.chance(share) { u8(0) } else { u8(rng.between(1, 255)) })
  }))

  expect pockets_in(layers) == air.of(layers).pockets
}

import random
import ./grids
import ./printer { Pixel, Printer, Screen }

test "each center's highest outlet in the window is found, whenever it's asked for" (seed: u32) {
  var rng = random.new(seed)
  machine = Printer {
    screen: Screen { width: 9, height: 5 },
    pixel: Pixel { x: 1, y: 1 },
    layer: 1,
  }

  circle = Circle.of(2, machine) else panic("it fits")
  var outlets = Outlets(circle), blocked: List<Region> = [Region([])]
  (depth, asks) = (rng.between(0, 8), rng.float())
  for end in 0..30 {
    first = max(end - depth, -1)
    outlets.drop_below(first)
    expect outlets.lower.size + outlets.middle.size + outlets.upper.size == end - first
    if rng.chance(asks) {
      var unreached = grids.lit_part(grids.speckled(edit rng, 9, 5))
      var left = outlets.open_among(unreached)
      for layer in reverse first..end {
        open = unreached.difference(blocked[layer + 1])
        expect left.size() == 0 and open.size() == 0 or outlets.open_in(layer, left) == open
        (unreached, left) = (unreached.difference(open), left.difference(open))
      }

      expect left.size() == 0
    }

    obstacles = grids.lit_part(grids.speckled(edit rng, 9, 5))
    outlets.push(obstacles)
    blocked.push(circle.centers_meeting(obstacles))
  }
}

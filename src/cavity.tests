import random
import ./grids { Grid }
import ./printer { Length, Millimeters, Pixel, Printer, Screen }

fn hollow_middle(layers: [Grid], wall: Int, steps: [Int; 3]) -> Grid {
  (width, height) = (layers[0][0].size, layers[0].size)
  [x, y, layer] = steps.map(step => Millimeters.units(step)) else panic("there are three")
  machine = Printer {
    screen: Screen { width: u16(width), height: u16(height) },
    pixel: Pixel { x, y },
    layer,
  }

  ball = Ball.of(Millimeters.units(wall), machine, u32(layers.size)) else panic("the ball fits")
  window = layers.map(grid => by_rows(grids.solid_part(grid), height))
  grids.drawn(grids.stencil_of(layers[layers.size / 2]).without(find(window, ball)), machine.screen)
}

fn block(width: Size, height: Size, layers: Size) -> List<Grid> {
  List.filled(layers, List.filled(height, List.filled(width, u8(255))))
}

fn drawing(grid: Grid) -> List<Text> {
  grid.map(row => row.map(gray => if gray == 0 { "." } else { "#" }).join(""))
}

test "a gray pixel in the next layer keeps a round patch solid" {
  var layers = block(21, 21, 3)
  layers[2][10][10] = 254

  // Four rows up there's a gap of 3, so the gap across has to be under 3.
  expect drawing(hollow_middle(layers, 4, [1, 1, 4]))[3..9] == [
    "#####################",
    "####.............####",
    "####.............####",
    "####...#######...####",
    "####..#########..####",
    "####..#########..####",
  ]
}

test "the borders of the widest screen are outside" {
  row = hollow_middle(block(65535, 3, 3), 2, [1, 2, 2])[1]
  expect row[..3] == [255, 255, 0] and row[65532..] == [0, 255, 255]
}

// A few specks and cracks in a solid block split its spans at every distance from the middle layer.
fn check_against_model(edit rng: random.Rng, wall: Int, steps: [Int; 3]) {
  [columns, rows, depth] =
    steps.map(step => 2 * wall.ceil_div(step) + 1) else panic("there are three")
  (width, height) = (columns + rng.below(24), rows + rng.below(10))
  var layers = block(width, height, depth)
  for _ in 0..rng.below(9) {
    x = rng.below(width)
    end = min(x + rng.between(1, 3), width)
    layers[rng.below(depth)][rng.below(height)][x..end].fill(if rng.chance(0.5) { 0 } else { 254 })
  }

  expect hollow_middle(layers, wall, steps) == grids.hollowed(layers, depth / 2, wall, steps)
}

test "it removes exactly what a search of every pixel would" (seed: u32) {
  var rng = random.new(seed)
  wall = rng.between(1, 14)
  check_against_model(edit rng, wall, [rng.between(3, 7), rng.between(3, 7), rng.between(3, 7)])
}

test "and so it does with more discs than one vector holds" (seed: u32) {
  var rng = random.new(seed)
  wall = rng.between(15, 35)
  check_against_model(edit rng, wall, [rng.between(8, 14), 1, rng.between(8, 14)])
}

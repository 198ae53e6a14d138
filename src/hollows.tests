import random
import ./grids { Grid }
import ./mask { Mask }
import ./rows { Rows }
import ./plain/hollows as plain
import ./printer { Length, Millimeters, Pixel, Printer, Screen }

fn hollow_middle(layers: [Grid], wall: Int, steps: [Int; 3]) -> Grid {
  (width, height) = (layers[0][0].size, layers[0].size)
  [x, y, layer] = steps.map(step => Millimeters.units(step)) else panic("there are three")
  machine = Printer {
    screen: Screen { width: u16(width), height: u16(height) },
    pixel: Pixel { x, y },
    layer,
  }

  ball = Ball.of(Millimeters.units(wall), machine, u32(layers.size)) else panic("the ball fits")
  window = layers.map(grid => Frozen.of(grids.solid_part(grid)))
  var middle = grids.stencil_of(layers[layers.size / 2])
  middle.hollow_out(find(window, Discs(ball), u16(width))[0])
  grids.drawn(middle, machine.screen)
}

fn block(width: Size, height: Size, layers: Size) -> List<Grid> {
  List.filled(layers, List.filled(height, List.filled(width, u8(255))))
}

fn drawing(grid: Grid) -> List<Text> {
  grid.map(row => row.map(gray => if gray == 0 { "." } else { "#" }).join(""))
}

test "a gray pixel in the next layer keeps a round patch solid" {
  var layers = block(21, 21, 3)
  layers[2][10][10] = 254

  // Four rows up there's a gap of 3, so the gap across has to be under 3.
  expect drawing(hollow_middle(layers, 4, [1, 1, 4]))[3..9] == [
    "#####################",
    "####.............####",
    "####.............####",
    "####...#######...####",
    "####..#########..####",
    "####..#########..####",
  ]
}

test "the borders of the widest screen are outside" {
  row = hollow_middle(block(65535, 3, 3), 2, [1, 2, 2])[1]
  expect row[..3] == [255, 255, 0] and row[65532..] == [0, 255, 255]
}

// A few flaws and cracks in a solid block split its spans at every distance from the middle layer.
fn check_against_model(edit rng: random.Rng, wall: Int, steps: [Int; 3]) {
  [columns, rows, depth] =
    steps.map(step => 2 * wall.ceil_div(step) + 1) else panic("there are three")
  (width, height) = (columns + rng.below(24), rows + rng.below(10))
  var layers = block(width, height, depth)
  for _ in 0..rng.below(9) {
    x = rng.below(width)
    end = min(x + rng.between(1, 3), width)
    layers[rng.below(depth)][rng.below(height)][x..end].fill(if rng.chance(0.5) { 0 } else { 254 })
  }

  expect hollow_middle(layers, wall, steps) == grids.hollowed(layers, depth / 2, wall, steps)
}

test "it removes exactly what a search of every pixel would" (seed: u32) {
  var rng = random.new(seed)
  wall = rng.between(1, 14)
  check_against_model(edit rng, wall, [rng.between(3, 7), rng.between(3, 7), rng.between(3, 7)])
}

test "and so it does with more discs than one vector holds" (seed: u32) {
  var rng = random.new(seed)
  wall = rng.between(15, 35)
  check_against_model(edit rng, wall, [rng.between(8, 14), 1, rng.between(8, 14)])
}

// Solid spans whose sides wander from row to row and layer to layer, with valleys that come and go.
fn terrain(edit rng: random.Rng, width: Int, height: Int, depth: Int) -> List<Mask> {
  waves = List.filled_by(rng.between(2, 5), _ => List.filled_by(4, _ => rng.float()))
  (steepness, specks) = (rng.float() * F64(width) / 3.0, rng.float().powi(3) / 50.0)
  List.filled_by(depth, z => {
    var layer: Mask = Rows.new()
    for y in 0..height {
      swells = waves.map(
        wave => (wave[0] * F64(y) / 9.0 + (wave[1] - 0.5) * F64(z) / 3.0 + wave[2] * 6.0).sin()
      )
      var row = List.filled(width, u8(255))
      row[..((swells[0] + 1.0) * steepness / 2.0).to_int_clamped(0, width)].fill(0)
      row[width - ((swells[1] + 1.0) * steepness / 2.0).to_int_clamped(0, width)..].fill(0)
      for i in 2..waves.size {
        (middle, half) = (waves[i][3] * F64(width) + swells[0] * 9.0, (swells[i] - 0.98) * 400.0)
        if half > 0.0 {
          row[
            (middle - half).to_int_clamped(0, width)..(middle + half).to_int_clamped(0, width)
          ].fill(0)
        }
      }

      if rng.chance(specks) { row[rng.below(width)] = 254 }
      var x = 0
      for run in row.chunks_by(gray => gray) {
        mask.add_run(edit layer, x, x + run.size, run[0])
        x += run.size
      }

      layer.end_row()
    }

    layer
  })
}

test "many layers at once give the plain version's hollows, for balls of any shape" (seed: u32) {
  set_time_limit(120s)
  var rng = random.new(seed)
  radii = [
    rng.between(1, 30),
    rng.between(1, if rng.chance(0.5) { 70 } else { 24 }),
    rng.between(1, if rng.chance(0.3) { 40 } else { 10 }),
  ]
  [x, y, layer] = radii.map(radius => Millimeters.units(1_000_000 / radius + rng.below(2)))
    else panic("there are three")
  screen = Screen {
    width: u16(2 * radii[0] + rng.between(3, 150)),
    height: u16(2 * radii[1] + rng.between(3, 70)),
  }

  ball =
    Ball.of(1, Printer { screen, pixel: Pixel { x, y }, layer }, 999) else panic("the ball fits")
  (count, around) = (rng.between(1, 36), 2 * ball.layers())
  layers = terrain(edit rng, screen.width, screen.height, count + around)
  found = find(
    layers.map(each => Frozen.of(grids.region_where(each, gray => gray == 255))),
    Discs(ball),
    screen.width,
  )
  window = layers.map(each => plain.solid_part(each))
  for z in 0..count {
    expected = plain.find(window[z..z + around + 1], ball)
    var borders = List<u32>()
    for row in 0..Int(screen.height) {
      for span in expected.row(row) {
        borders.extend([region.place(span.start, row), region.place(span.end, row)])
      }
    }

    expect found[z].borders == borders
  }
}

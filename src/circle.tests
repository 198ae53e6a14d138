import random
import ./grids
import ./printer { Millimeters }

fn machine(width: Int, height: Int, x: Length, y: Length) -> Printer {
  screen = Screen { width: u16(width), height: u16(height) }
  Printer { screen, pixel: Pixel { x, y }, layer: 1 }
}

test "a circle has the pixels whose middles are on its rim" {
  circle = Circle.of(10, machine(11, 11, 1, 1)) else panic("it fits")
  expect circle.reaches == [5, 4, 4, 4, 3, 0] and circle.pixels == 81
  expect Circle.of(9.999999, machine(11, 11, 1, 1))?.reaches == [4, 4, 4, 3, 2]
  expect Circle.of(2, machine(11, 11, 0.5, 0.25))?.reaches == [2, 1, 1, 1, 0]
  expect Circle.of(0.000001, machine(1, 1, 1000, 1000))?.reaches == [0]
}

test "there's no circle if it can't fit on the screen" {
  expect Circle.of(10, machine(10, 11, 1, 1)) is none
  expect Circle.of(10, machine(11, 10, 1, 1)) is none
  expect Circle.of(1000, machine(65535, 65535, 0.000001, 0.000001)) is none
}

test "the largest circle meets a pixel in the last corner of the largest screen" {
  circle = Circle.of(655.34, machine(65535, 65535, 0.01, 0.01)) else panic("it fits")
  corner = region.place(65534, 65534)
  centers = circle.centers_meeting(Region([corner, corner + 1]))
  expect centers.size() == 32768
  expect centers.span(32767) == Span { start: corner - 32767, end: corner + 1 }
}

test "centers are found just as by trying each pixel of each circle" (seed: u32) {
  set_time_limit(120s)
  var rng = random.new(seed)
  (width, height) = (rng.between(11, 20), rng.between(21, 40))
  diameter = rng.between(1, 20)  // It's in quarters of a millimeter.
  circle = Circle.of(Millimeters.units(diameter * 250_000), machine(width, height, 0.5, 0.25))
    else panic("it fits")
  var offsets = List<(Int, Int)>()
  for dy in -10..=10 {
    for dx in -5..=5 {
      if 16 * dx * dx + 4 * dy * dy <= diameter * diameter { offsets.push((dx, dy)) }
    }
  }

  var grid = List.filled(height, List.filled(width, u8(0)))
  for i in 0..rng.between(0, 12) {
    (left, top, gray) = (rng.between(1, width - 2), rng.between(1, height - 2), u8(Int(i % 3 < 2)))
    for y in top..rng.between(top + 1, height - 1) {
      grid[y][left..rng.between(max(left, width - 4 - i), width - 1)].fill(gray)
    }
  }

  room = grids.lit_part(grid)
  expect circle.pixels == offsets.size
  expect circle.centers_in(room) == grids.region_of(width, height, (x, y) => {
    offsets.all(((dx, dy)) => grid.get(y + dy)?.get(x + dx) == 1)
  })

  specks = grids.region_of(width, height, (x, y) => grid[y][x] == 1 and (x + y) % 7 < 2)
  expect circle.centers_meeting(specks) == grids.region_of(width, height, (x, y) => {
    offsets.any(((dx, dy)) => grid.get(y + dy)?.get(x + dx) == 1 and (x + dx + y + dy) % 7 < 2)
  })
}

import ./printer { Pixel, Screen }

fn machine(x: Length, y: Length, layer: Length) -> Printer {
  Printer { screen: Screen { width: 21, height: 21 }, pixel: Pixel { x, y }, layer }
}

test "a ball, worked by hand" {
  ball = Ball.of(3, machine(1, 1, 2), 99) else panic("it fits")

  // Two layers away there's a gap of 2, and three rows away another. That leaves a gap under 1
  // across.
  expect ball.reaches == [[3, 3, 3, 3], [3, 3, 3, 3], [3, 3, 2, 1]]
  expect ball.layers() == 2 and ball.rows() == 3
}

test "a wall that's a whole number of pixels thick takes no extra pixel" {
  expect Ball.of(0.5, machine(0.05, 0.1, 0.25), 99)?.reaches[0][0] == 10
  expect Ball.of(0.000001, machine(1000, 1000, 1000), 3)?.reaches == [[1, 1], [1, 1]]
}

test "there's no ball if it can't fit in the print" {
  expect Ball.of(10, machine(1, 1, 1), 21) is not none
  expect Ball.of(10, machine(1, 1, 1), 20) is none
  expect Ball.of(10, machine(0.999999, 1, 1), 21) is none
  expect Ball.of(10, machine(1, 0.999999, 1), 21) is none
  expect Ball.of(1000, machine(0.000001, 0.000001, 0.000001), u32.max_value()) is none
}

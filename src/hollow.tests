import random
import ./grids
import ./printer { Millimeters, Pixel, Printer, Screen }

test "batches of any size give the whole model's result, from a small window" (seed: u32) {
  var rng = random.new(seed)
  (wall, count) = (rng.between(1, 4), rng.between(9, 24))
  var layers = List.filled(count, List.filled(7, List.filled(9, u8(255))))
  for _ in 0..rng.below(6) { layers[rng.below(count)][rng.below(7)][rng.below(9)] = 200 }

  machine = Printer {
    screen: Screen { width: 9, height: 7 },
    pixel: Pixel { x: 3, y: 4 },
    layer: 1,
  }

  ball =
    Ball.of(Millimeters.units(wall * 1_000_000), machine, u32(count)) else panic("the ball fits")
  var hollower = Hollower(ball, 9, count), shells = List<Stencil>()
  for batch in layers.chunks(rng.between(1, 12)) {
    shells += hollower.add(batch.map(grid => grids.stencil_of(grid)))
    expect hollower.window.size <= 2 * wall and hollower.waiting.size <= wall
  }

  expect shells.map(shell => grids.drawn(shell, machine.screen))
    == List.filled_by(count, z => grids.hollowed(layers, z, wall, [3, 4, 1]))
}

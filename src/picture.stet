// Draws layers for people to look at.
import ./mask { Mask }
import ./png { Color }

const grays: List<Color> = List.filled_by(256, gray => [u8(gray); 3])

// The whole screen, pixel for pixel.
pub fn of_mask(layer: Mask, width: Size) -> List<u8> {
  var pixels = List.filled(width * layer.height(), u8(0))
  for y in 0..layer.height() {
    for run in layer.row(y) { pixels.chunk(y, width)[run.start..run.end].fill(run.gray) }
  }

  png.encode(pixels, width, grays)
}

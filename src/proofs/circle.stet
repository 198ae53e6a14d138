// Why dividing lengths gives the same pixels as comparing their squares.
part of circle

proof fn steps_within(step: Int, root: Int, room: Int, count: Int) {
  require step > 0, root >= 0, count >= 0, root * root <= room < (root + 1) * (root + 1)
  claim (count <= root / step) == ((count * step) * (count * step) <= room)

  prove (count <= root / step) == (count * step <= root)
}

proof fn ends_at_radius(diameter: Length, pixel: Pixel, dx: Int, dy: Int) {
  require dy > diameter.units / (2 * pixel.y.units)
  claim not is_within(diameter, pixel, dx, dy)

  prove 2 * dy * pixel.y.units > diameter.units
}

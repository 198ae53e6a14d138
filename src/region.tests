import random
import ./grids

test "a search finds the same span from any guess" {
  count = each(0..20)
  spans = Region(List.filled_by(2 * count, i => u32(2 * i + 1)))
  for guess in 0..=count {
    for at in -1..4 * count + 2 {
      expect spans.first_past(at, guess) == min((at + 1) / 4, count)
    }
  }
}

test "regions combine as their pixels do" (seed: u32) {
  var rng = random.new(seed)
  (width, height) = (rng.between(1, 12), rng.between(1, 4))
  (a, b) = (grids.speckled(edit rng, width, height), grids.speckled(edit rng, width, height))
  (first, second) = (grids.lit_part(a), grids.lit_part(b))
  expect first.intersection(second)
    == grids.region_of(width, height, (x, y) => a[y][x] > 0 and b[y][x] > 0)
  expect first.difference(second)
    == grids.region_of(width, height, (x, y) => a[y][x] > 0 and b[y][x] == 0)

  either = grids.region_of(width, height, (x, y) => a[y][x] > 0 or b[y][x] > 0)
  var spans = [first, second].flat_map(part => List.filled_by(part.size(), i => part.span(i)))
  rng.shuffle(edit spans)
  expect first.union(second) == either and Region.of_spans(spans) == either
}

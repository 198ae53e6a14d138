test "a search finds the same span from any guess" {
  count = each(0..20)
  spans = Region(List.filled_by(2 * count, i => u32(2 * i + 1)))
  for guess in 0..=count {
    for at in -1..4 * count + 2 {
      expect spans.first_past(at, guess) == min((at + 1) / 4, count)
    }
  }
}

// Totals a print's finished layers.
import ./islands { Island }
import ./report

pub type Totals {
  pub readonly layer_count: Int = 0,
  pub readonly exposure: i128 = 0,
  pub readonly island_count: Int = 0,
  // There may be millions of islands, so each is worded by the core that finds it.
  pub readonly island_lines: Text = "",
}

pub fn Totals.new() -> Totals { Totals {} }

pub fn Totals.add(edit self, number: Int, exposure: Int, found: [Island]) {
  claim @exposure == old @exposure + exposure, @layer_count == old @layer_count + 1
  claim @island_count == old @island_count + found.size

  @layer_count += 1
  @exposure += exposure
  @island_count += found.size
  for island in found { report.add_island_line(edit @island_lines, number, island) }
}

// Adds the totals of the next layers.
pub fn Totals.append(edit self, later: Totals) {
  claim @exposure == old @exposure + later.exposure
  claim @layer_count == old @layer_count + later.layer_count
  claim @island_count == old @island_count + later.island_count

  @layer_count += later.layer_count
  @exposure += later.exposure
  @island_count += later.island_count
  @island_lines.add(later.island_lines)
}

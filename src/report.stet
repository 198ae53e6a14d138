// Totals a print's finished layers, and words the result.
import ./islands { Bounds, Island }
import ./printer { Printer }

pub type Report {
  pub readonly layer_count: Int = 0,
  pub readonly exposure: i128 = 0,
  pub readonly island_count: Int = 0,
  island_lines: Text = "",
}

pub fn Report.new() -> Report { Report {} }

pub fn Report.add(edit self, number: Int, exposure: Int, found: [Island]) {
  claim @exposure == old @exposure + exposure, @layer_count == old @layer_count + 1
  claim @island_count == old @island_count + found.size

  @layer_count += 1
  @exposure += exposure
  @island_count += found.size
  for island in found {
    noun = if island.pixels == 1 { "pixel" } else { "pixels" }
    @island_lines.add("layer {number}: {island.pixels} {noun} in {place(island.bounds)}\n")
  }
}

// Adds the totals of the next layers.
pub fn Report.append(edit self, later: Report) {
  claim @exposure == old @exposure + later.exposure
  claim @layer_count == old @layer_count + later.layer_count
  claim @island_count == old @island_count + later.island_count

  @layer_count += later.layer_count
  @exposure += later.exposure
  @island_count += later.island_count
  @island_lines.add(later.island_lines)
}

fn place(bounds: Bounds) -> Text {
  "a {bounds.width()}x{bounds.height()} box at ({bounds.left}, {bounds.top})"
}

pub fn Report.text(self, machine: Printer) -> Text {
  resin = machine.milliliters(@exposure).to_fixed(6)
  "layers: {@layer_count}\nresin: {resin} ml\nislands: {@island_count}\n{@island_lines}"
}

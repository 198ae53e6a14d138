// Totals a print's finished layers, and words the result.
import ./islands { Bounds }
import ./printer { Printer }
import ./slicer { Layer }

pub type Report {
  machine: Printer,
  layer_count: Int = 0,
  exposure: i128 = 0,
  island_count: Int = 0,
  island_lines: Text = "",
}

pub fn Report.new(machine: Printer) -> Report { Report { machine } }

pub fn Report.add(edit self, layer: Layer) {
  @layer_count += 1
  @exposure += layer.exposure
  @island_count += layer.islands.size
  for island in layer.islands {
    size = island.pixels.with_noun("pixel")
    @island_lines.add("layer {layer.number}: {size} in {place(island.bounds)}\n")
  }
}

fn place(bounds: Bounds) -> Text {
  "a {bounds.width()}x{bounds.height()} box at ({bounds.left}, {bounds.top})"
}

pub fn Report.text(self) -> Text {
  resin = @machine.milliliters(@exposure).to_fixed(6)
  "layers: {@layer_count}\nresin: {resin} ml\nislands: {@island_count}\n{@island_lines}"
}

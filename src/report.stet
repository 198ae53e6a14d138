// The report's form: all of its words, and the order of its lines.
import ./islands { Island }
import ./listing { Entry, Listing }
import ./mask { white }
import ./printer { Printer }
import ./region
import ./totals { Totals }

// It has `specks` only with --speck, and `drainage` only with --drain.
pub data Report {
  machine: Printer,
  totals: Totals,
  specks: Specks?,
  drainage: Drainage?,
  pockets: Listing,
}

pub data Specks { count: Int, tall_strands: List<Entry> }

// The hollows that get a hole, and those that don't.
pub data Drainage { drains: Listing, filled: Listing }

pub fn Report.text(self) -> Text {
  var text = "layers: {@totals.layer_count}\n"
  text.add("resin: {volume(@totals.exposure, @machine)}\n")
  text.add("islands: {@totals.island_count}\n{@totals.island_lines}")
  if @specks is some(specks) { text.add(specks.text()) }
  if @drainage is some(drainage) { text.add(drainage.text()) }
  text.add(list_text("pockets", @pockets))
  text
}

// The layer's number counts from 1.
pub fn add_island_line(edit text: Text, number: Int, island: Island) {
  Island { pixels, bounds, .. } = island
  box = "{bounds.width()}x{bounds.height()} box at ({bounds.left}, {bounds.top})"
  text.add("layer {number}: {pixels} {pixel_noun(pixels)} in a {box}\n")
}

pub fn Specks.text(self) -> Text {
  "specks: {@count}\n" + lines(@tall_strands, pixels => "{pixels} {pixel_noun(pixels)}")
}

pub fn Drainage.text(self) -> Text { list_text("drains", @drains) + list_text("filled", @filled) }

pub fn list_text(heading: Str, list: Listing) -> Text {
  "{heading}: {list.count} ({volume(i128(list.pixels) * white, list.machine)})\n"
    + lines(list.entries, pixels => volume(i128(pixels) * white, list.machine))
}

fn lines(entries: [Entry], size_of: fn(Int) -> Text) -> Text {
  var text = ""
  for Entry { bottom, top, pixels, place, .. } in entries.sorted_by(entry => entry.first) {
    at = "({region.column(place)}, {region.row(place)})"
    text.add("layers {bottom + 1}-{top + 1}: {size_of(pixels)} at {at}\n")
  }

  text
}

fn pixel_noun(count: Int) -> Str {
  if count == 1 { "pixel" } else { "pixels" }
}

fn volume(exposure: i128, machine: Printer) -> Text {
  "{machine.milliliters(exposure).to_fixed(6)} ml"
}

// One of the report's lists of pockets.
import ./groups { Group, Voxel }
import ./hole { Hole }
import ./mask { white }
import ./printer { Printer }
import ./region

// The layers count from 0, and `first` is the pocket's first pixel.
data Entry { first: Voxel, bottom: Int, top: Int, pixels: Int, place: u32 }

pub type Listing { machine: Printer, count: Int = 0, pixels: Int = 0, entries: List<Entry> = [] }

pub fn Listing.new(machine: Printer) -> Listing { Listing { machine } }

// Supports leave dozens of tiny pockets, so those are only counted.
pub fn Listing.add(edit self, pocket: Group) {
  claim @count == old @count + 1, @pixels == old @pixels + pocket.pixels

  Group { first, top, pixels } = pocket
  @count += 1
  @pixels += pixels
  if @machine.fills_cubic_millimeter(pixels) {
    @entries.push(Entry { first, bottom: first.layer, top, pixels, place: first.place })
  }
}

// A hollow that's drained always has a line, which says where its hole is.
pub fn Listing.add_drained(edit self, hollow: Group, drain: Hole) {
  claim @count == old @count + 1, @pixels == old @pixels + hollow.pixels

  Hole { bottom, top, center } = drain
  @count += 1
  @pixels += hollow.pixels
  @entries.push(Entry { first: hollow.first, bottom, top, pixels: hollow.pixels, place: center })
}

pub fn Listing.text(self, heading: Str) -> Text {
  var text = "{heading}: {@count} ({@volume(@pixels)})\n"
  for Entry { bottom, top, pixels, place, .. } in @entries.sorted_by(entry => entry.first) {
    at = "({region.column(place)}, {region.row(place)})"
    text.add("layers {bottom + 1}-{top + 1}: {@volume(pixels)} at {at}\n")
  }

  text
}

fn Listing.volume(self, pixels: Int) -> Text {
  "{@machine.milliliters(i128(pixels) * white).to_fixed(6)} ml"
}

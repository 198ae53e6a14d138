// Counts some pockets, and keeps those that get a line in the report.
import ./groups { Group, Voxel }
import ./hole { Hole }
import ./printer { Printer }

// What one line says. The layers count from 0, and `first` is the group's first pixel.
pub data Entry { first: Voxel, bottom: Int, top: Int, pixels: Int, place: u32 }

pub fn Entry.of(group: Group) -> Entry {
  Group { first, top, pixels } = group
  Entry { first, bottom: first.layer, top, pixels, place: first.place }
}

pub type Listing {
  pub readonly machine: Printer,
  pub readonly count: Int = 0,
  pub readonly pixels: Int = 0,
  pub readonly entries: List<Entry> = [],
}

pub fn Listing.new(machine: Printer) -> Listing { Listing { machine } }

// Supports leave dozens of tiny pockets, so those are only counted.
pub fn Listing.add(edit self, pocket: Group) {
  claim @count == old @count + 1, @pixels == old @pixels + pocket.pixels

  @count += 1
  @pixels += pocket.pixels
  if @machine.fills_cubic_millimeter(pocket.pixels) { @entries.push(Entry.of(pocket)) }
}

// A hollow that's drained always has a line, which says where its hole is.
pub fn Listing.add_drained(edit self, hollow: Group, drain: Hole) {
  claim @count == old @count + 1, @pixels == old @pixels + hollow.pixels

  Hole { bottom, top, center } = drain
  @count += 1
  @pixels += hollow.pixels
  @entries.push(Entry { first: hollow.first, bottom, top, pixels: hollow.pixels, place: center })
}

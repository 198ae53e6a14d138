// Goes up through a hollowed print, and chooses a hole for each hollow that has room for one.
import ./circle { Circle }
import ./groups { Group, Notes, Tracker, Voxel }
import ./hole { Hole }
import ./listing { Listing }
import ./outlets { Outlets }
import ./printer { Length, Printer }
import ./region { Region }
import ./report { Drainage }
import ./section { Section, outside }
import ./trail { Floors, Trail }

// What's to be done with a print's hollows. Those that have no hole are filled.
pub data Plan {
  holes: List<Hole> = [],
  floors: List<Voxel> = [],  // Those of the hollows that have holes.
  drainage: Drainage,
}

pub fn Plan.new(machine: Printer) -> Plan {
  Plan { drainage: Drainage { drains: Listing(machine), filled: Listing(machine) } }
}

// What's kept for each hollow: its floors, and the best hole that it's been offered.
data Prospects { floors: Floors = Floors {}, hole: Hole? = none }

fn Prospects.offer(edit self, offered: Hole) { @hole = hole.better(offered, @hole) }

Prospects is Notes {
  fn blank() -> Prospects { Prospects {} }

  fn start_at(edit self, first: Voxel) { @floors.start_at(first) }

  fn absorb(edit self, take lower: Prospects) {
    if lower.hole is some(offered) { @offer(offered) }
    @floors.absorb(take lower.floors)
  }
}

fn Plan.add(edit self, hollow: Group, prospects: Prospects) {
  if prospects.hole is some(chosen) {
    @holes.push(chosen)
    @floors.extend(prospects.floors.all)
    @drainage.drains.add_drained(hollow, chosen)
  } else {
    @drainage.filled.add(hollow)
  }
}

// The most layers that any hole may have, and that one which ends at the plate may.
pub data Depths { most: Int, to_plate: Int }

pub fn Depths.of(wall: Length, diameter: Length, layer: Length) -> Depths {
  most = (2 * wall.units + diameter.units) / layer.units
  Depths { most, to_plate: min(wall.units.ceil_div(layer.units), most) }
}

// The lowest layer that may be just below a hole, given the one just above it. The plate is -1.
fn Depths.lowest_outlet(self, above: Int) -> Int {
  if above <= @to_plate { -1 } else { max(above - 1 - @most, 0) }
}

pub type Chooser {
  pub readonly plan: Plan,
  depths: Depths,
  outlets: Outlets?,  // It's none if the circle is larger than the screen.
  own_pockets: Trail,
  tracker: Tracker<Prospects> = Tracker(Section.of(Region([]))),
}

// `own_floors` are those of the model's own pockets, or at least of all that could hold the circle.
pub fn Chooser.new(
  machine: Printer,
  circle: Circle?,
  depths: Depths,
  take own_floors: List<Voxel>,
) -> Chooser {
  outlets = circle.map(each => Outlets(each))
  Chooser { plan: Plan(machine), depths, outlets, own_pockets: Trail(own_floors) }
}

pub fn Chooser.circle(self) -> Circle? { @outlets?.circle }

// Takes the next layer's lit pixels, and those that hollowing removed.
pub fn Chooser.add(edit self, lit: Region, removed: Region) {
  layer = @tracker.layer()
  for (hollow, prospects) in @tracker.add(Section.of(removed)) { @plan.add(hollow, prospects) }

  if edit @outlets is some(outlets) {
    outlets.drop_below(@depths.lowest_outlet(layer))
    offer_holes(edit @tracker, layer, edit outlets)
    sealed = @own_pockets.next(() => Section.around(lit))
    outlets.push(lit.union(removed.union(sealed)))
  }
}

// Finds the holes that would end just beneath a layer. A hollow that has a lower one needs none.
fn offer_holes(edit tracker: Tracker<Prospects>, layer: Int, edit outlets: Outlets) {
  pools = tracker.section.pools
  is_wanted = List.filled_by(pools.size, i => {
    i != outside and pools[i].pixels >= outlets.circle.pixels and tracker.notes_of(i).hole is none
  })

  var centers = outlets.open_among(outlets.circle.centers_in(tracker.section.region_of(is_wanted)))
  for outlet in reverse outlets.first..layer {
    if centers.size() == 0 { break }
    open = outlets.open_in(outlet, centers)
    for i in 0..open.size() {
      center = open.span(i).start
      pool = tracker.section.pool_at(center)
      tracker.notes_of(pool).offer(Hole { bottom: outlet + 1, top: layer - 1, center })
    }

    centers = centers.difference(open)
  }
}

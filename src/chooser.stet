// Goes up through a hollowed print, and chooses a hole for each hollow that has room for one.
import ./circle { Circle }
import ./hole { Hole }
import ./listing { Listing }
import ./outlets { Outlets }
import ./pockets { Pocket, Voxel, Tracker }
import ./printer { Length, Printer }
import ./region { Region }
import ./section { Section, outside }
import ./trail { Trail }

// What's to be done with a print's hollows. Those that have no hole are filled.
pub data Plan {
  holes: List<Hole> = [],
  floors: List<Voxel> = [],  // Those of the hollows that have holes.
  drains: Listing,
  filled: Listing,
}

pub fn Plan.new(machine: Printer) -> Plan {
  Plan { drains: Listing(machine), filled: Listing(machine) }
}

fn Plan.add(edit self, hollow: Pocket) {
  if hollow.hole is some(chosen) {
    @holes.push(chosen)
    @floors.extend(hollow.floors)
    @drains.add_drained(hollow, chosen)
  } else {
    @filled.add(hollow)
  }
}

// The most layers that any hole may have, and that one which ends at the plate may.
pub data Depths { most: Int, to_plate: Int }

pub fn Depths.of(wall: Length, diameter: Length, layer: Length) -> Depths {
  most = (2 * wall.units + diameter.units) / layer.units
  Depths { most, to_plate: min(wall.units.ceil_div(layer.units), most) }
}

// The lowest layer that may be just below a hole, given the one just above it. The plate is -1.
fn Depths.lowest_outlet(self, above: Int) -> Int {
  if above <= @to_plate { -1 } else { max(above - 1 - @most, 0) }
}

pub type Chooser {
  pub readonly plan: Plan,
  depths: Depths,
  outlets: Outlets?,  // It's none if the circle is larger than the screen.
  own_pockets: Trail,
  tracker: Tracker = Tracker(notes_floors: true),
  below: Section = Section.of(Region([])),
}

// `own_floors` are those of the model's own pockets, or at least of all that could hold the circle.
pub fn Chooser.new(
  machine: Printer,
  circle: Circle?,
  depths: Depths,
  take own_floors: List<Voxel>,
) -> Chooser {
  outlets = circle.map(each => Outlets(each))
  Chooser { plan: Plan(machine), depths, outlets, own_pockets: Trail(own_floors) }
}

pub fn Chooser.circle(self) -> Circle? { @outlets?.circle }

// Takes the next layer's lit pixels, and those that hollowing removed.
pub fn Chooser.add(edit self, lit: Region, removed: Region) {
  layer = @tracker.layer
  hollows = Section.of(removed)
  for hollow in @tracker.add(hollows.step_from(@below)) { @plan.add(hollow) }

  if edit @outlets is some(outlets) {
    outlets.drop_below(@depths.lowest_outlet(layer))
    offer_holes(edit @tracker, hollows, layer, edit outlets)
    sealed = @own_pockets.next(() => Section.around(lit))
    outlets.push(lit.union(removed.union(sealed)))
  }

  @below = hollows
}

// Finds the holes that would end just beneath a layer. A hollow that has a lower one needs none.
fn offer_holes(edit tracker: Tracker, hollows: Section, layer: Int, edit outlets: Outlets) {
  is_wanted = List.filled_by(hollows.pools.size, i => {
    i != outside and hollows.pools[i].pixels >= outlets.circle.pixels and not tracker.has_hole(i)
  })

  var centers = outlets.open_among(outlets.circle.centers_in(hollows.region_of(is_wanted)))
  for outlet in reverse outlets.first..layer {
    if centers.size() == 0 { break }
    open = outlets.open_in(outlet, centers)
    for i in 0..open.size() {
      center = open.span(i).start
      tracker.offer(hollows.pool_at(center), Hole { bottom: outlet + 1, top: layer - 1, center })
    }

    centers = centers.difference(open)
  }
}

// Draining goes up through a print three times, since what's right for a layer may depend on those
// far above it. Each round keeps only a window of layers, and leaves a few notes for the next.
//
// The first finds the model's own pockets, which tells the second what's open air. The second
// chooses the holes. Only the third is written.
import ./chooser { Chooser, Depths, Plan }
import ./circle { Circle }
import ./cutter { Cutter, is_drained_safely }
import ./groups { Tracker, Voxel }
import ./printer { Length, Printer }
import ./region { Region }
import ./report { Drainage }
import ./section { Section }
import ./stencil { Stencil }
import ./trail { Floors }

pub type Round = scout(Scout) | choose(Chooser) | cut(Cutter)

pub fn Round.first(machine: Printer, wall: Length, diameter: Length) -> Round {
  depths = Depths.of(wall, diameter, machine.layer)
  :scout(Scout { machine, circle: Circle.of(diameter, machine), depths })
}

// A print that has no hollows needs just one round.
pub fn Round.only(machine: Printer) -> Round { :cut(Cutter(Plan(machine), none)) }

// Hollowing changes neither open air nor the model's own pockets, so the first round does without.
pub fn Round.needs_hollows(self) -> Bool { self is not :scout(_) }

pub fn Round.is_written(self) -> Bool { self is :cut(_) }

// Only the last round has it.
pub fn Round.drainage(self) -> Drainage? {
  if self is :cut(cutter) { cutter.drainage } else { none }
}

// Takes each of the print's layers in turn. Only the last round changes them.
pub fn Round.add(edit self, z: Int, edit layer: Stencil) {
  claim if old self is :cut(before) {
    self is :cut(after)
      and after.has_holes_of(before)
      and is_drained_safely(layer, old layer, z, before)
  }

  match edit self {
    :scout(scout) => scout.add(layer.lit)
    :choose(chooser) => chooser.add(layer.lit, layer.hollow)
    :cut(cutter) => cutter.finish(z, edit layer)
  }
}

// Takes a round that's been through the whole print, and isn't the last.
pub fn Round.next(take self) -> Round {
  match take self {
    :scout(scout) => :choose(Chooser(scout.machine, scout.circle, scout.depths, scout.floors))
    :choose(chooser) => :cut(Cutter(chooser.plan, chooser.circle()))
    :cut(_) => panic("that was the last round")
  }
}

pub type Scout {
  machine: Printer,
  circle: Circle?,
  depths: Depths,
  tracker: Tracker<Floors> = Tracker(Section.around(Region([]))),
  floors: List<Voxel> = [],
}

// A pocket with fewer pixels than the circle can't be mistaken for a hole's way out.
fn Scout.add(edit self, lit: Region) {
  for (pocket, floors) in @tracker.add(Section.around(lit)) {
    if @circle is some(circle) and pocket.pixels >= circle.pixels { @floors.extend(floors.all) }
  }
}

// Carries out a plan on a hollowed print, a layer at a time from the plate up.
import ./chooser { Plan }
import ./circle { Circle }
import ./hole { Hole }
import ./listing { Listing }
import ./mask { white }
import ./region { Region, Span }
import ./section { Section }
import ./stencil { Stencil }
import ./trail { Trail }

pub type Cutter {
  circle: Circle?,
  holes: List<Hole>,  // In the order of their bottom layers.
  drained: Trail,
  drains: Listing,
  filled: Listing,
  layer: Int = 0,         // The next one.
  started: Size = 0,      // The number of holes that have been reached,
  open: List<Hole> = [],  // and those that haven't ended.
}

pub fn Cutter.new(take plan: Plan, take circle: Circle?) -> Cutter {
  var holes = plan.holes
  holes.sort_by(each => each.bottom)
  Cutter { circle, holes, drained: Trail(plan.floors), drains: plan.drains, filled: plan.filled }
}

// Holes are cut last, so one may go through a hollow that's filled.
pub fn Cutter.finish(edit self, edit layer: Stencil) {
  kept = @drained.next(() => Section.of(layer.removed))
  layer.paint(layer.removed.difference(kept), white)
  layer.paint(@next_circles(), 0)
}

fn Cutter.next_circles(edit self) -> Region {
  layer = @layer
  @layer += 1
  while @holes.get(@started) is some(next) and next.bottom <= layer {
    @open.push(next)
    @started += 1
  }

  @open.retain(each => each.top >= layer)
  var spans = List<Span>()
  for each in @open {
    circle = @circle else panic("no hole fits if there's no circle")
    circle.add_spans(each.center, edit spans)
  }

  Region.of_spans(spans)
}

// The report's lists of drains and of filled hollows.
pub fn Cutter.text(self) -> Text { @drains.text("drains") + @filled.text("filled") }

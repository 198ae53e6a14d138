// Carries out a plan on a hollowed print, a layer at a time from the plate up.
import ./chooser { Plan }
import ./circle { Circle }
import ./hole { Hole }
import ./mask { white }
import ./region { Region, Span, is_in_any, spans_have }
import ./report { Drainage }
import ./section { Section }
import ./stencil { Stencil }
import ./trail { Trail }

pub type Cutter {
  circle: Circle?,
  holes: List<Hole>,  // In the order of their bottom layers.
  started: Size = 0,  // The number of those that have been reached.
  unfinished: List<Hole> = [],
  drained: Trail,
  pub readonly drainage: Drainage,
}
  claim every each in @unfinished { @holes.has(each) }

// Whether a pixel of layer z is in one of the plan's holes.
pub spec fn Cutter.drills(self, z: Int, at: Int) -> Bool {
  @circle is some(circle) and any each in @holes {
    each.bottom <= z <= each.top and circle.covers(each.center, at)
  }
}

pub spec fn Cutter.has_holes_of(self, other: Cutter) -> Bool {
  @circle == other.circle and @holes == other.holes
}

// Whether each pixel of layer z is as it was hollowed, or is white, or else is in a hole.
pub spec fn is_drained_safely(layer: Stencil, hollowed: Stencil, z: Int, cutter: Cutter) -> Bool {
  every at: Int {
    layer.gray(at) == hollowed.gray(at) or layer.gray(at) == white or cutter.drills(z, at)
  }
}

pub fn Cutter.new(take plan: Plan, take circle: Circle?) -> Cutter {
  var holes = plan.holes
  holes.sort_by(each => each.bottom)
  Cutter { circle, holes, drained: Trail(plan.floors), drainage: plan.drainage }
}

// Takes each layer in turn. Holes are cut last, so one may go through a hollow that's filled.
pub fn Cutter.finish(edit self, z: Int, edit layer: Stencil) {
  claim @has_holes_of(old self), is_drained_safely(layer, old layer, z, self)

  kept = @drained.next(() => Section.of(layer.hollow))
  layer.paint(layer.hollow.difference(kept), white)
  layer.paint(@circles_in(z), 0)
}

fn Cutter.circles_in(edit self, z: Int) -> Region {
  claim @has_holes_of(old self)
  claim every at: Int {
    if spans_have(result.borders, at) { @drills(z, at) }
  }

  while @holes.get(@started) is some(next) and next.bottom <= z {
    @unfinished.push(next)
    @started += 1
  }

  @unfinished.retain(each => each.bottom <= z <= each.top)
  var spans = List<Span>()
  for each in @unfinished {
    invariant every at: Int {
      if is_in_any(spans, at) { @drills(z, at) }
    }

    circle = @circle else panic("no hole fits if there's no circle")
    circle.add_spans(each.center, edit spans)
  }

  Region.of_spans(spans)
}

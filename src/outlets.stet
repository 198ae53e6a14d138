// A window of recent layers, and where in them a hole could come out into open air.
//
// A center is blocked in a layer unless its whole circle is open air there. Finding those centers
// is slow, so it's put off until they're asked for. Most layers have left the window by then.
import ./circle { Circle }
import ./region { Region }

// The window is in three parts, from its lowest layer up.
pub type Outlets {
  pub readonly circle: Circle,
  pub readonly first: Int = -1,  // The lowest layer. It starts with the plate, which is all open.
  // For each layer, the centers that are blocked in it and in the rest of this part. The lowest is
  // last. That lets a layer leave the window without the others being gone through again.
  lower: List<Region> = [],
  // For each layer, the centers that are blocked in it, and those that are in all of this part.
  middle: List<Region> = [],
  all_middle: Region? = none,
  // For each layer, the pixels that aren't open air.
  upper: Deque<Region> = Deque.of([Region([])]),
}

pub fn Outlets.new(take circle: Circle) -> Outlets { Outlets { circle } }

// Takes the pixels of the next layer that aren't open air.
pub fn Outlets.push(edit self, take obstacles: Region) { @upper.push_back(obstacles) }

pub fn Outlets.drop_below(edit self, layer: Int) {
  while @first < layer {
    if @lower.is_empty() {
      while @middle.pop() is some(blocked) { @lower.push(narrowed(@lower.last(), blocked)) }
      @all_middle = none
    }

    if @lower.pop() is none { @upper.pop_front() }
    @first += 1
  }
}

fn narrowed(so_far: read Region?, blocked: Region) -> Region {
  if so_far is some(earlier) { earlier.intersection(blocked) } else { blocked }
}

// Returns those of some centers whose circles are all open air in any layer of the window.
pub fn Outlets.open_among(edit self, centers: Region) -> Region {
  if centers.size() == 0 { return centers }

  while @upper.pop_front() is some(obstacles) {
    blocked = @circle.centers_meeting(obstacles)
    @all_middle = narrowed(@all_middle, blocked)
    @middle.push(blocked)
  }

  centers.difference(narrowed(@lower.last(), narrowed(@all_middle, centers)))
}

// Takes centers that `open_among` has just returned, and that are blocked in every higher layer.
// Returns those whose circles are all open air in this one.
pub fn Outlets.open_in(self, layer: Int, centers: Region) -> Region {
  i = layer - @first
  centers.difference(
    if i < @lower.size { @lower[@lower.size - 1 - i] } else { @middle[i - @lower.size] }
  )
}

// Finds some pockets again, when their print is gone through a second time.
//
// Whether a pool is in a pocket may depend on layers far above it. But each pool of a pocket is
// either one of its floors or over another of its pools, so the floors are all that has to be kept.
import ./groups { Notes, Voxel }
import ./region { Region }
import ./section { Section }

// The first pixel of each of a group's pools that has no other beneath it.
pub data Floors { all: List<Voxel> = [] }

pub Floors is Notes {
  fn blank() -> Floors { Floors {} }

  fn start_at(edit self, first: Voxel) { @all.push(first) }

  fn absorb(edit self, take lower: Floors) {
    if @all.size < lower.all.size { swap(edit @all, edit lower.all) }
    @all.extend(lower.all)
  }
}

pub type Trail {
  floors: List<Voxel>,  // Those that are still to come, with the lowest last.
  layer: Int = 0,       // The next one.
  below: Region = Region([]),
}

pub fn Trail.new(take floors: List<Voxel>) -> Trail {
  floors.sort()
  floors.reverse()
  Trail { floors }
}

// Returns the pockets' pixels in the next layer. It asks for the section only if there may be any.
pub fn Trail.next(edit self, section_of: fn() -> Section) -> Region {
  layer = @layer
  @layer += 1
  if @below.size() == 0 and @floors.last()?.layer != layer { return Region([]) }

  here = section_of()
  var marks = List.filled(here.pools.size, false)
  for link in here.step_from(Section.of(@below)).links { marks[link.above] = true }
  while @floors.last() is some(floor) and floor.layer == layer {
    marks[here.pool_at(floor.place)] = true
    @floors.pop()
  }

  @below = here.region_of(marks)
  @below
}

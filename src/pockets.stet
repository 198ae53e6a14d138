// Follows pools up through the layers, and finds the pockets: groups that never reach open air.
//
// It keeps only the groups that are in the last layer. Those that are left at the top of the print
// are open to the air above it.
import graph { UnionFind }
import ./hole { Hole }
import ./section { Step, outside }

// A pixel of the print. Its layer counts from 0.
pub data Voxel { layer: Int, place: u32 }

pub Voxel is Ordered

pub data Pocket {
  first: Voxel,
  top: Int,  // Its last layer.
  pixels: Int,
  // If they're asked for, the first pixel of each of its pools that has no other beneath it.
  floors: List<Voxel> = [],
  hole: Hole? = none,  // The best that it's been offered.
}

// Takes in a group from the layers beneath.
fn Pocket.absorb(edit self, take lower: Pocket) {
  @first = min(@first, lower.first)
  @pixels += lower.pixels
  if @floors.size < lower.floors.size { swap(edit @floors, edit lower.floors) }
  @floors.extend(lower.floors)
  if lower.hole is some(offered) { @hole = hole.better(offered, @hole) }
}

pub type Tracker {
  notes_floors: Bool,
  pub readonly layer: Int = 0,  // The next one.
  groups: List<Pocket> = [],    // Those that are sealed so far.
  // For each pool of the last layer, its group counted from 1, or 0 for open air. The plate is all
  // outside.
  numbers: List<u32> = [open_air],
}

const open_air = 0

pub fn Tracker.new(notes_floors: Bool = false) -> Tracker { Tracker { notes_floors } }

// Takes the next layer, and returns the pockets that ended just beneath it.
pub fn Tracker.add(edit self, step: Step) -> List<Pocket> {
  // The sets have open air, then the old groups, and then the new pools.
  earlier = replace(edit @groups, [])
  var sets = UnionFind.new()
  _ = sets.union(open_air, earlier.size + 1 + outside)
  for link in step.links {
    _ = sets.union(@numbers[link.below], earlier.size + 1 + link.above)
  }

  // For each set's root, the number of the group that it becomes.
  var renumbered = List.filled(earlier.size + 1 + step.pools.size, u32(open_air))
  @numbers.clear()
  for i, pool in step.pools {
    root = sets.find(earlier.size + 1 + i)
    if renumbered[root] != open_air {
      @groups[renumbered[root] - 1].pixels += pool.pixels
    } else if root != open_air {
      first = Voxel { layer: @layer, place: pool.first }
      @groups.push(Pocket { first, top: @layer, pixels: pool.pixels })
      renumbered[root] = u32(@groups.size)
    }

    @numbers.push(renumbered[root])
  }

  var ended = List<Pocket>()
  for i, group in take earlier {
    root = sets.find(i + 1)
    if renumbered[root] != open_air {
      @groups[renumbered[root] - 1].absorb(group)
    } else if root != open_air {
      ended.push(group)
    }
  }

  if @notes_floors {
    for edit group in @groups {
      if group.floors.is_empty() { group.floors.push(group.first) }
    }
  }

  @layer += 1
  ended
}

// Takes a pool of the last layer, which has to be sealed so far.
pub fn Tracker.has_hole(self, pool: Int) -> Bool { @groups[@numbers[pool] - 1].hole is not none }

pub fn Tracker.offer(edit self, pool: Int, offered: Hole) {
  edit group = @groups[@numbers[pool] - 1]
  group.hole = hole.better(offered, group.hole)
}

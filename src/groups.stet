// Follows pools up through the layers, and joins those that are one above another into groups.
// Pockets, hollows and strands are all such groups.
//
// It keeps only the groups that are in the last layer, and drops any that reaches the outside.
import graph { UnionFind }
import ./section { Section, Step, outside }

// A pixel of the print. Its layer counts from 0.
pub data Voxel { layer: Int, place: u32 }

pub Voxel is Ordered

// `top` is its last layer.
pub data Group { first: Voxel, top: Int, pixels: Int }

// What else a caller wants to keep for each group.
pub trait Notes {
  blank() -> Self

  // The group is a single pool, with no other beneath it.
  start_at(edit self, first: Voxel)

  // Takes in the notes of a group from the layers beneath.
  absorb(edit self, take lower: Self)
}

pub data NoNotes {}

pub NoNotes is Notes {
  fn blank() -> NoNotes { NoNotes {} }
  fn start_at(edit self, _first: Voxel) {}
  fn absorb(edit self, take _lower: NoNotes) {}
}

// Finds the groups from each layer's section. To work out the steps between those on other cores,
// use a `Joiner` by itself.
pub type Tracker<N: Notes + Owned> {
  pub readonly section: Section,  // The last layer's.
  joiner: Joiner<N> = Joiner(),
}

// `beneath` stands for what's under the first layer.
pub fn Tracker.new<N: Notes>(take beneath: Section) -> Tracker<N> { Tracker { section: beneath } }

// The number of the next layer.
pub fn Tracker.layer(self) -> Int { @joiner.layer }

// Takes the next layer, and returns the groups that ended just beneath it.
pub fn Tracker.add(edit self, take above: Section) -> List<(Group, N)> {
  step = above.step_from(@section)
  @section = above
  @joiner.add(step)
}

// Takes a pool of the last layer, which mustn't have reached the outside.
pub fn Tracker.notes_of(self, pool: Int) -> edit N { @joiner.groups[@joiner.numbers[pool] - 1].1 }

// Finds the groups from the steps between layers.
pub type Joiner<N: Notes> {
  pub readonly layer: Int = 0,  // The next one.
  groups: List<(Group, N)> = [],
  // For each pool of the last layer, its group counted from 1, unless that's been dropped. The
  // plate is all outside.
  numbers: List<u32> = [dropped],
}

const dropped = 0

pub fn Joiner.new<N: Notes>() -> Joiner<N> { Joiner {} }

// Takes the next layer, and returns the groups that ended just beneath it.
pub fn Joiner.add(edit self, step: Step) -> List<(Group, N)> {
  // The sets have what's dropped, then the old groups, and then the new pools.
  earlier = replace(edit @groups, [])
  var sets = UnionFind.new()
  _ = sets.union(dropped, earlier.size + 1 + outside)
  for link in step.links {
    _ = sets.union(@numbers[link.below], earlier.size + 1 + link.above)
  }

  // For each set's root, the number of the group that it becomes.
  var renumbered = List.filled(earlier.size + 1 + step.pools.size, u32(dropped))
  @numbers.clear()
  for i, pool in step.pools {
    root = sets.find(earlier.size + 1 + i)
    if renumbered[root] != dropped {
      @groups[renumbered[root] - 1].0.pixels += pool.pixels
    } else if root != dropped {
      first = Voxel { layer: @layer, place: pool.first }
      @groups.push((Group { first, top: @layer, pixels: pool.pixels }, N.blank()))
      renumbered[root] = u32(@groups.size)
    }

    @numbers.push(renumbered[root])
  }

  var ended = List<(Group, N)>()
  for i, (lower, notes) in take earlier {
    root = sets.find(i + 1)
    if renumbered[root] != dropped {
      edit joined = @groups[renumbered[root] - 1]
      joined.0.first = min(joined.0.first, lower.first)
      joined.0.pixels += lower.pixels
      joined.1.absorb(notes)
    } else if root != dropped {
      ended.push((lower, notes))
    }
  }

  for edit (group, notes) in @groups {
    if group.first.layer == @layer { notes.start_at(group.first) }
  }

  @layer += 1
  ended
}

// Lists the faces that a band of layers cuts, in an order that follows each layer's outline.
//
// Every outline enters a face by an edge that falls, and leaves by one that rises. So a face is
// listed after the one or two that lead into it. Outlines are loops, and have to be started
// somewhere, so this can't always be kept to. That only costs time: any order gives the same masks.
import ./mesh { Mesh }
import ./meshlet { FaceId, Heights, face_bits, group_size, max_faces }
import ./plate { Plate }
import ./stl { Point }

// Its corners are in order of height, and `is_reversed` says whether that changed their direction.
pub data Slope { corners: [Point; 3], shell: u32, is_reversed: Bool }

pub inline fn Slope.heights(self) -> Heights { Heights { low: @corners[0].z, high: @corners[2].z } }

// A face is waiting once one of its two ways in has been listed.
type Progress = unseen | waiting | listed

// It keeps its memory from one band to the next.
pub type Walker {
  progress: List<Progress> = [],
  reached: List<FaceId> = [],
  waiting: List<FaceId> = [],
}

pub fn Walker.new() -> Walker { Walker {} }

// The band has the layers from `first` up to but not including `end`.
pub fn Walker.band(edit self, model: Plate, first: Int, end: Int) -> List<Slope> {
  cuts = model.placement.cuts(first, end)
  var slopes = List<Slope>()
  for file in 0..model.meshes.size { @add_file(model, file, cuts, edit slopes) }
  slopes
}

// The same, for one file alone.
pub fn Walker.band_of_file(
  edit self,
  model: Plate,
  file: Int,
  first: Int,
  end: Int,
) -> List<Slope> {
  var slopes = List<Slope>()
  @add_file(model, file, model.placement.cuts(first, end), edit slopes)
  slopes
}

fn Walker.add_file(edit self, model: Plate, file: Int, cuts: Heights, edit slopes: List<Slope>) {
  joined = model.meshes[file]
  first_shell = model.first_shell(file)
  @progress.grow_to(joined.meshlets.size * max_faces, :unseen)
  groups = groups_in(joined, cuts)
  slopes.reserve(groups.size * group_size)
  for start in groups {
    part = joined.meshlets[start >> face_bits]
    for i, face in part.faces.chunk_up_to(start % max_faces / group_size, group_size) {
      if @progress[start + i] is :listed { continue }
      [a, b, c] = part.corners(face)
      heights = Heights { low: min(a.z, min(b.z, c.z)), high: max(a.z, max(b.z, c.z)) }
      if heights.meets(cuts) and heights.low < heights.high {
        @walk(joined, u32(start + i), cuts, first_shell, edit slopes)
      }
    }
  }

  for start in groups { @progress[start..start + group_size].fill(:unseen) }
}

// Returns the first face of each group that reaches into the band.
fn groups_in(joined: Mesh, cuts: Heights) -> List<Int> {
  var groups = List<Int>()
  for index, part in joined.meshlets {
    if not Heights { low: part.box.low.z, high: part.box.high.z }.meets(cuts) { continue }
    for group, heights in part.heights {
      if heights.meets(cuts) { groups.push(index * max_faces + group * group_size) }
    }
  }

  groups
}

// Lists every face that outlines lead to from this one.
simd fn Walker.walk(
  edit self,
  joined: Mesh,
  start: FaceId,
  cuts: Heights,
  first_shell: u32,
  edit slopes: List<Slope>,
) {
  @waiting.clear()
  @waiting.push(start)
  var next = 0
  while @waiting.get(next) is some(forced) {
    // When nothing else can be listed, the face that has waited longest goes without its other way
    // in.
    next += 1
    if @progress[forced] is :listed { continue }
    @progress[forced] = :waiting
    @reached.push(forced)
    while @reached.pop() is some(id) {
      if @progress[id] is :listed { continue }
      index = Int(id >> face_bits)
      part = joined.meshlets[index]
      face = part.faces[id % max_faces]
      [a, b, c] = part.corners(face)
      ways_in = Int(rises(b, a, cuts)) + Int(rises(c, b, cuts)) + Int(rises(a, c, cuts))
      if ways_in == 2 and @progress[id] is :unseen {
        @progress[id] = :waiting
        @waiting.push(id)
        continue
      }

      @progress[id] = :listed
      slopes.push(slope_of([a, b, c], first_shell + part.shells[id % max_faces]))
      if rises(a, b, cuts) { @reached.push(part.across(index, face, 0)) }
      if rises(b, c, cuts) { @reached.push(part.across(index, face, 1)) }
      if rises(c, a, cuts) { @reached.push(part.across(index, face, 2)) }
    }
  }
}

inline fn rises(from: Point, to: Point, cuts: Heights) -> Bool {
  (from.z < to.z) & Heights { low: from.z, high: to.z }.meets(cuts)
}

inline fn slope_of(corners: [Point; 3], shell: u32) -> Slope {
  [a, b, c] = corners
  (ab, ac, bc) = (Int(a.z > b.z), Int(a.z > c.z), Int(b.z > c.z))
  var sorted = corners
  sorted[ab + ac] = a
  sorted[1 - ab + bc] = b
  sorted[2 - ac - bc] = c
  Slope { corners: sorted, shell, is_reversed: (ab + ac + bc) & 1 == 1 }
}

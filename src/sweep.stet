// Cuts a few layers at a time from the faces of their band, eight faces to a vector.
import cpu/simd512
import ./band { Slope }
import ./chains { Lanes, Segments, batch_size, lane_count }
import ./plate { Placement, Plate }
import ./raster { Raster }
import ./stencil { Stencil }

const zeros: Lanes = [0.0; lane_count]

// x and y are in pixels, and z is in layers.
data Vertices { x: Lanes = zeros, y: Lanes = zeros, z: Lanes = zeros }

// Spare lanes have no height, so they're never cut.
data Faces {
  corners: [Vertices; 3] = [Vertices {}; 3],
  shell: [u32; lane_count] = [0; lane_count],
  is_reversed: [u32; lane_count] = [0; lane_count],
}

// It keeps its memory from one call to the next.
pub type Sweep { raster: Raster, chosen: List<u32> = [], faces: List<Faces> = [] }

pub fn Sweep.new(model: Plate, reach: u16?) -> Sweep {
  Sweep { raster: Raster(model.machine.screen, reach, model.shells) }
}

// Returns the layers from `first` up to but not including `end`, which are in the slopes' band.
pub fn Sweep.layers(
  edit self,
  model: Plate,
  slopes: [Slope],
  first: Int,
  end: Int,
) -> List<Stencil> {
  cuts = model.placement.cuts(first, end)
  @chosen.grow_to(slopes.size, 0)
  var count = 0
  for i, slope in slopes {
    @chosen[count] = u32(i)
    count += Int(slope.heights().meets(cuts))
  }

  place(slopes, @chosen[..count], model.placement, edit @faces)
  List.filled_by(end - first, i => {
    outline(@faces, F64(first + i), edit @raster)
    @raster.fill()
  })
}

simd fn place(slopes: [Slope], chosen: [u32], placement: Placement, edit all: List<Faces>) {
  simd512.enable()
  all.clear()
  for indexes in chosen.chunks(lane_count) {
    var faces = Faces {}, numbers = [[F32(0); lane_count]; 9]
    for k, index in indexes {
      slope = slopes[index]
      for i in 0..3 {
        numbers[3 * i][k] = slope.corners[i].x
        numbers[3 * i + 1][k] = slope.corners[i].y
        numbers[3 * i + 2][k] = slope.corners[i].z
      }

      (faces.shell[k], faces.is_reversed[k]) = (slope.shell, u32(Int(slope.is_reversed)))
    }

    for i in 0..3 {
      for k in 0..lane_count { faces.corners[i].x[k] = placement.x(numbers[3 * i][k]) }
      for k in 0..lane_count { faces.corners[i].y[k] = placement.y(numbers[3 * i + 1][k]) }
      for k in 0..lane_count { faces.corners[i].z[k] = placement.z(numbers[3 * i + 2][k]) }
    }

    all.push(faces)
  }
}

simd fn outline(all: [Faces], z: F64, edit raster: Raster) {
  simd512.enable()
  var batch = [Segments {}; batch_size]
  for part in all.chunks(batch_size) {
    for i, faces in part { batch[i] = segments_at(faces, z) }
    raster.add(batch[..part.size])
  }
}

data Vertex { x: F64, y: F64, z: F64 }

inline fn Vertices.lane(self, k: Int) -> Vertex { Vertex { x: @x[k], y: @y[k], z: @z[k] } }

inline fn either(is_first: Bool, a: Vertex, b: Vertex) -> Vertex {
  Vertex {
    x: if is_first { a.x } else { b.x },
    y: if is_first { a.y } else { b.y },
    z: if is_first { a.z } else { b.z },
  }
}

// A face that isn't cut gives a segment with no height.
inline fn segments_at(faces: Faces, z: F64) -> Segments {
  var from_x = zeros, from_y = zeros, to_x = zeros, to_y = zeros
  for k in 0..lane_count {
    (low, middle, high) =
      (faces.corners[0].lane(k), faces.corners[1].lane(k), faces.corners[2].lane(k))
    long = cut(low, high, z)
    short = cut(either(z < middle.z, low, middle), either(z < middle.z, middle, high), z)
    is_reversed = faces.is_reversed[k] != 0
    (from, to) = (either(is_reversed, short, long), either(is_reversed, long, short))
    is_cut = (low.z <= z) & (z < high.z)
    from_x[k] = from.x
    from_y[k] = if is_cut { from.y } else { 0.0 }
    to_x[k] = to.x
    to_y[k] = if is_cut { to.y } else { 0.0 }
  }

  Segments { from_x, from_y, to_x, to_y, shell: faces.shell }
}

// Both faces at an edge pass its ends in the same order, so they get exactly the same spot.
inline fn cut(below: Vertex, above: Vertex, z: F64) -> Vertex {
  share = (z - below.z) / (above.z - below.z)
  Vertex { x: below.x + (above.x - below.x) * share, y: below.y + (above.y - below.y) * share, z }
}

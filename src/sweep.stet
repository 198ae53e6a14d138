// Places meshes on the screen, and cuts them into layers from the bottom up. It keeps a list of the
// triangles at the current height, so a layer never looks at the rest.
import parallel
import ./chains { Segments, lane_count }
import ./mesh { Mesh }
import ./patch
import ./printer { Printer, millimeters }
import ./raster { Raster }
import ./stencil { Stencil }

pub type Misfit = no_layers | too_tall | too_wide(model: (F64, F64), screen: (F64, F64))

pub Misfit is Shown {
  fn text(self) -> Text {
    match self {
      :no_layers => "the model is empty, or thinner than half a layer"
      :too_tall => "the model has more layers than a mask file can count"
      :too_wide(model, screen) =>
        "the model is {area_text(model)}, but the screen is {area_text(screen)}"
    }
  }
}

fn area_text(size: (F64, F64)) -> Text { "{size.0.to_fixed(3)} x {size.1.to_fixed(3)} mm" }

// x and y are in pixels. z is in layers, and is n halfway up layer n, where that layer is cut.
data Vertex { x: F64, y: F64, z: F64 }

// A triangle that's cut by the layers from `first` up to but not including `end`. Its corners are
// in order of height, and `is_reversed` says whether sorting them changed their direction.
data Face { corners: [u32; 3], is_reversed: Bool, first: u32, end: u32, solid: u32 }

// A face with its corners at hand, since it's read once for each layer.
data ActiveFace { face: Face, low: Vertex, middle: Vertex, high: Vertex }

pub type Sweep {
  screen: printer.Screen,
  vertices: List<Vertex>,
  faces: List<Face>,  // In order of their first layers.
  next_face: Size = 0,
  active: List<ActiveFace> = [],
  pub readonly next_layer: Int = 0,
  pub readonly layer_count: u32,
}

// The meshes are moved together, to the middle of the screen and down onto the plate.
pub fn Sweep.new(meshes: [Mesh], machine: Printer) -> Sweep {
  (low, high) = bounds(meshes) else fail Misfit.no_layers
  (pixel_x, pixel_y) = (millimeters(machine.pixel.x), millimeters(machine.pixel.y))
  (width, height) = (F64(machine.screen.width), F64(machine.screen.height))
  size = (high.x - low.x, high.y - low.y)
  if not fits(size.0 / pixel_x, width) or not fits(size.1 / pixel_y, height) {
    fail Misfit.too_wide(size, (width * pixel_x, height * pixel_y))
  }

  layer = millimeters(machine.layer)
  top = ((high.z - low.z) / layer - 0.5).ceil().to_int(0, u32.max_value()) else fail Misfit.too_tall
  if top == 0 { fail Misfit.no_layers }

  var vertices = List<Vertex>(), faces = List<Face>(), first_solid = u32(0)
  for model in meshes {
    for part in model.patches {
      offset = u32(vertices.size)
      for point in part.points {
        // The screen is seen from above, so the model's largest y is in its first row.
        vertices.push(Vertex {
          x: width / 2.0 + (F64(point.x) - (low.x + high.x) / 2.0) / pixel_x,
          y: height / 2.0 - (F64(point.y) - (low.y + high.y) / 2.0) / pixel_y,
          z: (F64(point.z) - low.z) / layer - 0.5,
        })
      }

      for patch.Face { corners: [a, b, c], .. } in part.faces {
        face =
          face_of([offset + a, offset + b, offset + c], first_solid + part.solid_at(a), vertices)
        if face.first < face.end { faces.push(face) }
      }
    }

    first_solid += u32(model.solid_count)
  }

  faces.sort_by_int(face => face.first)
  Sweep { screen: machine.screen, vertices, faces, layer_count: u32(top) }
}

// An STL file rounds its numbers, so a model may be too large by less than would change a gray.
fn fits(pixels: F64, side: F64) -> Bool { pixels <= side + 0.001 }

// The lowest and highest corners of a box around the triangles, in millimeters.
fn bounds(meshes: [Mesh]) -> (Vertex, Vertex)? {
  far = F64.infinity()
  var low = Vertex { x: far, y: far, z: far }, high = Vertex { x: -far, y: -far, z: -far }
  for model in meshes {
    for point in model.patches.flat_map(part => part.points) {
      (x, y, z) = (F64(point.x), F64(point.y), F64(point.z))
      low = Vertex { x: min(low.x, x), y: min(low.y, y), z: min(low.z, z) }
      high = Vertex { x: max(high.x, x), y: max(high.y, y), z: max(high.z, z) }
    }
  }

  if low.x <= high.x { (low, high) } else { none }
}

// A corner that's exactly at a cut counts as below it. So no cut ever lies in a face, and the two
// faces at an edge agree on whether it's cut.
fn face_of(triangle: [u32; 3], solid: u32, vertices: [Vertex]) -> Face {
  var corners = triangle, is_reversed = false
  for i in [0, 1, 0] {
    if vertices[corners[i]].z > vertices[corners[i + 1]].z {
      corners.swap(i, i + 1)
      is_reversed = not is_reversed
    }
  }

  Face {
    corners,
    is_reversed,
    first: first_cut_from(vertices[corners[0]]),
    end: first_cut_from(vertices[corners[2]]),
    solid,
  }
}

fn first_cut_from(vertex: Vertex) -> u32 {
  u32(vertex.z.ceil().to_int() else panic("the model's height was checked"))
}

pub fn Sweep.is_done(self) -> Bool { @next_layer == @layer_count }

// Returns the next layers, of which there are fewer than `count` only at the top of the model.
pub fn Sweep.advance(edit self, count: Size, notes_solid: Bool) -> List<Stencil> {
  first = @next_layer
  @next_layer = min(first + count, @layer_count)
  @active.retain(each => each.face.end > first)
  while @faces.get(@next_face) is some(face) and face.first < @next_layer {
    [low, middle, high] = face.corners
    @active.push(ActiveFace {
      face,
      low: @vertices[low],
      middle: @vertices[middle],
      high: @vertices[high],
    })

    @next_face += 1
  }

  parallel
    .filled_by((@next_layer - first).ceil_div(8), group => {
      var raster = Raster(@screen, notes_solid)
      start = first + group * 8
      List.filled_by(min(8, @next_layer - start), i => {
        for batch in outline(@active, start + i).chunks(chains.batch_size) { raster.add(batch) }
        raster.fill()
      })
    })
    .flatten()
}

fn outline(active: [ActiveFace], layer: Int) -> List<Segments> {
  z = F64(layer)
  var all = List<Segments>(), count = 0
  for ActiveFace { face, low, middle, high } in active {
    if not face.first <= layer < face.end { continue }
    long = cut(low, high, z)
    short = if z < middle.z { cut(low, middle, z) } else { cut(middle, high, z) }
    (from, to) = if face.is_reversed { (short, long) } else { (long, short) }
    all.grow_to(count / lane_count + 1, Segments {})
    edit segments = all[count / lane_count]
    k = count % lane_count
    (segments.from_x[k], segments.from_y[k]) = (from.x, from.y)
    (segments.to_x[k], segments.to_y[k], segments.solid[k]) = (to.x, to.y, face.solid)
    count += 1
  }

  all
}

data Spot { x: F64, y: F64 }

// Both faces at an edge pass its ends in the same order, so they get exactly the same spot.
inline fn cut(below: Vertex, above: Vertex, z: F64) -> Spot {
  share = (z - below.z) / (above.z - below.z)
  Spot { x: below.x + (above.x - below.x) * share, y: below.y + (above.y - below.y) * share }
}

// Places meshes on the screen, and cuts them into layers from the bottom up. It keeps a list of the
// triangles at the current height, so a layer never looks at the rest.
import parallel
import ../mask { Mask }
import ./mesh { Mesh }
import ../printer { Printer, millimeters }
import ./raster { Segment, Shell, ScreenPoint }
import ../shapes
import ./shells

pub type Misfit = no_layers | too_tall | too_wide(model: (F64, F64), screen: (F64, F64))

pub Misfit is Shown {
  fn text(self) -> Text {
    match self {
      :no_layers => "the model is empty, or thinner than half a layer"
      :too_tall => "the model has more layers than a mask file can count"
      :too_wide(model, screen) =>
        "the model is {area_text(model)}, but the screen is {area_text(screen)}"
    }
  }
}

fn area_text(size: (F64, F64)) -> Text { "{size.0.to_fixed(3)} x {size.1.to_fixed(3)} mm" }

// x and y are in pixels. z is in layers, and is n halfway up layer n, where that layer is cut.
data Vertex { x: F64, y: F64, z: F64 }

// A triangle that's cut by the layers from `first` up to but not including `end`. Its corners are
// in order of height, and `is_reversed` says whether sorting them changed their direction.
data Face { corners: [u32; 3], is_reversed: Bool, first: u32, end: u32, shell: u32 }

// A face with its corners at hand, since it's read once for each layer.
data ActiveFace { face: Face, low: Vertex, middle: Vertex, high: Vertex }

fn ActiveFace.of(face: Face, vertices: [Vertex]) -> ActiveFace {
  [low, middle, high] = face.corners
  ActiveFace { face, low: vertices[low], middle: vertices[middle], high: vertices[high] }
}

pub type Sweep {
  screen: printer.Screen,
  shells: List<Shell>,
  vertices: List<Vertex>,
  faces: List<Face>,  // In order of their first layers.
  next_face: Size = 0,
  active: List<ActiveFace> = [],
  pub readonly next_layer: Int = 0,
  pub readonly layer_count: u32,
}

// The meshes are moved together, to the middle of the screen and down onto the plate.
pub fn Sweep.new(meshes: [Mesh], machine: Printer) -> Sweep {
  (low, high) = bounds(meshes) else fail Misfit.no_layers
  (pixel_x, pixel_y) = (millimeters(machine.pixel.x), millimeters(machine.pixel.y))
  (width, height) = (F64(machine.screen.width), F64(machine.screen.height))
  size = (high.x - low.x, high.y - low.y)
  if not fits(size.0 / pixel_x, width) or not fits(size.1 / pixel_y, height) {
    fail Misfit.too_wide(size, (width * pixel_x, height * pixel_y))
  }

  layer = millimeters(machine.layer)
  top = ((high.z - low.z) / layer - 0.5).ceil().to_int(0, u32.max_value()) else fail Misfit.too_tall
  if top == 0 { fail Misfit.no_layers }

  var vertices = List<Vertex>(), faces = List<Face>(), all_shells = List<Shell>()
  for file, part in meshes {
    offset = u32(vertices.size)
    for point in part.points {
      // The screen is seen from above, so the model's largest y is in its first row.
      vertices.push(Vertex {
        x: width / 2.0 + (F64(point.x) - (low.x + high.x) / 2.0) / pixel_x,
        y: height / 2.0 - (F64(point.y) - (low.y + high.y) / 2.0) / pixel_y,
        z: (F64(point.z) - low.z) / layer - 0.5,
      })
    }

    own = List.filled_by(part.triangles.size, i => {
      [a, b, c] = part.triangles[i]
      face_of([a + offset, b + offset, c + offset], part.shells[i], vertices)
    })

    is_turned = if part.faces_in.has(true) {
      scan = Scan(own, vertices, 1.0)
      shells.to_turn(part.faces_in, (guests, hosts) => buried(guests, hosts, scan, own, vertices))
    } else {
      part.faces_in
    }

    for face in own.filter(face => face.first < face.end) {
      faces.push(Face {
        ..face,
        is_reversed: face.is_reversed != is_turned[face.shell],
        shell: u32(all_shells.size) + face.shell,
      })
    }

    for shell, is_inward in part.faces_in {
      all_shells.push(Shell { file: u32(file), is_cavity: is_inward != is_turned[shell] })
    }
  }

  faces.sort_by_int(face => face.first)
  Sweep { screen: machine.screen, shells: all_shells, vertices, faces, layer_count: u32(top) }
}

fn buried(guests: [u32], hosts: [u32], scan: Scan, faces: [Face], vertices: [Vertex]) -> List<u32> {
  within = guests.filter(shell => not scan.sticks_out(shell, other => hosts.has(other)))
  close = within.filter(shell => scan.is_close(shell, other => hosts.has(other)))
  doubted = close.filter(shell => scan.spots.any(around => around.has(shell)))
  finer = Scan(if doubted.is_empty() { [] } else { faces }, vertices, 2.0)
  within.filter(shell => {
    not close.has(shell)
      or doubted.has(shell)
        and not finer.sticks_out(shell, other => not doubted.has(other))
        and not finer.is_close(shell, other => not doubted.has(other))
  })
}

// A mesh in pixels and layers that are `scale` times smaller, with their middles at whole numbers.
// Those are a little off center, to miss the faces between solids.
data Scan {
  faces: List<ActiveFace>,
  rows: Map<(Int, Int), List<(F64, u32, Int)>> = Map(),  // The crossings in a layer and a row.
  spots: Set<List<u32>> = Set(),  // Each set of shells that's around some middle.
}

fn Scan.new(faces: [Face], vertices: [Vertex], scale: F64) -> Scan {
  scaled = vertices.map(at => Vertex {
    x: at.x * scale - 0.5031,
    y: at.y * scale - 0.5013,
    z: (at.z + 0.5) * scale - 0.5,
  })

  var scan = Scan {
    faces: faces.map(face => {
      (first, end) =
        (first_cut_from(scaled[face.corners[0]]), first_cut_from(scaled[face.corners[2]]))
      ActiveFace.of(Face { ..face, first, end }, scaled)
    }),
  }

  for layer in 0..Int(scan.faces.map(each => each.face.end).max() else 0) {
    for Segment { from, to, shell } in outline(scan.faces, layer) {
      (upper, lower, winding) = if from.y < to.y { (from, to, 1) } else { (to, from, -1) }
      for row in upper.y.to_int_clamped()..=lower.y.to_int_clamped() {
        y = F64(row)
        if not upper.y <= y < lower.y { continue }
        x = upper.x + (lower.x - upper.x) * ((y - upper.y) / (lower.y - upper.y))
        scan.rows.get_or_insert((layer, row), []).push((x, shell, winding))
      }
    }
  }

  // Only the first middle at or past each crossing can differ from the one before.
  for _, crossings in scan.rows {
    for (crossed, _, _) in crossings { scan.spots.add(shells_at(crossings, crossed.ceil())) }
  }

  scan
}

fn shells_at(crossings: [(F64, u32, Int)], middle: F64) -> List<u32> {
  var windings = Map<u32, Int>()
  for (x, shell, winding) in crossings {
    if x <= middle { windings.get_or_insert(shell, 0) += winding }
  }

  windings.filter_map((shell, winding) => if winding != 0 { shell } else { none }).sorted()
}

fn Scan.sticks_out(self, shell: u32, is_host: fn(u32) -> Bool) -> Bool {
  @spots.any(around => around.has(shell) and not around.any(is_host))
}

// Whether one of a shell's faces is within a step of a middle that's in no host.
fn Scan.is_close(self, shell: u32, is_host: fn(u32) -> Bool) -> Bool {
  // A spot that's exactly at a middle counts as before it.
  hair = 1e-9
  @faces.filter(each => each.face.shell == shell).any(each => {
    corners = [each.low, each.middle, each.high].map(at => (at.x, at.y, at.z))
    (xs, ys, zs) = (
      middles_near(corners.map(at => at.0)),
      middles_near(corners.map(at => at.1)),
      middles_near(corners.map(at => at.2)),
    )

    zs.any(z => ys.any(y => xs.any(x => {
      shapes.meets_cube(corners, (F64(x) + hair, F64(y) + hair, F64(z) + hair), 1.0)
        and not (@rows.get((z, y)) is some(crossings) and shells_at(crossings, F64(x)).any(is_host))
    })))
  })
}

fn middles_near(corners: [F64]) -> List<Int> {
  sorted = corners.map(at => at.ceil().to_int_clamped()).sorted()
  List.filled_by(sorted[2] - sorted[0] + 2, i => sorted[0] - 1 + i)
}

// An STL file rounds its numbers, so a model may be too large by less than would change a gray.
fn fits(pixels: F64, side: F64) -> Bool { pixels <= side + 0.001 }

// The lowest and highest corners of a box around the triangles, in millimeters.
fn bounds(meshes: [Mesh]) -> (Vertex, Vertex)? {
  far = F64.infinity()
  var low = Vertex { x: far, y: far, z: far }, high = Vertex { x: -far, y: -far, z: -far }
  for part in meshes {
    for point in part.points {
      (x, y, z) = (F64(point.x), F64(point.y), F64(point.z))
      low = Vertex { x: min(low.x, x), y: min(low.y, y), z: min(low.z, z) }
      high = Vertex { x: max(high.x, x), y: max(high.y, y), z: max(high.z, z) }
    }
  }

  if low.x <= high.x { (low, high) } else { none }
}

// A corner that's exactly at a cut counts as below it. So no cut ever lies in a face, and the two
// faces at an edge agree on whether it's cut.
fn face_of(triangle: mesh.Triangle, shell: u32, vertices: [Vertex]) -> Face {
  var corners = triangle, is_reversed = false
  for i in [0, 1, 0] {
    if vertices[corners[i]].z > vertices[corners[i + 1]].z {
      corners.swap(i, i + 1)
      is_reversed = not is_reversed
    }
  }

  Face {
    corners,
    is_reversed,
    first: first_cut_from(vertices[corners[0]]),
    end: first_cut_from(vertices[corners[2]]),
    shell,
  }
}

fn first_cut_from(vertex: Vertex) -> u32 {
  u32(vertex.z.ceil().to_int() else panic("the model's height was checked"))
}

// Leaves one file's faces, where they are.
pub fn Sweep.keep_only(edit self, file: Int) {
  @faces = @faces.filter(face => @shells[face.shell].file == file)
}

// Returns the next layers, of which there are fewer than `count` only at the top of the model.
pub fn Sweep.advance(edit self, count: Size) -> List<Mask> {
  first = @next_layer
  @next_layer = min(first + count, @layer_count)
  @active.retain(each => each.face.end > first)
  while @faces.get(@next_face) is some(face) and face.first < @next_layer {
    @active.push(ActiveFace.of(face, @vertices))
    @next_face += 1
  }

  parallel.filled_by(@next_layer - first, i => {
    raster.fill(outline(@active, first + i), @shells, @screen.width, @screen.height)
  })
}

fn outline(active: [ActiveFace], layer: Int) -> List<Segment> {
  z = F64(layer)
  var segments = List<Segment>()
  for ActiveFace { face, low, middle, high } in active {
    if not face.first <= layer < face.end { continue }
    long = cut(low, high, z)
    short = if z < middle.z { cut(low, middle, z) } else { cut(middle, high, z) }
    (from, to) = if face.is_reversed { (short, long) } else { (long, short) }
    segments.push(Segment { from, to, shell: face.shell })
  }

  segments
}

// Both faces at an edge pass its ends in the same order, so they get exactly the same spot.
inline fn cut(below: Vertex, above: Vertex, z: F64) -> ScreenPoint {
  share = (z - below.z) / (above.z - below.z)
  ScreenPoint { x: below.x + (above.x - below.x) * share, y: below.y + (above.y - below.y) * share }
}

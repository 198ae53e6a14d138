// Finds which of a mesh's shells lie within others, going by the middle of each pixel.
//
// A shell's corners can't tell that, since a strut may have all of them inside other solids. So the
// shells are cut as they will be for the print, with one scan line to a row.
import parallel
import ./patch { Heights, Patch, group_size }
import ./plate { Placement }
import ./region
import ./stl { Point }

// Returns whether each shell is a guest that has a pixel outside all of the hosts. The lists say
// which shells are which, and none is both.
pub fn exposed(
  patches: [Patch],
  guests: [Bool],
  hosts: [Bool],
  placement: Placement,
  layer_count: Int,
) -> List<Bool> {
  fits(patches, roles_of(guests, hosts), placement, layer_count).map(fit => fit is :exposed)
}

// Returns whether each shell is a guest that has some pixels, and all of them within the hosts.
pub fn enclosed(
  patches: [Patch],
  guests: [Bool],
  hosts: [Bool],
  placement: Placement,
  layer_count: Int,
) -> List<Bool> {
  fits(patches, roles_of(guests, hosts), placement, layer_count).map(fit => fit is :enclosed)
}

type Role = guest | host | neither

fn roles_of(guests: [Bool], hosts: [Bool]) -> List<Role> {
  List.filled_by(guests.size, shell => {
    if guests[shell] { Role.guest } else if hosts[shell] { Role.host } else { Role.neither }
  })
}

// A later case outweighs an earlier. A shell is unseen unless it's a guest with a pixel's middle in
// it.
type Fit = unseen | enclosed | exposed

const band_size = 16
const parts = 16

fn fits(patches: [Patch], roles: [Role], placement: Placement, layer_count: Int) -> List<Fit> {
  parallel.fold(
    layer_count.ceil_div(band_size),
    parts,
    List.filled(roles.size, Fit.unseen),
    (edit found, band) => {
      first = band * band_size
      scan_band(patches, roles, placement, first, min(first + band_size, layer_count), edit found)
    },
    (edit found, take more) => {
      for shell, fit in more {
        if Int(fit) > Int(found[shell]) { found[shell] = fit }
      }
    },
  )
}

fn scan_band(
  patches: [Patch],
  roles: [Role],
  placement: Placement,
  first: Int,
  end: Int,
  edit found: [Fit],
) {
  cuts = placement.cuts(first, end)
  guests = triangles_in(
    patches,
    placement,
    cuts,
    shell => roles[shell] is :guest and found[shell] is not :exposed,
  )
  if guests.is_empty() { return }

  hosts = triangles_in(patches, placement, cuts, shell => roles[shell] is :host)
  var crossings = List<Crossing>(), visits = List.filled(roles.size, Visit {})
  for layer in first..end {
    crossings.clear()
    for guest in guests {
      if found[guest.shell] is not :exposed {
        guest.cross(layer, 0, region.row_step, edit crossings)
      }
    }

    top = crossings.min_by(crossing => crossing.place)?.row() else continue
    bottom = crossings.max_by(crossing => crossing.place)?.row() else continue
    for host in hosts { host.cross(layer, top, bottom + 1, edit crossings) }
    crossings.sort_by_int(crossing => crossing.place)
    follow(crossings, roles, edit visits, edit found)
  }
}

// x and y are in pixels, and z is in layers.
data Vertex { x: F64, y: F64, z: F64 }

data Triangle { corners: [Vertex; 3], shell: u32 }

fn triangles_in(
  patches: [Patch],
  placement: Placement,
  cuts: Heights,
  is_wanted: fn(u32) -> Bool,
) -> List<Triangle> {
  var triangles = List<Triangle>()
  for part in patches {
    for group, heights in part.heights {
      if not heights.meets(cuts) { continue }
      for i, face in part.faces.chunk_up_to(group, group_size) {
        shell = part.solids[group * group_size + i]
        if not is_wanted(shell) { continue }
        [a, b, c] = part.corners(face)
        if Heights { low: min(a.z, min(b.z, c.z)), high: max(a.z, max(b.z, c.z)) }.meets(cuts) {
          corners = [placed(a, placement), placed(b, placement), placed(c, placement)]
          triangles.push(Triangle { corners, shell })
        }
      }
    }
  }

  triangles
}

fn placed(point: Point, placement: Placement) -> Vertex {
  Vertex { x: placement.x(point.x), y: placement.y(point.y), z: placement.z(point.z) }
}

// From the pixel at this place on, the middles are past one of a shell's faces.
data Crossing { place: u32, shell: u32, winding: i32 }

fn Crossing.row(self) -> Int { region.row(@place) }

// Adds its crossings in one layer, for the rows from `top` up to but not including `bottom`.
fn Triangle.cross(self, layer: Int, top: Int, bottom: Int, edit crossings: List<Crossing>) {
  [a, b, c] = @corners
  z = F64(layer)
  if not min(a.z, min(b.z, c.z)) <= z < max(a.z, max(b.z, c.z)) { return }

  // The cut is a line from its rising edge to its falling edge.
  var from = a, to = a
  for (start, end) in [(a, b), (b, c), (c, a)] {
    if start.z <= z < end.z { from = at_height(start, end, z) }
    if end.z <= z < start.z { to = at_height(end, start, z) }
  }

  (upper, lower, winding) = if from.y < to.y { (from, to, i32(1)) } else { (to, from, i32(-1)) }
  for y in max(pixel_from(upper.y), top)..min(pixel_from(lower.y), bottom) {
    x = upper.x + (lower.x - upper.x) * ((F64(y) + 0.5 - upper.y) / (lower.y - upper.y))
    crossings.push(Crossing { place: region.place(pixel_from(x), y), shell: @shell, winding })
  }
}

// Both faces at an edge pass its ends in the same order, so they get exactly the same spot.
fn at_height(below: Vertex, above: Vertex, z: F64) -> Vertex {
  share = (z - below.z) / (above.z - below.z)
  Vertex { x: below.x + (above.x - below.x) * share, y: below.y + (above.y - below.y) * share, z }
}

// The first column or row whose middle is at or past a spot.
fn pixel_from(at: F64) -> Int {
  (at - 0.5).ceil().to_int(0, u16.max_value()) else panic("the model fits the screen")
}

// How many times a shell winds around the current pixel. For a guest, it has the place where that
// last rose from zero, and how many pixels outside the hosts had been passed by then.
data Visit { winding: Int = 0, start: u32 = 0, open_before: Int = 0 }

// The crossings are in order. Shells are closed, so the windings are back at zero after each row.
fn follow(crossings: [Crossing], roles: [Role], edit visits: [Visit], edit found: [Fit]) {
  var hosts_around = 0, open = 0, last = u32(0)
  for Crossing { place, shell, winding } in crossings {
    if hosts_around == 0 { open += place - last }
    last = place

    edit visit = visits[shell]
    enters = visit.winding == 0
    visit.winding += winding
    leaves = visit.winding == 0
    if roles[shell] is :host {
      hosts_around += Int(enters) - Int(leaves)
    } else if enters {
      (visit.start, visit.open_before) = (place, open)
    } else if leaves and place > visit.start and found[shell] is not :exposed {
      found[shell] = if open > visit.open_before { :exposed } else { :enclosed }
    }
  }
}

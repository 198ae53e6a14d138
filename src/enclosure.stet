// Finds which of a mesh's shells are buried in others, going by the middle of each pixel.
//
// A shell's corners can't tell that, since a strut may have all of them inside other solids. So the
// shells are cut as they will be for the print, with one scan line to a row.
import parallel
import ./interior { Interior, Run, Span, Spot, Window, middle_from }
import ./meshlet { Heights, Meshlet, group_size }
import ./plate { Placement }
import ./stl { Point }

// Returns whether each shell is a guest that lies within the hosts, and nowhere reaches the surface
// of the mesh. The lists say which shells are which, and none is both.
pub fn buried(
  meshlets: [Meshlet],
  guests: [Bool],
  hosts: [Bool],
  placement: Placement,
  layer_count: Int,
) -> List<Bool> {
  found = fits(meshlets, roles_of(guests, hosts), placement, layer_count, fit => fit.sticks_out)

  // One that's close to its hosts' surface may be covered there by some other shell. Or it may have
  // a pixel's thickness of wall on a slope, which takes pixels of half the size to see.
  doubted = found.map(fit => fit.has_pixel and fit.is_close and not fit.sticks_out)
  roles = doubted.map(is_doubted => if is_doubted { Role.guest } else { Role.host })
  finer = fits(meshlets, roles, halved(placement), 2 * layer_count + 1, fit => not fit.is_clear())
  List.filled_by(guests.size, shell => {
    guests[shell] and (if doubted[shell] { finer[shell] } else { found[shell] }).is_clear()
  })
}

fn halved(placement: Placement) -> Placement {
  Placement {
    ..placement,
    pixel_x: placement.pixel_x / 2.0,
    pixel_y: placement.pixel_y / 2.0,
    layer: placement.layer / 2.0,
    half_width: placement.half_width * 2.0,
    half_height: placement.half_height * 2.0,
  }
}

type Role = guest | host | neither

fn roles_of(guests: [Bool], hosts: [Bool]) -> List<Role> {
  List.filled_by(guests.size, shell => {
    if guests[shell] { Role.guest } else if hosts[shell] { Role.host } else { Role.neither }
  })
}

// What has been seen of a guest.
data Fit {
  has_pixel: Bool = false,   // A pixel's middle is in it.
  sticks_out: Bool = false,  // One that's outside the hosts is in it.
  is_close: Bool = false,    // One that's outside them is within a pixel of it, along every axis.
}

fn Fit.is_clear(self) -> Bool { not @sticks_out and not @is_close }

const band_size = 16
const parts = 16

// Once a guest is settled, no more of it is looked at.
fn fits(
  meshlets: [Meshlet],
  roles: [Role],
  placement: Placement,
  layer_count: Int,
  is_settled: pure fn(Fit) -> Bool,
) -> List<Fit> {
  // The bands go from the empty layer below the model to the one above, and each starts with the
  // last layer of the one before.
  parallel.fold(
    if roles.has(:guest) { (layer_count + 1).ceil_div(band_size) } else { 0 },
    parts,
    List.filled(roles.size, Fit {}),
    (edit found, band) => {
      first = band * band_size - 1
      scan_band(meshlets, roles, placement, first, first + band_size, is_settled, edit found)
    },
    (edit found, take more) => {
      for shell, edit fit in found {
        fit.has_pixel |= more[shell].has_pixel
        fit.sticks_out |= more[shell].sticks_out
        fit.is_close |= more[shell].is_close
      }
    },
  )
}

fn scan_band(
  meshlets: [Meshlet],
  roles: [Role],
  placement: Placement,
  first: Int,
  last: Int,
  is_settled: fn(Fit) -> Bool,
  edit found: [Fit],
) {
  cuts = placement.cuts(first, last + 1)
  var guests = triangles_in(
    meshlets,
    placement,
    cuts,
    shell => roles[shell] is :guest and not is_settled(found[shell]),
  )
  if guests.is_empty() { return }

  hosts = triangles_in(meshlets, placement, cuts, shell => roles[shell] is :host)
  bounds = Window.of_layers(first, last).around(guests.flat_map(guest => guest.spots()))
  var crossings = List<Crossing>(), visits = List.filled(roles.size, Visit {})
  var runs = List<Run>()
  for layer in bounds.low[2]..=bounds.high[2] {
    crossings.clear()
    for guest in guests { guest.cross(layer, bounds, edit crossings) }
    for host in hosts { host.cross(layer, bounds, edit crossings) }
    crossings.sort_by_int(crossing => crossing.place)
    follow(crossings, layer, roles, edit visits, edit found, edit runs)
    guests.retain(guest => not is_settled(found[guest.shell]))
    if guests.is_empty() { return }
  }

  var inside = Interior(bounds, runs)
  for guest in guests {
    edit fit = found[guest.shell]
    fit.is_close = fit.is_close or not inside.surrounds(guest.spots())
  }
}

// x and y are in pixels, and z is in layers. The pixels' middles are at whole numbers.
data Vertex { x: F64, y: F64, z: F64 }

data Triangle { corners: [Vertex; 3], shell: u32 }

fn Triangle.spots(self) -> [Spot; 3] {
  [a, b, c] = @corners
  [[a.x, a.y, a.z], [b.x, b.y, b.z], [c.x, c.y, c.z]]
}

fn triangles_in(
  meshlets: [Meshlet],
  placement: Placement,
  cuts: Heights,
  is_wanted: fn(u32) -> Bool,
) -> List<Triangle> {
  var triangles = List<Triangle>()
  for part in meshlets {
    for group, heights in part.heights {
      if not heights.meets(cuts) { continue }
      for i, face in part.faces.chunk_up_to(group, group_size) {
        shell = part.shells[group * group_size + i]
        if not is_wanted(shell) { continue }
        [a, b, c] = part.corners(face)
        if Heights { low: min(a.z, min(b.z, c.z)), high: max(a.z, max(b.z, c.z)) }.meets(cuts) {
          corners = [placed(a, placement), placed(b, placement), placed(c, placement)]
          triangles.push(Triangle { corners, shell })
        }
      }
    }
  }

  triangles
}

// Where in a pixel its middle is taken to be. A face between two solids often goes through the true
// middles, and each solid rounds it in its own way, so those could seem to be in neither.
const middle_x = 0.5031
const middle_y = 0.5013

fn placed(point: Point, placement: Placement) -> Vertex {
  Vertex {
    x: placement.x(point.x) - middle_x,
    y: placement.y(point.y) - middle_y,
    z: placement.z(point.z),
  }
}

// A place is a row times this, plus a column. There's room for the widest screen's pixels, halved.
const row_step = 1 << 17

// From the pixel at this place on, the middles are past one of a shell's faces.
data Crossing { place: Size, shell: u32, winding: i32 }

// Adds its crossings in one layer, for a window's rows.
fn Triangle.cross(self, layer: Int, window: Window, edit crossings: List<Crossing>) {
  [a, b, c] = @corners
  z = F64(layer)
  if not min(a.z, min(b.z, c.z)) <= z < max(a.z, max(b.z, c.z)) { return }

  // The cut is a line from its rising edge to its falling edge.
  var from = a, to = a
  for (start, end) in [(a, b), (b, c), (c, a)] {
    if start.z <= z < end.z { from = at_height(start, end, z) }
    if end.z <= z < start.z { to = at_height(end, start, z) }
  }

  (upper, lower, winding) = if from.y < to.y { (from, to, i32(1)) } else { (to, from, i32(-1)) }
  for y in max(middle_from(upper.y), window.low[1])..min(middle_from(lower.y), window.high[1] + 1) {
    x = upper.x + (lower.x - upper.x) * ((F64(y) - upper.y) / (lower.y - upper.y))
    crossings.push(Crossing { place: y * row_step + middle_from(x), shell: @shell, winding })
  }
}

// Both faces at an edge pass its ends in the same order, so they get exactly the same spot.
fn at_height(below: Vertex, above: Vertex, z: F64) -> Vertex {
  share = (z - below.z) / (above.z - below.z)
  Vertex { x: below.x + (above.x - below.x) * share, y: below.y + (above.y - below.y) * share, z }
}

// How many times a shell winds around the current pixel. For a guest, it has the place where that
// last rose from zero, and how many pixels outside the hosts had been passed by then.
data Visit { winding: Int = 0, start: Size = 0, open_before: Int = 0 }

// The crossings are in order. Shells are closed, so the windings are back at zero after each row.
fn follow(
  crossings: [Crossing],
  layer: Int,
  roles: [Role],
  edit visits: [Visit],
  edit found: [Fit],
  edit runs: List<Run>,
) {
  var hosts_around = 0, open = 0, last = 0, entered = 0
  for Crossing { place, shell, winding } in crossings {
    if hosts_around == 0 { (open, entered) = (open + place - last, place) }
    last = place

    edit visit = visits[shell]
    enters = visit.winding == 0
    visit.winding += winding
    leaves = visit.winding == 0
    if roles[shell] is :host {
      hosts_around += Int(enters) - Int(leaves)
      if hosts_around == 0 {
        span = Span { start: u32(entered % row_step), end: u32(place % row_step) }
        runs.push(Run { span, y: i32(place / row_step), layer })
      }
    } else if enters {
      (visit.start, visit.open_before) = (place, open)
    } else if leaves {
      found[shell].has_pixel |= place > visit.start
      found[shell].sticks_out |= open > visit.open_before
    }
  }
}

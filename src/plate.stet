// Places meshes on the screen. Their points stay in millimeters until they're cut.
import ./mesh { Mesh }
import ./meshlet { Cuboid, Heights }
import ./printer { Printer, millimeters }
import ./stl { Point }
import ./windings { Shell }

pub type Misfit = too_tall | too_wide(model: (F64, F64), screen: (F64, F64))

pub Misfit is Shown {
  fn text(self) -> Text {
    match self {
      :too_tall => "the model has more layers than a mask file can count"
      :too_wide(model, screen) =>
        "the model is {area_text(model)}, but the screen is {area_text(screen)}"
    }
  }
}

fn area_text(size: (F64, F64)) -> Text { "{size.0.to_fixed(3)} x {size.1.to_fixed(3)} mm" }

pub type Plate {
  pub readonly meshes: List<Mesh>,
  // Those of every file in turn. A shell's number in the print is its index here.
  pub readonly shells: List<Shell>,
  pub readonly machine: Printer,
  pub readonly placement: Placement,
  pub readonly layer_count: u32,  // It's 0 if the model is empty, or thinner than half a layer.
}

// The model's middle and its bottom, and the sizes of a pixel, a layer and half the screen.
pub data Placement {
  middle_x: F64,
  middle_y: F64,
  bottom: F64,
  pixel_x: F64,
  pixel_y: F64,
  layer: F64,
  half_width: F64,
  half_height: F64,
}

// In pixels from the screen's left border.
pub inline fn Placement.x(self, x: F32) -> F64 { @half_width + (F64(x) - @middle_x) / @pixel_x }

// The screen is seen from above, so the model's largest y is in its first row.
pub inline fn Placement.y(self, y: F32) -> F64 { @half_height - (F64(y) - @middle_y) / @pixel_y }

// In layers. It's n halfway up layer n, where that layer is cut.
pub inline fn Placement.z(self, z: F32) -> F64 { (F64(z) - @bottom) / @layer - 0.5 }

// The lowest and highest cuts of the layers from `first` up to but not including `end`.
pub fn Placement.cuts(self, first: Int, end: Int) -> Heights {
  Heights { low: @cut_height(first), high: @cut_height(end - 1) }
}

// The greatest height in the model's own terms that's at or below a layer's cut. A corner that's
// exactly at a cut counts as below it. So no cut ever lies in a face, and the two faces at an edge
// agree on whether it's cut.
fn Placement.cut_height(self, layer: Int) -> F32 {
  var low = F32(@bottom).ordered_bits(), high = F32.infinity().ordered_bits()
  while high - low > 1 {
    middle = low + (high - low) / 2
    if @z(F32.from_ordered_bits(middle)) <= F64(layer) { low = middle } else { high = middle }
  }

  F32.from_ordered_bits(low)
}

// The meshes are moved together, to the middle of the screen and down onto the plate.
pub fn Plate.new(take meshes: List<Mesh>, machine: Printer) -> Plate {
  var box = Cuboid {}
  for joined in meshes { box = box.joined(joined.box()) }

  // A model with no triangles takes no room.
  origin = Point { x: 0.0, y: 0.0, z: 0.0 }
  (low, high) = if box.is_empty() { (origin, origin) } else { (box.low, box.high) }

  (pixel_x, pixel_y) = (millimeters(machine.pixel.x), millimeters(machine.pixel.y))
  (width, height) = (F64(machine.screen.width), F64(machine.screen.height))
  size = (F64(high.x) - F64(low.x), F64(high.y) - F64(low.y))
  if not fits(size.0 / pixel_x, width) or not fits(size.1 / pixel_y, height) {
    fail Misfit.too_wide(size, (width * pixel_x, height * pixel_y))
  }

  placement = Placement {
    middle_x: (F64(low.x) + F64(high.x)) / 2.0,
    middle_y: (F64(low.y) + F64(high.y)) / 2.0,
    bottom: low.z,
    pixel_x,
    pixel_y,
    layer: millimeters(machine.layer),
    half_width: width / 2.0,
    half_height: height / 2.0,
  }

  top = placement.z(high.z).ceil().to_int(0, u32.max_value()) else fail Misfit.too_tall
  if top > 0 {
    for edit joined in meshes { joined.sort_into_solids(placement, top) }
  }

  Plate { shells: shells_of(meshes), meshes, machine, placement, layer_count: u32(top) }
}

fn shells_of(meshes: [Mesh]) -> List<Shell> {
  var shells = List<Shell>()
  for file, joined in meshes {
    for is_cavity in joined.faces_in { shells.push(Shell { file: u32(file), is_cavity }) }
  }

  shells
}

// A file's own shells are numbered from this on.
pub fn Plate.first_shell(self, file: Int) -> u32 {
  u32(@shells.partition_point(shell => shell.file < file))
}

// The first layer that's cut at or above one of the model's corners.
pub fn Plate.first_cut_from(self, z: F32) -> Int {
  @placement.z(z).ceil().to_int() else panic("the model's height was checked")
}

// An STL file rounds its numbers, so a model may be too large by less than would change a gray.
fn fits(pixels: F64, side: F64) -> Bool { pixels <= side + 0.001 }

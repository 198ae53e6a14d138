// The printer's screen, and the size of the block of resin that one pixel hardens.
import ./mask

pub type Millimeters = Decimal(6)

// The limit keeps the squares of lengths, in nanometers, within an Int.
pub type Length = Millimeters where 0 < it <= 1000, "has to be above 0 and at most 1000 mm"

pub type Side = u16 where it > 0

pub data Screen { width: Side, height: Side }

pub Screen is Shown {
  fn text(self) -> Text { "{@width}x{@height}" }
}

pub Screen is FromText {
  misfit = "has to be WIDTHxHEIGHT, each from 1 to 65535"

  fn read(text: Str) -> Screen? {
    (width, height) = text.cut('x')
    Screen { width: try side_of(width), height: try side_of(try height) }
  }
}

fn side_of(text: Str) -> Side? { Side.of(try u16.of(try text.parse_digits(10))) }

// Many screens have pixels that aren't square.
pub data Pixel { x: Length, y: Length }

pub Pixel is Shown {
  fn text(self) -> Text {
    if @x == @y { length_text(@x) } else { "{length_text(@x)}x{length_text(@y)}" }
  }
}

pub Pixel is FromText {
  misfit = "has to be SIZE or WIDTHxHEIGHT, above 0 and at most 1000 mm"

  fn read(text: Str) -> Pixel? {
    (x, y) = text.cut('x')
    Pixel { x: try length_of(x), y: try length_of(y else x) }
  }
}

fn length_of(text: Str) -> Length? { Length.of(try Millimeters.read(text)) }

pub fn length_text(length: Length) -> Text { length.text().without_trailing_zeros() }

pub fn millimeters(length: Length) -> F64 { F64(length.units) / 1e6 }

pub data Printer { screen: Screen, pixel: Pixel, layer: Length }

// The resin that's hardened by a sum of grays. A gray pixel counts for its share of a white one.
pub fn Printer.milliliters(self, exposure: i128) -> F64 {
  block = millimeters(@pixel.x) * millimeters(@pixel.y) * millimeters(@layer)
  F64(exposure) / F64(mask.white) * block / 1000.0
}

// Whether this many pixels take up at least a cubic millimeter.
pub fn Printer.fills_cubic_millimeter(self, pixels: Int) -> Bool {
  block = i128(@pixel.x.units) * @pixel.y.units * @layer.units
  cube: i128 = 1_000_000_000_000_000_000
  pixels > (cube - 1) / block
}

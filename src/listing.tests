import ./printer { Length, Pixel, Screen }
import ./region
import ./report

fn machine(x: Length, y: Length, layer: Length) -> Printer {
  Printer { screen: Screen { width: 4000, height: 4000 }, pixel: Pixel { x, y }, layer }
}

fn pocket(layer: Int, x: Int, y: Int, pixels: Int) -> Group {
  Group { first: Voxel { layer, place: region.place(x, y) }, top: 1233, pixels }
}

test "pockets are listed by their first pixels, and those under a cubic millimeter only counted" {
  var listing = Listing(machine(0.1, 0.1, 0.1))
  listing.add(pocket(1233, 1, 1, 1000))
  listing.add(pocket(4, 1, 3000, 2_000_000_000))
  listing.add(pocket(4, 2000, 2, 1001))
  listing.add(pocket(2, 5, 5, 999))
  expect report.list_text("pockets", listing).lines() == [
    "pockets: 4 (2000.003000 ml)",
    "layers 5-1234: 0.001001 ml at (2000, 2)",
    "layers 5-1234: 2000.000000 ml at (1, 3000)",
    "layers 1234-1234: 0.001000 ml at (1, 1)",
  ]
}

test "a cubic millimeter is exact, for the largest pixels and the smallest" {
  expect machine(1000, 1000, 1000).fills_cubic_millimeter(Int.max_value())
  expect machine(0.000001, 0.000001, 0.000001).fills_cubic_millimeter(1_000_000_000_000_000_000)
  expect not machine(0.000001, 0.000001, 0.000001).fills_cubic_millimeter(999_999_999_999_999_999)
  expect machine(0.3, 1, 1).fills_cubic_millimeter(4)
  expect not machine(0.3, 1, 1).fills_cubic_millimeter(3)
}

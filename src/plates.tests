// Puts the tests' shells on small plates, and reads back which way they face and what prints.
import ./band { Walker }
import ./grids
import ./mesh { Mesh }
import ./plate { Plate }
import ./printer { Pixel, Printer, Screen }
import ./shapes
import ./stl { Facet }
import ./sweep { Sweep }

pub fn plate_of(facets: [Facet]) -> Plate {
  Plate([Mesh(facets)], Printer {
    screen: Screen { width: 80, height: 80 },
    pixel: Pixel { x: 0.4, y: 0.4 },
    layer: 0.4,
  })
}

// Each shell counts by the way that it faces, and overlaps count twice.
pub fn signed_volume(facets: [Facet]) -> F64 {
  shapes.volume(shapes.facets_of(plate_of(facets).meshes[0]))
}

pub const side = 14

const screen = Screen { width: side, height: side }

// The files' corners are whole numbers from 0 to `side`.
pub fn unit_plate(files: [List<Facet>]) -> Plate {
  Plate(files.map(facets => Mesh(facets)), Printer {
    screen,
    pixel: Pixel { x: 1, y: 1 },
    layer: 1,
  })
}

pub fn printed(facets: [Facet]) -> List<grids.Grid> { printed_together([copy facets]) }

pub fn printed_together(files: [List<Facet>]) -> List<grids.Grid> {
  model = unit_plate(files)
  var walker = Walker(), sweep = Sweep(model, none)
  slopes = walker.band(model, 0, side)
  sweep.layers(model, slopes, 0, side).map(layer => grids.drawn(layer, screen))
}

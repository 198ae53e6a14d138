import random
import ./printer { Pixel, Printer, Screen }
import ./shapes
import ./stl { Facet }

fn plate_of(models: [List<Facet>]) -> Plate {
  machine = Printer {
    screen: Screen { width: 20, height: 20 },
    pixel: Pixel { x: 1, y: 1 },
    layer: 0.25,
  }

  Plate(models.map(facets => Mesh(facets)), machine)
}

// In its own direction, from its least corner.
fn key_of(facet: Facet, is_reversed: Bool) -> List<(u32, u32, u32)> {
  var corners = facet.map(corner => (corner.x.bits(), corner.y.bits(), corner.z.bits()))
  if is_reversed { corners.reverse() }
  corners.rotate_left(corners.find_min_by(corner => corner) else 0)
  corners
}

test "a band has each face that reaches into it, once" (seed: u32) {
  var rng = random.new(seed), walker = Walker()
  model = plate_of(shapes.jumble(edit rng, 16.0))
  facets = model.meshes.flat_map(joined => shapes.facets_of(joined))
  for _ in 0..3 {
    first = rng.below(model.layer_count)
    end = rng.between(first + 1, model.layer_count)
    expected = facets.filter(facet => {
      heights = facet.map(corner => model.placement.z(corner.z)).sorted_by(z => z)
      heights[0] <= F64(end - 1) and heights[2] > F64(first) and heights[0] < heights[2]
    })

    slopes = walker.band(model, first, end)
    expect slopes.all(slope => slope.corners.is_sorted_by(corner => corner.z))
    expect slopes.map(slope => key_of(slope.corners, slope.is_reversed)).sorted()
      == expected.map(facet => key_of(facet, false)).sorted()
  }
}

test "nearly every face that a layer cuts shares an edge with the one before, in any file order" {
  var rng = random.new(1)
  var facets = shapes.lump(edit rng, (0.0, 0.0, 0.0), (8.0, 8.0, 8.0), 30, 0.02)
  rng.shuffle(edit facets)
  model = plate_of([facets])
  var walker = Walker()
  slopes = walker.band(model, 16, 48)
  for layer in 16..48 {
    cut = slopes.filter(slope => slope.heights().meets(model.placement.cuts(layer, layer + 1)))
    breaks = List
      .filled_by(cut.size - 1, i => i)
      .count(i => cut[i].corners.count(corner => cut[i + 1].corners.has(corner)) < 2)
    expect cut.size >= 120 and breaks <= 4
  }
}

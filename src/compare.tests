// Compares whole runs of the command with the plain slicer.
import random
import server/scenarios { read_file_bytes }
import ./plain/print
import ./printer { Length, Millimeters, Pixel, Printer, Screen }
import ./shapes
import ./stl { Facet }
import ./tool { slice_files, with_tool }

fn check_print(
  models: [List<Facet>],
  machine: Printer,
  wall: Length?,
  drain: Length? = none,
  speck: Int? = none,
) {
  expected = print.of(models, machine, wall, drain, speck)
  unlit = print.first_unlit(models, machine)
  with_tool(() => {
    options = "--screen {machine.screen} --pixel {machine.pixel} --layer {machine.layer}"
    hollowing = if wall is some(thickness) { " --wall {thickness}" } else { "" }
    draining = if drain is some(diameter) { " --drain {diameter}" } else { "" }
    sifting = if speck is some(most) { " --speck {most}" } else { "" }
    files = models.map(facets => shapes.binary_stl(facets))
    result = slice_files(files, "{options}{hollowing}{draining}{sifting}")
    if unlit is some(file) {
      expect result.exit_code == 1 and result.stdout == ""
      expect result.stderr.starts_with("resin: {file}.stl: it would light no pixel")
      expect read_file_bytes("out/masks.rle") is none
      return
    }

    expect result.stdout == expected.report
    expect read_file_bytes("out/masks.rle") == expected.masks
    for (layer, picture) in expected.pictures {
      expect read_file_bytes("out/islands-{layer.zero_pad(5)}.png") == picture
    }
  })
}

test "a jumble of shells gives the plain slicer's files" (seed: u32) with scenarios {
  set_time_limit(120s)
  var rng = random.new(seed)
  machine = Printer {
    screen: Screen { width: u16(rng.between(160, 170)), height: u16(rng.between(40, 44)) },
    pixel: Pixel { x: 0.1, y: 0.4 },
    layer: Millimeters.units(rng.between(2, 8) * 62_500),
  }

  wall: Length? = if rng.chance(0.6) { Millimeters.units(rng.between(1, 2_500_000)) } else { none }
  check_print(shapes.jumble(edit rng, 16.0), machine, wall)
}

test "and so does one that's drained" (seed: u32) with scenarios {
  set_time_limit(120s)
  var rng = random.new(seed)
  machine = Printer {
    screen: Screen { width: u16(rng.between(40, 44)), height: u16(rng.between(32, 36)) },
    pixel: Pixel { x: 0.4, y: 0.5 },
    layer: Millimeters.units(rng.between(4, 8) * 62_500),
  }

  wall = Millimeters.units(rng.between(1, 1_200_000))
  drain = Millimeters.units(rng.between(1, 4_000_000))
  check_print(shapes.jumble(edit rng, 16.0), machine, wall, drain)
}

test "and one whose specks are left out" (seed: u32) with scenarios {
  set_time_limit(120s)
  var rng = random.new(seed)
  machine = Printer {
    screen: Screen { width: 40, height: 32 },
    pixel: Pixel { x: 0.4, y: 0.5 },
    layer: Millimeters.units(rng.between(4, 8) * 62_500),
  }

  wall: Length? = if rng.chance(0.7) { Millimeters.units(rng.between(1, 1_200_000)) } else { none }
  drain: Length? = if wall is not none and rng.chance(0.7) {
    Millimeters.units(rng.between(1, 4_000_000))
  } else {
    none
  }

  speck = rng.between(1, if rng.chance(0.8) { 30 } else { 1000 })
  check_print(shapes.jumble(edit rng, 16.0), machine, wall, drain, speck)
}

// A box or a lump, which may be so thin or small that it falls between the cuts or the scan lines,
// or rounds to black.
fn any_scrap(edit rng: random.Rng) -> List<Facet> {
  (x, y, z) = (2.0 + rng.float() * 12.0, 2.0 + rng.float() * 12.0, 2.0 + rng.float() * 12.0)
  [dx, dy, dz] = List.filled_by(3, _ => {
    if rng.chance(0.7) { 2.0 * rng.float() } else { F64(0.001).pow(rng.float()) / 4.0 }
  }) else panic("there are three")

  facets = if rng.chance(0.5) {
    shapes.box((x - dx, y - dy, z - dz), (x + dx, y + dy, z + dz))
  } else {
    shapes.lump(edit rng, (x, y, z), (dx, dy, dz), 3, 0.2)
  }

  if rng.chance(0.15) { shapes.double_sided(facets) } else { facets }
}

test "a print is accepted just if each of its files lights a pixel by itself" (seed: u32)
    with scenarios {
  set_time_limit(120s)
  var rng = random.new(seed)
  machine = Printer {
    screen: Screen { width: 20, height: 16 },
    pixel: Pixel { x: 0.8, y: 1 },
    layer: Millimeters.units(rng.between(2, 8) * 62_500),
  }

  var models = shapes.jumble(edit rng, 16.0)
  for _ in 0..rng.between(1, 3) {
    count = if rng.chance(0.05) { 0 } else { rng.between(1, 2) }
    models.push(List.filled_by(count, _ => any_scrap(edit rng)).flatten())
  }

  rng.shuffle(edit models)
  check_print(models, machine, none)
}

const lamp: [u8] = embed "../examples/lamp.stl"

test "so does the example" with scenarios {
  machine = Printer {
    screen: Screen { width: 200, height: 150 },
    pixel: Pixel { x: 0.2, y: 0.25 },
    layer: 0.2,
  }

  check_print([stl.read(lamp)], machine, 2)
}

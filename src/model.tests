// Compares whole runs of the command with a slow model that's written from SPEC.md.
import random
import server/scenarios { read_file_bytes }
import ./grids { Grid }
import ./mask_file
import ./plain/air
import ./printer { Pixel, Printer, Screen }
import ./shapes
import ./tool { slice_files, with_tool }

// A box's x and y are in quarters of a pixel, and its z is in layers.
data Block { low: [Int; 3], high: [Int; 3] }

const screen = Screen { width: 12, height: 10 }
const layer_count = 36  // This is more than one band.
const extent = [48, 40, layer_count]

// The size of a pixel, in eighths of a millimeter, which floats hold exactly.
const steps = [4, 5, 2]
const machine = Printer { screen, pixel: Pixel { x: 0.5, y: 0.625 }, layer: 0.25 }

// The first two pin the model to the screen's corners, so that centering doesn't move it.
fn random_blocks(edit rng: random.Rng) -> List<Block> {
  var blocks: List<Block> = [
    Block { low: [0, 0, 0], high: [1, 1, 1] },
    Block { low: [extent[0] - 1, extent[1] - 1, extent[2] - 1], high: extent },
  ]

  for _ in 0..rng.between(1, 5) {
    var low = [0; 3], high = [0; 3]
    for axis, end in extent {
      size = rng.between(if blocks.size == 2 { end * 2 / 3 } else { 1 }, end)
      low[axis] = rng.between(0, end - size)
      high[axis] = low[axis] + size
    }

    blocks.push(Block { low, high })
  }

  blocks
}

fn corner(at: [Int; 3]) -> shapes.Corner {
  (F64(at[0] * steps[0]) / 32.0, F64(at[1] * steps[1]) / -32.0, F64(at[2] * steps[2]) / 8.0)
}

// Counts the sixteenths of each pixel that are in any block.
fn covered(blocks: [Block], z: Int) -> List<List<Int>> {
  here = blocks.filter(block => block.low[2] <= z < block.high[2])
  var counts = List.filled(screen.height, List.filled(screen.width, 0))
  for y in 0..extent[1] {
    for x in 0..extent[0] {
      if here.any(
        block => block.low[0] <= x < block.high[0] and block.low[1] <= y < block.high[1]
      ) {
        counts[y / 4][x / 4] += 1
      }
    }
  }

  counts
}

fn layers_in(file: [u8]) -> List<Grid> {
  var rest = file[mask_file.header_size..], layers = List<Grid>()
  while mask_file.layer_size(rest) is some(size) {
    layer = mask_file.decode_layer(rest[..size], screen) else panic("a layer is damaged")
    layers.push(grids.pixels(layer, screen.width))
    rest = rest[size..]
  }

  layers
}

fn island_lines(layers: [Grid]) -> List<Text> {
  var lines = List<Text>()
  for z in 1..layers.size {
    for patch in grids.floating_patches(layers[z], layers[z - 1]) {
      (xs, ys) = (patch.map(pixel => pixel.0).sorted(), patch.map(pixel => pixel.1).sorted())
      box = "{xs[patch.size - 1] - xs[0] + 1}x{ys[patch.size - 1] - ys[0] + 1}"
      size = patch.size.with_noun("pixel").replace(",", "")
      lines.push("layer {z + 1}: {size} in a {box} box at ({xs[0]}, {ys[0]})")
    }
  }

  lines
}

test "overlapping blocks give the model's masks, volume, islands and pockets" (seed: u32)
    with scenarios {
  set_time_limit(120s)
  var rng = random.new(seed)
  blocks = random_blocks(edit rng)
  wall = rng.between(1, 12)
  solid = List.filled_by(
    layer_count,
    z => covered(blocks, z).map(row => row.map(count => u8((count * 255 + 8) / 16))),
  )
  expected = List.filled_by(layer_count, z => grids.hollowed(solid, z, wall, steps))

  // With y mirrored, a box comes out inside out. Half of the files are left that way.
  files = blocks.map(block => {
    facets = shapes.box(corner(block.low), corner(block.high))
    shapes.binary_stl(if rng.chance(0.5) { facets } else { shapes.inside_out(facets) })
  })

  with_tool(() => {
    options = "--screen {screen} --pixel 0.5x0.625 --layer 0.25 --wall {F64(wall) / 8.0}"
    result = slice_files(files, options)
    expect layers_in(read_file_bytes("out/masks.rle") else panic("there are no masks")) == expected

    report = result.stdout.lines()
    islands = island_lines(expected)
    expect result.exit_code == 0 and report[0] == "layers: {layer_count}"
    pockets = air.listing("pockets", air.of(expected).pockets, machine)
    expect report[2] == "islands: {islands.size}"
    expect report[3..].map(line => "{line}\n").join("")
      == islands.map(line => "{line}\n").join("") + pockets

    // The report rounds to six places.
    resin =
      report[1].trim_prefix("resin: ").trim_suffix(" ml").to_float() else panic("there's no volume")
    white_pixels = F64(expected.sum(layer => grids.total(layer))) / 255.0
    expect resin.is_near(white_pixels * 0.5 * 0.625 * 0.25 / 1000.0, 0.501e-6)
  })
}

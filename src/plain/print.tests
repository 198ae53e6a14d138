// This folder has a slow, plain version of the whole job. Its cutting, hollowing, islands and
// pictures are the slicer that the fast one replaced. Its pockets, drains and specks were written
// later, from the rules alone. Tests compare the two byte for byte, so don't share code between
// them.
import crc
import leb128
import ../ball { Ball }
import ../grids
import ../mask { Mask }
import ../mask_file { Header }
import ../printer { Length, Printer, Screen }
import ../stl { Facet }
import ./air
import ./hollows
import ./drains
import ./islands
import ./mesh { Mesh }
import ./picture
import ./specks
import ./sweep { Sweep }

// What a print's folder holds. Each picture comes with its layer's number.
pub data Print { masks: List<u8>, report: Text, pictures: List<(Int, List<u8>)> }

pub fn of(
  models: [List<Facet>],
  machine: Printer,
  wall: Length?,
  drain: Length? = none,
  speck: Int? = none,
) -> Print {
  var sweep = Sweep(models.map(facets => Mesh(facets)), machine)
  cut = sweep.advance(sweep.layer_count)
  var layers = copy cut, drain_lists = "", speck_lines = ""
  if wall is some(thickness) and Ball.of(thickness, machine, sweep.layer_count) is some(ball) {
    layers = hollowed(layers, ball)
  }

  if wall is some(thickness) and drain is some(diameter) {
    drained =
      drains.of(grids_of(cut, machine), grids_of(layers, machine), machine, thickness, diameter)
    (layers, drain_lists) = (drained.layers.map(grid => grids.mask_of(grid)), drained.text)
  }

  if speck is some(most) {
    (sifted, text) = specks.left_out(grids_of(layers, machine), most, machine.layer)
    (layers, speck_lines) = (sifted.map(grid => grids.mask_of(grid)), text)
  }

  var masks = mask_file.encode_header(Header { machine, layer_count: sweep.layer_count })
  var pictures = List<(Int, List<u8>)>(), lines = List<Text>()
  for i, layer in layers {
    masks.append(encode(layer, machine.screen))
    found = if i == 0 { [] } else { islands.find(layer, layers[i - 1]) }
    if not found.is_empty() {
      pictures.push((i + 1, picture.of_islands(layer, layers[i - 1], found)))
    }

    for islands.Island { bounds, pixels, .. } in found {
      box = "a {bounds.width()}x{bounds.height()} box at ({bounds.left}, {bounds.top})"
      lines.push("layer {i + 1}: {pixels.with_noun("pixel").replace(",", "")} in {box}\n")
    }
  }

  resin = machine.milliliters(layers.sum(layer => exposure(layer))).to_fixed(6)
  report = "layers: {layers.size}\nresin: {resin} ml\nislands: {lines.size}\n{lines.join("")}"
  pockets = air.listing("pockets", air.of(grids_of(layers, machine)).pockets, machine)
  Print { masks, report: report + speck_lines + drain_lists + pockets, pictures }
}

// The first file whose layers are all black, if the others are taken off the plate.
pub fn first_unlit(models: [List<Facet>], machine: Printer) -> Int? {
  placed = Sweep(models.map(facets => Mesh(facets)), machine)
  for file in 0..models.size {
    var alone = copy placed
    alone.keep_only(file)
    if alone.advance(alone.layer_count).all(layer => exposure(layer) == 0) { return file }
  }

  none
}

fn grids_of(layers: [Mask], machine: Printer) -> List<grids.Grid> {
  layers.map(layer => grids.pixels(layer, machine.screen.width))
}

pub fn hollowed(layers: [Mask], ball: Ball) -> List<Mask> {
  solid = layers.map(layer => hollows.solid_part(layer))
  List.filled_by(layers.size, i => {
    (low, high) = (i - ball.layers(), i + ball.layers())
    if low < 0 or high >= layers.size { return layers[i] }
    hollows.remove(layers[i], hollows.find(solid[low..high + 1], ball))
  })
}

pub fn exposure(layer: Mask) -> Int {
  layer.items.sum(run => (Int(run.end) - run.start) * run.gray)
}

// Returns the runs with their frame.
pub fn encode(layer: Mask, screen: Screen) -> List<u8> {
  var runs = List<u8>(), written = 0
  for y in 0..layer.height() {
    row_start = y * screen.width
    for run in layer.row(y) {
      put_run(edit runs, 0, row_start + run.start - written)
      put_run(edit runs, run.gray, run.end - run.start)
      written = row_start + run.end
    }
  }

  put_run(edit runs, 0, Int(screen.width) * screen.height - written)
  concat([u64(runs.size).le_bytes(), crc.crc32(0, runs).le_bytes(), runs])
}

fn put_run(edit bytes: List<u8>, gray: u8, length: Int) {
  if length == 0 { return }
  bytes.push(gray)
  leb128.put(edit bytes, u64(length))
}

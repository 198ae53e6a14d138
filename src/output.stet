// Writes a print's folder, and reads layers back from its mask file.
import io
import ./mask { Mask }
import ./mask_file { Header }
import ./report { Report }
import ./slicer { Slicer }

const masks_name = "masks.rle"
const report_name = "report.txt"

// Enough layers to keep every core busy, and few enough to hold in memory.
const batch_size = 128

// Returns the report. It's removed first and saved last, so a folder that has one holds a whole
// print, and nothing from an earlier one.
pub fn write_print(path: Path, take slicer: Slicer) -> Text {
  folder = io.Folder.open_or_create(path)
  _lock = folder.lock()
  folder.remove(report_name)
  for name in folder.list_names() {
    if name == masks_name or is_picture_name(name) { folder.remove(name) }
  }

  var totals = Report(slicer.machine)
  folder.save_with(masks_name, add => {
    add(mask_file.encode_header(Header {
      machine: slicer.machine,
      layer_count: slicer.layer_count(),
    }))

    while not slicer.is_done() {
      for layer in slicer.advance(batch_size) {
        add(layer.encoded)
        totals.add(layer)
        if layer.picture is some(picture) { folder.save(picture_name(layer.number), picture) }
      }
    }
  })

  text = totals.text()
  folder.save(report_name, text)
  text
}

fn picture_name(layer: Int) -> Text { "islands-{layer.zero_pad(5)}.png" }

// Only a name that this program would write, so that the user's own files are left alone.
fn is_picture_name(name: Str) -> Bool {
  name.trim_prefix("islands-").trim_suffix(".png").parse_digits(10) is some(layer)
    and name == picture_name(layer)
}

pub type ReadError = not_masks | no_such_layer(count: u32) | damaged(layer: Int)

pub ReadError is Shown {
  fn text(self) -> Text {
    match self {
      :not_masks => "it isn't a mask file, or its header is damaged"
      :no_such_layer(count) => "its layers are numbered from 1 to {count}"
      :damaged(layer) => "layer {layer} is damaged or cut short"
    }
  }
}

pub fn read_layer(path: Path, number: Int) -> (Header, Mask) {
  file = io.open(path)
  start = file.read_exact(0, mask_file.header_size) else fail ReadError.not_masks
  header = mask_file.decode_header(start) else fail ReadError.not_masks
  if not 1 <= number <= header.layer_count { fail ReadError.no_such_layer(header.layer_count) }

  file_size = file.size()
  var at = mask_file.header_size, size = 0
  for layer in 1..=number {
    at += size
    frame = file.read_exact(at, mask_file.frame_size) else fail ReadError.damaged(layer)
    size = mask_file.layer_size(frame) else fail ReadError.damaged(layer)
    if size > file_size - at { fail ReadError.damaged(layer) }
  }

  bytes = file.read_exact(at, size) else fail ReadError.damaged(number)
  (header, mask_file.decode_layer(bytes, header.machine.screen) else fail ReadError.damaged(number))
}

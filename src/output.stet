// Writes a print's folder.
import io
import ./mask_file { Header }
import ./slicer { Slicer }

const masks_name = "masks.rle"
const report_name = "report.txt"

// Enough layers to keep every core busy, and few enough to hold in memory.
const batch_size = 32

// Returns the report. It's removed first and saved last, so a folder that has one holds a whole
// print, and nothing from an earlier one.
pub fn write_print(path: Path, take slicer: Slicer) -> Text {
  folder = io.Folder.open_or_create(path)
  _lock = folder.lock()
  folder.remove(report_name)
  folder.remove(masks_name)

  var exposure = i128(0)
  folder.save_with(masks_name, add => {
    add(mask_file.encode_header(Header {
      machine: slicer.machine,
      layer_count: slicer.layer_count(),
    }))

    while not slicer.is_done() {
      for layer in slicer.advance(batch_size) {
        add(layer.encoded)
        exposure += layer.exposure
      }
    }
  })

  report =
    "layers: {slicer.layer_count()}\nresin: {slicer.machine.milliliters(exposure).to_fixed(6)} ml\n"
  folder.save(report_name, report)
  report
}

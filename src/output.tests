import system { FakeDisk }
import ./mesh { Mesh }
import ./plain/print
import ./printer { Pixel, Printer, Screen }
import ./shapes

with Fs, Disk, FileInfo, FileControl = FakeDisk.new()

// A real print is synced as it's written only once it has several megabytes. A sync that fails
// loses its bytes, and a later one that succeeds doesn't bring them back.
test "a failed sync among the writes leaves no report, and the next run survives a power cut" {
  set_time_limit(120s)
  machine = Printer {
    screen: Screen { width: 4, height: 3 },
    pixel: Pixel { x: 1, y: 1 },
    layer: 1,
  }

  // Writing has to wait for so many islands' pictures, which lets the thread that syncs have a
  // turn.
  tower = List
    .filled_by(24, i => shapes.box((0.0, 0.0, F64(2 * i)), (1.0, 3.0, F64(2 * i + 1))))
    .flatten()
  expected = print.of([tower], machine, none)
  job_source = Slicer([Mesh(tower)], machine, none)
  pace = Pace { band: 2, cut: 1, write: 1, bytes_per_sync: 1 }

  _ = write_print("trial", job_source, pace)
  syncs = Disk.sync.calls.size
  expect syncs > 1

  fault = "error(Disk.sync, {each(1..=syncs)}, failed(full))"
  expect simulate(replay: fault, () => write_print("out", job_source, pace)) fails io.Error { .. }
  expect not Fs.files.has("out/report.txt")

  report = write_print("out", job_source, pace)
  Disk.restart(0)
  expect report == expected.report and Fs.files.get("out/masks.rle") == expected.masks
}

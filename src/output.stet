// Writes a print's folder, and reads layers back from its mask file.
import cores
import file_changes { SaveOptions }
import file_trees
import io
import system { Disk }
import tasks
import ./agenda { Agenda, Next, Pace }
import ./mask { Mask }
import ./mask_file { Header }
import ./round { Round }
import ./slicer { Slicer, Worker }

const masks_name = "masks.rle"
const report_name = "report.txt"

locked port Board = Agenda

// Returns the report. It's removed first and saved last, so a folder that has one holds a whole
// print, and nothing from an earlier one.
pub fn write_print(path: Path, slicer: Slicer, pace: Pace = Pace {}) -> Text {
  claim before io.Folder.remove(_, name, _) { is_own_name(name) }

  folder = io.Folder.open_or_create(path)
  _lock = folder.lock()
  folder.remove(report_name)
  for name in folder.list_names() {
    if is_print_name(name) { folder.remove(name) }
  }

  text = file_changes.with_uncommitted_file_in(
    folder,
    masks_name,
    SaveOptions { mode: 0o666 },
    masks => {
      report = write_layers(folder, masks.file, slicer, pace)
      masks.commit()
      report
    },
  )

  folder.save(report_name, text)
  text
}

// Writes the masks and the pictures, and returns the report.
fn write_layers(folder: io.Folder, masks: system.FileId, slicer: Slicer, pace: Pace) -> Text {
  (machine, layer_count) = (slicer.model.machine, slicer.model.layer_count)
  write_at(folder, masks, 0, mask_file.encode_header(Header { machine, layer_count }))

  (workers, changed) = (worker_count(), tasks.Notify.new())
  with Board = slicer.agenda(last_round(slicer, pace), workers, pace) {
    cores.each(workers + 2, thread => {
      if thread < workers {
        work(slicer, changed, (at, bytes) => write_at(folder, masks, at, bytes))
      } else if thread == workers {
        while wait_for(changed, () => Board.next_picture()) is some(picture) {
          changed.wake_all()
          folder.save(picture_name(picture.layer), picture.png)
        }
      } else {
        while wait_for(changed, () => Board.next_sync()) is not none { sync(folder, masks) }
      }
    })

    Board.report(machine).text()
  }
}

// Goes through the rounds of draining that write nothing, and returns the one that does.
fn last_round(slicer: Slicer, pace: Pace) -> Round? {
  var round = try slicer.first_round
  while not round.is_written() {
    (workers, changed) = (worker_count(), tasks.Notify.new())
    with Board = slicer.agenda(round, workers, pace) {
      cores.each(workers, _ => work(slicer, changed, (_, _) => panic("this round only looks")))
      round = Board.next_round()
    }
  }

  round
}

fn work<E>(slicer: Slicer, changed: tasks.Notify, write: fn(Int, [u8]) fails E) fails E {
  var worker = Worker(slicer)
  while wait_for(changed, () => Board.next_job()) is some(job) {
    Board.complete(worker.run(job, write))
    changed.wake_all()
  }
}

const max_threads = 256

fn worker_count() -> Int { min(cores.count(), max_threads - 2) }

// Returns none once there's no more to do, or another thread has failed.
fn wait_for<T: Owned>(changed: tasks.Notify, next: nonblocking fn() -> Next<T>?) -> T? {
  if changed.wait_for_item(next) is :ok(:start(work)) { work } else { none }
}

fn write_at(folder: io.Folder, masks: system.FileId, at: Int, bytes: [u8]) {
  if Disk.write_at(masks, at, bytes) is :failed(reason) { fail folder.error(masks_name, reason) }
}

fn sync(folder: io.Folder, masks: system.FileId) {
  if Disk.sync(masks, false) is :failed(reason) { fail folder.error(masks_name, reason) }
}

// Whether `write_print` may remove or replace a file of this name. A save clears away the hidden
// file that an earlier one left unfinished.
pub fn is_own_name(name: Str) -> Bool { is_print_name(name) or file_trees.is_unfinished(name) }

fn is_print_name(name: Str) -> Bool {
  name == report_name or name == masks_name or is_picture_name(name)
}

fn picture_name(layer: Int) -> Text { "islands-{layer.zero_pad(5)}.png" }

// Only a name that this program would write, so that the user's own files are left alone.
fn is_picture_name(name: Str) -> Bool {
  name.trim_prefix("islands-").trim_suffix(".png").parse_digits(10) is some(layer)
    and name == picture_name(layer)
}

pub type ReadError = not_masks | no_such_layer(count: u32) | damaged(layer: Int)

pub ReadError is Shown {
  fn text(self) -> Text {
    match self {
      :not_masks => "it isn't a mask file, or its header is damaged"
      :no_such_layer(count) => "its layers are numbered from 1 to {count}"
      :damaged(layer) => "layer {layer} is damaged or cut short"
    }
  }
}

pub fn read_layer(path: Path, number: Int) -> (Header, Mask) {
  file = io.open(path)
  start = file.read_exact(0, mask_file.header_size) else fail ReadError.not_masks
  header = mask_file.decode_header(start) else fail ReadError.not_masks
  if not 1 <= number <= header.layer_count { fail ReadError.no_such_layer(header.layer_count) }

  file_size = file.size()
  var at = mask_file.header_size, size = 0
  for layer in 1..=number {
    at += size
    frame = file.read_exact(at, mask_file.frame_size) else fail ReadError.damaged(layer)
    size = mask_file.layer_size(frame) else fail ReadError.damaged(layer)
    if size > file_size - at { fail ReadError.damaged(layer) }
  }

  bytes = file.read_exact(at, size) else fail ReadError.damaged(number)
  (header, mask_file.decode_layer(bytes, header.machine.screen) else fail ReadError.damaged(number))
}

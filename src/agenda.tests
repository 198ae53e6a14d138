import random
import ./mask_file { Header }
import ./mesh { Mesh }
import ./plain/print { Print }
import ./printer { Length, Millimeters, Pixel, Printer, Screen }
import ./shapes
import ./slicer { Slicer, Worker }

const machine = Printer {
  screen: Screen { width: 32, height: 20 },
  pixel: Pixel { x: 0.5, y: 0.8 },
  layer: 0.25,
}

// Starts and completes jobs in a random order, as some number of cores might.
fn run_in_any_order(edit rng: random.Rng, job_source: Slicer, pace: Pace, cores: Int) -> Print {
  var round = job_source.first_round
  loop {
    var board = job_source.agenda(round, cores, pace)
    printed = run_agenda(edit rng, edit board, job_source)
    if board.course is not :look { return printed }
    expect printed.masks.size == mask_file.header_size and printed.pictures.is_empty()
    round = board.next_round()
  }
}

fn run_agenda(edit rng: random.Rng, edit board: Agenda, job_source: Slicer) -> Print {
  (layer_count, depth, cores, pace) =
    (job_source.model.layer_count, board.depth, board.cores, board.pace)
  var worker = Worker(job_source)
  var started = List<Job>()
  var masks = mask_file.encode_header(Header { machine, layer_count })
  var pictures = List<(Int, List<u8>)>()
  loop {
    if started.size < cores and (started.is_empty() or rng.chance(0.7)) {
      match board.next_job() {
        some(:stop) => break
        some(:start(job)) => started.push(job)
        none => if started.is_empty() {
          // Only the pictures can be holding it up.
          some(:start(picture)) = board.next_picture() else panic("it's stuck")
          pictures.push((picture.layer, picture.png))
        }
      }
    } else {
      board.complete(worker.run(started.swap_remove(rng.below(started.size)), (at, bytes) => {
        masks.grow_to(at + bytes.size, 0)
        masks[at..at + bytes.size].copy_from(bytes)
      }))
    }

    expect board.below.size <= (depth else 0)
    expect board.bands.size <= (cores * pace.cut).ceil_div(pace.band) + 1
    expect board.next_cut - board.finished() < (depth else 0) + cores * (pace.hollow + 3 * pace.cut)
  }

  expect started.is_empty()
  while board.next_picture() is some(:start(picture)) {
    pictures.push((picture.layer, picture.png))
  }

  Print {
    masks,
    report: board.report(machine).text(),
    pictures: pictures.sorted_by(each => each.0),
  }
}

test "jobs of any size, in any order, give the whole model's result from a small window" (
  seed: u32,
) {
  set_time_limit(120s)
  var rng = random.new(seed)
  models = shapes.jumble(edit rng, 16.0)
  wall: Length? = if rng.chance(0.8) { Millimeters.units(rng.between(1, 3_000_000)) } else { none }
  drain: Length? = if wall is not none and rng.chance(0.5) {
    Millimeters.units(rng.between(1, 4_000_000))
  } else {
    none
  }

  pace = Pace {
    band: rng.between(1, 24),
    cut: rng.between(1, 6),
    hollow: rng.between(1, 12),
    drain: rng.between(1, 12),
    sift: rng.between(1, 12),
    write: rng.between(1, 9),
    large_layer: rng.between(1, 400),
  }

  speck: Int? = if rng.chance(0.5) { rng.between(1, 100) } else { none }
  job_source = Slicer(models.map(facets => Mesh(facets)), machine, wall, drain, speck)
  expect run_in_any_order(edit rng, job_source, pace, rng.between(1, 5))
    == print.of(models, machine, wall, drain, speck)
}

test "writing waits for a disk that's behind with the pictures, and then goes on" {
  var rng = random.new(1)
  models =
    List.filled_by(40, i => shapes.box((0.0, 0.0, F64(i) / 2.0), (1.0, 1.0, F64(i) / 2.0 + 0.25)))
  job_source = Slicer(models.map(facets => Mesh(facets)), machine, none)
  result = run_in_any_order(edit rng, job_source, Pace {}, 2)
  expect result.pictures.size > max_unsaved_pictures and result == print.of(models, machine, none)
}

test "fewer layers are cut at a time while they're large" {
  var board = new(machine, 100, none, 4, Pace { cut: 8 })
  board.complete(:listed(0, []))
  expect board.next_cutting() is some(:cut(0, 2, _))
  board.complete(:cut(0, [blank(100), blank(100)]))
  expect board.next_cutting() is some(:cut(2, 10, _))
  board.complete(:cut(2, List.filled(7, blank(100)) + [blank(2 << 20)]))
  expect board.next_cutting() is some(:cut(10, 12, _))
}

// Its runs all have no length.
fn blank(size: Size) -> Stencil { Stencil(1, List.filled(size, 0), Region([]), Region([]), []) }

test "a sync is asked for once enough has been written, and not at the end" {
  var board = new(machine, 3, none, 1), one = Totals()
  one.add(1, 0, [])
  bytes_per_sync = board.pace.bytes_per_sync
  board.complete(:written(0, one, [], [], bytes_per_sync - 1))
  expect board.next_sync() is none
  board.complete(:written(1, one, [], [], 1))
  expect board.next_sync() is some(:start(_)) and board.next_sync() is none
  board.complete(:written(2, one, [], [], bytes_per_sync))
  expect board.next_sync() is some(:stop)
}

// Reads binary STL files on all cores, a piece at a time, so that no file is ever in memory whole.
import cores
import io
import parallel
import ./mesh { Mesh }
import ./meshlet { Builder, Piece, max_faces }
import ./stl

// The facets that a core takes at a time, and those that it reads at a time.
const job_size = 2 * max_faces
const piece_size = 1024

// The facets from `first` up to but not including `end` of one file, as it was when we first
// looked.
data Job { file: Int, stat: io.Stat, first: Int, end: Int }

// Returns none for a file that isn't a closed, binary model in an ordinary file, or that can't be
// read or has changed meanwhile. The caller then reads that one whole, and so learns what's wrong
// with it.
pub fn binary_meshes(paths: [Path]) -> List<Mesh?> {
  var jobs = List<Job>(), files = List<List<Piece>?>()
  for file, path in paths {
    plan = (survey(path) catch _ { none })
    files.push(if plan is none { none } else { List<Piece>() })
    (stat, count) = plan else continue
    for first in 0..count by job_size {
      jobs.push(Job { file, stat, first, end: min(first + job_size, count) })
    }
  }

  results = cores.map(jobs, job => read_meshlets(paths[job.file], job) catch _ { none })
  for i, result in take results {
    edit file = files[jobs[i].file]
    match take result {
      some(more) => if edit file is some(meshlets) { meshlets.append(more) }
      none => file = none
    }
  }

  var meshes = List<Mesh?>.filled_by(files.size, _ => none)
  parallel.each_index(files.size, i => {
    if files[i].take() is some(meshlets) {
      meshes[i] = (Mesh.of_meshlets(meshlets) catch _ { none })
    }
  })

  meshes
}

// Returns the number of facets too. A pipe is never opened, since it can be read only once.
fn survey(path: Path) -> (io.Stat, Size)? {
  stat = try io.stat(path)
  if stat.kind is not :file { return none }
  file = io.open(path)
  header = try file.read_exact(0, stl.header_size)
  (stat, try stl.binary_count(header, stat.size, end => is_padding_from(file, end)))
}

fn is_padding_from(file: io.File, at: Size) -> Bool {
  var is_padding = true
  file.read_with(at: at, part => { is_padding &= stl.is_padding(part) })
  is_padding
}

fn read_meshlets(path: Path, job: Job) -> List<Piece>? {
  file = io.open(path)
  var builder = Builder(), meshlets = List<Piece>()
  var buffer = List.filled(min(piece_size, job.end - job.first) * stl.facet_size, u8(0))
  for first in job.first..job.end by max_faces {
    end = min(first + max_faces, job.end)
    builder.start(end - first)
    for at in first..end by piece_size {
      edit piece = buffer[..min(piece_size, end - at) * stl.facet_size]
      if file.read_at(stl.header_size + at * stl.facet_size, edit piece) < piece.size {
        return none
      }

      builder.add(stl.read_binary(piece))
    }

    meshlets.push(builder.finish())
  }

  if file.stat() == job.stat { meshlets } else { none }
}

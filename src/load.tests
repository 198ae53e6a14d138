import random
import system { FakeDisk }
import ./shapes

with Fs, Disk, FileInfo, FileControl = FakeDisk.new()

test "a file of several jobs gives the same mesh as reading it whole" {
  set_time_limit(120s)
  var rng = random.new(1)
  facets = shapes.lump(edit rng, (0.0, 0.0, 0.0), (1.0, 1.0, 1.0), 92, 0.1)
  expect facets.size > job_size
  Fs.files["a.stl"] = shapes.binary_stl(facets)
  expect binary_meshes(["a.stl"])[0]?.meshlets == Mesh(facets).meshlets
}

test "so does one with a tail, and it's left for the caller just if that would refuse it" (
  seed: u32,
) {
  var rng = random.new(seed)
  facets = shapes.box((1.0, 1.0, 1.0), (2.0, 2.0, 2.0))
  tail = shapes.any_tail(edit rng)
  Fs.files["a.stl"] = shapes.binary_stl(facets) + tail
  loaded = binary_meshes(["a.stl"])[0]
  if tail.size < 50 or tail.all(byte => byte == 0) {
    expect loaded?.meshlets == Mesh(facets).meshlets
  } else {
    expect loaded is none
  }
}

test "any other file is left for the caller, and doesn't hold up the rest" {
  var cube = shapes.box((0.0, 0.0, 0.0), (1.0, 1.0, 1.0))
  Fs.files["cube.stl"] = shapes.binary_stl(cube)
  Fs.files["empty.stl"] = shapes.binary_stl([])
  Fs.files["text.stl"] = shapes.text_stl(cube).into_bytes()
  Fs.files["open.stl"] = shapes.binary_stl(cube[1..])
  Fs.files["short.stl"] = [1, 2, 3]
  cube[5][1].z = F32.infinity()
  Fs.files["far.stl"] = shapes.binary_stl(cube)
  meshes = binary_meshes([
    "text.stl", "open.stl", "cube.stl", "short.stl", "far.stl", "missing.stl", "empty.stl",
  ])
  expect meshes.map(loaded => loaded?.faces_in.size else -1) == [-1, -1, 1, -1, -1, -1, 0]
}

test "a file that has changed since it was surveyed isn't used" {
  Fs.files["a.stl"] = shapes.binary_stl(shapes.box((0.0, 0.0, 0.0), (1.0, 1.0, 1.0)))
  (stat, end) = survey("a.stl") else panic("it's binary")
  job = Job { file: 0, stat, first: 0, end }
  expect read_meshlets("a.stl", job) is not none
  io.save("a.stl", shapes.binary_stl(shapes.box((0.0, 0.0, 0.0), (2.0, 1.0, 1.0))))
  expect read_meshlets("a.stl", job) is none
}

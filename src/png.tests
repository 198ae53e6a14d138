// test/formats.py reads whole pictures, with every length of run, by Python's own zlib.

test "a run's checksum is that of its bytes" (runs: List<(u8, u8)>) {
  var checksum = Adler {}, low = 1, high = 0
  for (byte, length) in runs {
    checksum.add_run(byte, length)
    for _ in 0..length {
      low = (low + byte) % 65521
      high = (high + low) % 65521
    }
  }

  expect checksum == Adler { low, high }
}

test "a run ends at the first different byte" {
  for length in 1..20 {
    run = List.filled(length, u8(7))
    expect run_length(run) == length and run_length(run + [8] + run) == length
  }
}

test "a picture starts with its size, and ends with the usual chunk" {
  file = encode([0, 1, 1, 0, 0, 0], 3, [[0, 0, 0], [255, 0, 0]])
  expect file[1..4] == "PNG" and file.be32(16) == 3 and file.be32(20) == 2
  expect file.ends_with([0, 0, 0, 0, 'I', 'E', 'N', 'D', 0xae, 0x42, 0x60, 0x82])
}

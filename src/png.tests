// test/formats.py reads whole pictures, with every length of run, by Python's own zlib.

test "a run's checksum is that of its bytes" (runs: List<(u8, u8)>) {
  var checksum = Adler {}, low = 1, high = 0
  for (byte, length) in runs {
    checksum.add_run(byte, length)
    for _ in 0..length {
      low = (low + byte) % 65521
      high = (high + low) % 65521
    }
  }

  expect checksum.reduced() == Adler { low, high }
}

test "a picture starts with its size, and ends with the usual chunk" {
  var encoder = Encoder(3)
  encoder.add_row([Stroke { end: 1, color: 0 }, Stroke { end: 3, color: 1 }])
  encoder.add_row([Stroke { end: 3, color: 0 }])
  file = encoder.finish([[0, 0, 0], [255, 0, 0]])
  expect file[1..4] == "PNG" and file.be32(16) == 3 and file.be32(20) == 2
  expect file.ends_with([0, 0, 0, 0, 'I', 'E', 'N', 'D', 0xae, 0x42, 0x60, 0x82])
}

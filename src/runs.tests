import leb128
import random

test exposure {
  []                                  => 0
  [0, 5, 255, 2, 0, 5]                => 510
  [9, 0xac, 0x02]                     => 2700
  [255, 0x81, 0x80, 0xf8, 0xff, 0x0f] => 1_095_183_237_375
}

// The proof is of the source. This runs it, with grays that look like lengths and the reverse.
test "runs of any length add up, wherever a block's border falls in them" (seed: u32) {
  var rng = random.new(seed), bytes = List<u8>(), expected = 0
  most_bits = rng.choice([7, 14, 32]) else panic("there are some")
  for _ in 0..rng.below(200) {
    (gray, length) = (rng.below(256) * rng.below(2), 1 + rng.below(1 << rng.between(1, most_bits)))
    bytes.push(u8(gray))
    leb128.put(edit bytes, u64(length))
    expected += gray * length
  }

  expect exposure(bytes) == expected
}

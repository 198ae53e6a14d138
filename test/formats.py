#!/usr/bin/env python3
"""Checks that another reader finds the same pixels in the mask file and in a layer's picture."""
from prints import box, pixels_of, read_masks, read_png, resin, write_stl

# Each row has a bar that's a little over a pixel longer than the last. That gives the picture every
# length of run, and every gray.
width, height = 603, 600
lengths = [y + y % 256 / 255 for y in range(height)]
bars = [box((0, -y - 1, 0), (length, -y, 1)) for y, length in enumerate(lengths) if length]
roof = box((0, -height, 1), (width, 0, 2))
write_stl("bars.stl", sum(bars, roof))
report = resin("slice", "bars.stl", "-o", "print", "--screen", "603x600", "--pixel", 1, "--layer", 1)

expected = b"".join((b"\xff" * y + bytes([y % 256])).ljust(width, b"\0") for y in range(height))
layers = [pixels_of(runs) for runs in read_masks("print/masks.rle")[2]]
assert layers == [expected, b"\xff" * width * height]
assert f"resin: {sum(map(sum, layers)) / 255 / 1000:.6f} ml\n" in report

resin("show", "print/masks.rle", 1, "-o", "layer.png")
assert read_png("layer.png") == (width, [(gray,) * 3 for gray in range(256)], expected)

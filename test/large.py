#!/usr/bin/env python3
"""Hollows a globe of a million triangles on a 12K screen, and checks it against its geometry."""
import math
import re

from prints import box, pixel_x, pixel_y, pixels_of, read_masks, read_png, resin, screen_12k, sphere, write_stl

radius, wall, layer = 60, 2, 0.05

crumb = box((-59, -59, 0.001), (-58, -58, 1))
write_stl("globe.stl", sphere((0, 0, 0), radius, 500) + crumb)

report = resin("slice", "globe.stl", "-o", "print", "--wall", wall, *screen_12k, "--layer", layer)
assert re.search(r"islands: 1\nlayer 1201: .* box at \(2654, 4976\)\npockets: 1 .*\nlayers 41-2360: .*\n$", report), report
_, palette, pixels = read_png("print/islands-01201.png")
assert pixels.count(palette.index((255, 32, 32))) == 54 * 43

# A wall may be too thick by two pixels' diagonals: one for a gray pixel, and one for rounding up.
slack = 2 * math.hypot(pixel_x, pixel_y, layer)
shell = lambda thickness: 4 / 3 * math.pi * (radius**3 - (radius - thickness) ** 3) / 1000
assert shell(wall) <= float(re.search(r"resin: (\S+) ml", report)[1]) <= shell(wall + slack), report
trapped = float(re.search(r"pockets: 1 \((\S+) ml", report)[1])
assert shell(wall) <= shell(radius) - trapped <= shell(wall + slack), report

# On each row, the first removed pixel is the nearest to the outside.
width, height, layers = read_masks("print/masks.rle")
assert len(layers) == 2400
for index in (42, 400, 1199, 2300, 2357):
    pixels, z = pixels_of(layers[index]), (index + 0.5) * layer - radius
    hollow_rows = 0
    for row in range(height):
        line = pixels[row * width : (row + 1) * width].rstrip(b"\0")
        removed = line.find(0, len(line) - len(line.lstrip(b"\0")))
        if removed >= 0:
            hollow_rows += 1
            x, y = (width / 2 - removed) * pixel_x, (abs(row + 0.5 - height / 2) + 0.5) * pixel_y
            assert wall <= radius - math.hypot(x, y, z) <= wall + slack, (index, row)
    assert hollow_rows > 0, index

resin("show", "print/masks.rle", 2358, "-o", "layer.png")
assert read_png("layer.png")[2] == pixels

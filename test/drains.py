#!/usr/bin/env python3
"""Drains a large globe on supports, and checks the hole against the masks of the undrained print."""
import math
import re

from prints import box, read_masks, resin, runs_of, screen_12k, sphere, write_stl

radius, wall, layer = 50, 2, 0.05

# The supports are 5 mm apart, so a hole of 3 mm fits between them and one of 7 mm doesn't.
model = box((-50, -50, 0), (50, 50, 1)) + sphere((0, 0, radius + 5), radius, 200)
for x in range(-45, 50, 5):
    for y in range(-45, 50, 5):
        if math.hypot(x, y) < 49:
            top = radius + 6 - math.sqrt(radius**2 - x * x - y * y)
            model += box((x - 0.5, y - 0.5, 0), (x + 0.5, y + 0.5, top))
write_stl("globe.stl", model)


def sliced(*options):
    report = resin("slice", "globe.stl", "-o", "print", *screen_12k, "--layer", layer, *options)
    return report, read_masks("print/masks.rle")


def pixels_in(runs, first, end):
    """Returns just the pixels from `first` up to `end`."""
    pixels, at = bytearray(), 0
    for gray, length in runs_of(runs):
        pixels += bytes([gray]) * (min(at + length, end) - max(at, first))
        at += length
        if at >= end:
            return pixels


sealed_report, (width, _, sealed) = sliced("--wall", wall)
volume = re.search(r"\npockets: .*\nlayers \d+-\d+: (\S+) ml at .*\n$", sealed_report)[1]

report, (_, _, drained) = sliced("--wall", wall, "--drain", 3)
line = rf"\ndrains: 1 \({volume} ml\)\nlayers (\d+)-(\d+): {volume} ml at \((\d+), (\d+)\)\nfilled: .*\npockets: .*\n$"
bottom, top, x, y = map(int, re.search(line, report).groups())
assert wall <= (top - bottom + 1) * layer <= 2 * wall + 3, report
assert drained[: bottom - 1] == sealed[: bottom - 1] and drained[top:] == sealed[top:]

# The circle is black just below the hole and just above it, and nothing else is cut.
first, end = (y - 70) * width, (y + 70) * width
steps = [(dx, dy) for dx in range(-90, 90) for dy in range(-70, 70) if (19 * dx) ** 2 + (24 * dy) ** 2 <= 1500**2]
for number in (bottom - 1, bottom, (bottom + top) // 2, top, top + 1):
    before = pixels_in(sealed[number - 1], first, end)
    expected = before.copy()
    for dx, dy in steps:
        expected[(y + dy) * width + x + dx - first] = 0
    assert pixels_in(drained[number - 1], first, end) == expected, number
    assert (before != expected) == (bottom <= number <= top), number

# This has to look for a hole all the way up.
report, filled = sliced("--wall", wall, "--drain", 7)
assert re.search(rf"\ndrains: 0 .*\nfilled: .*\nlayers \d+-\d+: {volume} ml at .*\npockets: .*\n$", report), report
assert filled == sliced()[1]

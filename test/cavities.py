#!/usr/bin/env python3
"""Checks that the time to slice a model with cavities of its own stays in step with its size."""
import math
import os
import random
import re

from prints import box, resin, screen_12k, sphere, write_stl


def inside_out(triangles):
    return [corners[::-1] for corners in triangles]


def prism(x, y, radius, bottom, top, sides):
    turns = [math.tau * i / sides for i in range(sides)]
    rim = [(x + radius * math.cos(turn), y + radius * math.sin(turn)) for turn in turns]
    triangles = []
    for before, after in zip(rim, rim[1:] + rim[:1]):
        a, b, c, d = (*before, bottom), (*after, bottom), (*after, top), (*before, top)
        triangles += [(a, b, c), (a, c, d), ((x, y, bottom), b, a), ((x, y, top), d, c)]
    return triangles


def cone(radius, bottom, top, sides):
    turns = [math.tau * i / sides for i in range(sides)]
    rim = [(radius * math.cos(turn), radius * math.sin(turn), bottom) for turn in turns]
    edges = zip(rim, rim[1:] + rim[:1])
    return [face for a, b in edges for face in ((a, b, (0, 0, top)), ((0, 0, bottom), b, a))]


def moved(triangles, move):
    return [[move(*point) for point in corners] for corners in triangles]


def leaning(triangles, tilt, heading):
    """Tips a model over from upright, and then turns it about z."""

    def move(x, y, z):
        x, z = x * math.cos(tilt) + z * math.sin(tilt), z * math.cos(tilt) - x * math.sin(tilt)
        return x * math.cos(heading) - y * math.sin(heading), x * math.sin(heading) + y * math.cos(heading), z

    return moved(triangles, move)


def milliliters(triangles):
    turns = [(0, 1, 2), (1, 2, 0), (2, 0, 1)]
    return sum(a[i] * (b[j] * c[k] - b[k] * c[j]) for a, b, c in triangles for i, j, k in turns) / 6000


coarse = ["--pixel", 0.2, "--layer", 0.2]
fine = [*screen_12k, "--layer", 0.03]


def processor_seconds(triangles, options):
    """Returns the report too."""
    write_stl("model.stl", triangles)
    before = sum(os.times()[2:4])
    report = resin("slice", "model.stl", "-o", "print", *options)
    return sum(os.times()[2:4]) - before, report


def check(name, solids, cavities, options=coarse):
    """The same triangles, all facing out, show how fast this machine is. Returns the hollow one's report."""
    filled, _ = processor_seconds(solids + cavities, options)
    hollow, report = processor_seconds(solids + inside_out(cavities), options)
    assert hollow <= 10 * filled + 0.5, f"{name}: {hollow:.2f} s, against {filled:.2f} s if it's filled"
    return report


def turned(triangles, turns):
    return [[point[turns:] + point[:turns] for point in map(tuple, corners)] for corners in triangles]


grid = [(x / 2, y / 2) for x in range(-40, 40) for y in range(-40, 40)]
supports = [face for x, y in grid[::7] for face in prism(x, y, 0.2, -25, 20, 12)]
bubbles = [face for x, y in grid for face in box((x, y, 1), (x + 0.3, y + 0.3, 9))]
models = {
    "a can": (prism(0, 0, 20, 0, 40, 20000), prism(0, 0, 18, 2, 38, 20000)),
    "a globe on supports": (sphere((0, 0, 0), 20, 50) + supports, sphere((0, 0, 0), 18, 150)),
    "foam": (prism(0, 0, 30, 0, 10, 10000), bubbles),
}

# Sorting by any one axis is slow for a model that's long that way.
for name, (solids, cavities) in models.items():
    for turns in range(3):
        check(f"{name}, turned {turns} times", turned(solids, turns), turned(cavities, turns))

report = check("a cone", box((-55, -55, 0), (55, 55, 120)), cone(50, 3, 117, 10000), fine)
assert "\nresin: 1153.561355 ml\n" in report and "\npockets: 1 " in report, report

channels = [face for i in range(1, 11) for j in range(1, 6) for face in prism(10 * i, 8 * j, 2, 5, 115, 360)]
channels = moved(channels, lambda x, y, z: (x, y + 60 * (z == 115), z))
report = check("leaning channels", box((0, 0, 0), (110, 110, 120)), channels, fine)
assert "\nresin: 1382.913651 ml\n" in report and "\npockets: 50 " in report, report

# Level slivers cost almost nothing to cut, but each has a long way to go between close walls.
bore = (prism(0, 0, 2.5, -60, 60, 64), prism(0, 0, 2, -59, 59, 20000))
check("a level bore", *(leaning(shell, math.pi / 2, math.pi / 4) for shell in bore), fine)

# Each cavity is tried in a sleeve that leans with it and leaves about a millimeter, and in an upright block.
shapes = {
    "a pipe": (prism(0, 0, 3, -50, 50, 64), prism(0, 0, 2, -49, 49, 2000)),
    "a funnel": (cone(17, -1, 85, 64), cone(15.5, 0, 78, 3000)),
    "a lid": (cone(50, -1, 7, 64), cone(36, 0, 5, 10000)),
    "a tin": (prism(0, 0, 30, -2, 2, 64), prism(0, 0, 29, -1, 1, 5000)),
}

draws = random.Random(1)
for name, shells in shapes.items():
    for low, high in [(0, 0), (0, 10), (10, 80), (80, 90), (90, 90)]:
        angles = draws.uniform(low, high), draws.uniform(0, 360)
        sleeve, cavity = (leaning(shell, *map(math.radians, angles)) for shell in shells)
        axes = list(zip(*(point for corners in sleeve for point in corners)))
        block = box(list(map(min, axes)), list(map(max, axes)))
        for host, solid in [("sleeve", sleeve), ("block", block)]:
            label = "{} in a {}, tilted by {:.1f} degrees toward {:.1f}".format(name, host, *angles)
            report = check(label, solid, cavity, fine)
            printed = float(re.search(r"resin: (\S+) ml", report)[1])
            assert abs(milliliters(solid) - milliliters(cavity) - printed) <= milliliters(sleeve) / 100, report

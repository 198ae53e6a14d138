#!/usr/bin/env python3
"""Checks that the time to slice a model with cavities of its own stays in step with its size."""
import math
import os

from prints import box, resin, sphere, write_stl


def inside_out(triangles):
    return [corners[::-1] for corners in triangles]


def prism(x, y, radius, bottom, top, sides):
    turns = [math.tau * i / sides for i in range(sides)]
    rim = [(x + radius * math.cos(turn), y + radius * math.sin(turn)) for turn in turns]
    triangles = []
    for before, after in zip(rim, rim[1:] + rim[:1]):
        a, b, c, d = (*before, bottom), (*after, bottom), (*after, top), (*before, top)
        triangles += [(a, b, c), (a, c, d), ((x, y, bottom), b, a), ((x, y, top), d, c)]
    return triangles


def processor_seconds(triangles):
    write_stl("model.stl", triangles)
    before = sum(os.times()[2:4])
    resin("slice", "model.stl", "-o", "print", "--pixel", 0.2, "--layer", 0.2)
    return sum(os.times()[2:4]) - before


def check(name, solids, cavities):
    """The same triangles, all facing out, show how fast this machine is."""
    filled = processor_seconds(solids + cavities)
    hollow = processor_seconds(solids + inside_out(cavities))
    assert hollow <= 10 * filled + 0.5, f"{name}: {hollow:.2f} s, against {filled:.2f} s if it's filled"


def turned(triangles, turns):
    return [[point[turns:] + point[:turns] for point in map(tuple, corners)] for corners in triangles]


grid = [(x / 2, y / 2) for x in range(-40, 40) for y in range(-40, 40)]
supports = [face for x, y in grid[::7] for face in prism(x, y, 0.2, -25, 20, 12)]
bubbles = [face for x, y in grid for face in box((x, y, 1), (x + 0.3, y + 0.3, 9))]
models = {
    "a can": (prism(0, 0, 20, 0, 40, 20000), prism(0, 0, 18, 2, 38, 20000)),
    "a globe on supports": (sphere((0, 0, 0), 20, 50) + supports, sphere((0, 0, 0), 18, 150)),
    "foam": (prism(0, 0, 30, 0, 10, 10000), bubbles),
}

# Sorting by any one axis is slow for a model that's long that way.
for name, (solids, cavities) in models.items():
    for turns in range(3):
        check(f"{name}, turned {turns} times", turned(solids, turns), turned(cavities, turns))

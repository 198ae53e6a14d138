#!/usr/bin/env python3
"""Checks that the time to slice a model with cavities of its own stays in step with its size."""
import math
import os

from prints import resin, write_stl


def inside_out(triangles):
    return [corners[::-1] for corners in triangles]


def prism(x, y, radius, bottom, top, sides):
    turns = [math.tau * i / sides for i in range(sides)]
    rim = [(x + radius * math.cos(turn), y + radius * math.sin(turn)) for turn in turns]
    triangles = []
    for before, after in zip(rim, rim[1:] + rim[:1]):
        a, b, c, d = (*before, bottom), (*after, bottom), (*after, top), (*before, top)
        triangles += [(a, b, c), (a, c, d), ((x, y, bottom), b, a), ((x, y, top), d, c)]
    return triangles


def processor_seconds(triangles):
    write_stl("model.stl", triangles)
    before = sum(os.times()[2:4])
    resin("slice", "model.stl", "-o", "print", "--pixel", 0.2, "--layer", 0.2)
    return sum(os.times()[2:4]) - before


def check(name, solids, cavities):
    """The same triangles, all facing out, show how fast this machine is."""
    filled = processor_seconds(solids + cavities)
    hollow = processor_seconds(solids + inside_out(cavities))
    assert hollow <= 10 * filled + 0.5, f"{name}: {hollow:.2f} s, against {filled:.2f} s if it's filled"


check("a can", prism(0, 0, 20, 0, 40, 20000), prism(0, 0, 18, 2, 38, 20000))

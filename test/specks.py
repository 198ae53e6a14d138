#!/usr/bin/env python3
"""Leaves a floating pin out of a large print, which then has to be the print without the pin."""
import filecmp
import os

from prints import box, resin, screen_12k, sphere, write_stl

# The pin is a speck on each of its 1,800 layers. The lid on it has nothing else to rest on.
write_stl("globe.stl", sphere((0, 0, 50), 50, 100) + box((44, 44, 95), (48, 48, 96)))
write_stl("pin.stl", box((46, 46, 5), (46.5, 46.5, 95)))

# It lights columns 8181 to 8207 and rows 622 to 643.
lines = f"specks: 1800\nlayers 101-1900: {1800 * 27 * 22} pixels at (8181, 622)\n"

for options in ([], ["--wall", 2, "--drain", 3]):
    plain = resin("slice", "globe.stl", "-o", "plain", *screen_12k, *options)
    sifted = resin("slice", "globe.stl", "pin.stl", "-o", "sifted", *screen_12k, *options, "--speck", 1000)
    assert "\nlayer 1901: " in plain and f"\n{lines}" in sifted, sifted
    assert sifted.replace(lines, "") == plain, sifted

    names = sorted(os.listdir("plain"))
    assert sorted(os.listdir("sifted")) == names
    assert filecmp.cmpfiles("plain", "sifted", names, shallow=False)[1:] == (["report.txt"], [])

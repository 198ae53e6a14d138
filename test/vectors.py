#!/usr/bin/env python3
"""Checks that each version of the hot loops writes the same files.

$PROGRAM picks the widest vectors that this processor has. A build without AVX-512 has to use AVX2,
and a development build uses none, just as the tests in src/ do.
"""
import os
import random
import subprocess

from prints import box, sphere, write_stl

project = os.path.join(os.path.dirname(os.path.abspath(__file__)), "..")
programs = [os.environ["PROGRAM"]]
for flag in ("--no-avx512", "--dev"):
    programs.append(os.path.abspath(f"resin{flag}"))
    subprocess.run(["stet", "build", flag, "-o", programs[-1]], cwd=project, check=True)


def jumble(rng):
    """Overlapping lumps, boxes and thin pins, in a space of 16 mm. Some float, and some are hollow."""
    triangles = box((0, 0, 0), (1, 1, 16))
    for _ in range(rng.randint(1, 8)):
        radius = rng.uniform(0.5, 7)
        center = [rng.uniform(radius, 16 - radius) for _ in range(3)]
        roughness = rng.random() ** 2 * radius / 2
        triangles += sphere(center, radius, rng.randint(2, 24), lambda *_: -roughness * rng.random())
        if rng.random() < 0.3:
            triangles += [corners[::-1] for corners in sphere(center, radius / 4, 4)]
    for largest in [64] * rng.randint(0, 3) + [2] * rng.choice([0, 200]):
        sizes = [rng.randint(1, largest), rng.randint(1, largest), rng.randint(1, 64)]
        low = [rng.randint(0, 64 - size) for size in sizes]
        triangles += box([at / 4 for at in low], [(at + size) / 4 for at, size in zip(low, sizes)])
    return triangles


def files_of(program, options):
    subprocess.run([program, "slice", "model.stl", "-o", "print", *options], check=True, stdout=subprocess.DEVNULL)
    return {name: open(f"print/{name}", "rb").read() for name in os.listdir("print")}


for seed in range(40):
    rng = random.Random(seed)
    write_stl("model.stl", jumble(rng))

    # The finest sizes give a ball more than one vector of discs, and more than one sieve of layers.
    x, y, layer = rng.choice([0.001, 0.03, 0.25]), rng.choice([0.025, 0.1, 0.25]), rng.choice([0.04, 0.25])
    screen = f"{rng.choice([round(16 / x) + 1, 65535])}x{round(16 / y) + 1}"
    options = ["--screen", screen, "--pixel", f"{x}x{y}", "--layer", str(layer)]
    if seed % 4:
        options += ["--wall", f"{rng.uniform(0.1, 2.5):.2f}"]
    if seed % 4 == 3:
        options += ["--drain", f"{rng.uniform(0.1, 4):.2f}"]

    expected = files_of(programs[0], options)
    for program in programs[1:]:
        assert files_of(program, options) == expected, (seed, program)

"""Times builds of resin on two full plates, and checks that they all write the same files.

    python3 bench/plates.py FOLDER PROGRAM...

The models are made in FOLDER the first time. They take 250 MB, and the prints take more.
"""
import glob
import hashlib
import math
import os
import random
import shutil
import subprocess
import sys
import time

sys.path.insert(0, os.path.join(os.path.dirname(__file__), "..", "test"))
from prints import box, screen_12k, sphere, write_stl

PRINTER = [*screen_12k, "--layer", "0.03"]


def blob(rng, center, radii, rings, height):
    """A bumpy ellipsoid of about 4 * rings^2 triangles, whose bumps are up to `height` mm high."""
    waves = [(rng.randint(n, 2 * n), rng.randint(n, 2 * n), rng.uniform(0, 6), share) for n, share in ((3, 0.7), (9, 0.22), (25, 0.08))]

    def bump(around, down):
        size = sum(share * math.sin(a * around + shift) * math.sin(b * down) for a, b, shift, share in waves)
        return size * math.sin(down) ** 2 * height / max(radii)

    stretch = lambda point: tuple(c + r * p for c, r, p in zip(center, radii, point))
    return [tuple(map(stretch, triangle)) for triangle in sphere((0, 0, 0), 1, rings, bump)]


def rod(path, sides):
    """A closed tube through a list of (point, radius)."""
    axis = [b - a for a, b in zip(path[0][0], path[-1][0])]
    cross = lambda a, b: [a[i - 2] * b[i - 1] - a[i - 1] * b[i - 2] for i in range(3)]
    unit = lambda a: [x / math.hypot(*a) for x in a]
    u = unit(cross(axis, (0.6, 0.8, 0.01)))
    v = unit(cross(axis, u))
    turns = [(math.cos(math.tau * i / sides), math.sin(math.tau * i / sides)) for i in range(sides)]
    path = [(path[0][0], 0), *path, (path[-1][0], 0)]
    rings = [[tuple(p + r * (c * a + s * b) for p, a, b in zip(point, u, v)) for c, s in turns] for point, r in path]
    quads = [(low[i - 1], low[i], high[i], high[i - 1]) for low, high in zip(rings, rings[1:]) for i in range(sides)]
    return [half for a, b, c, d in quads for half in ((a, b, c), (a, c, d)) if len(set(half)) == 3]


def support(x, y, top, radius):
    return rod([((x, y, 0.5), radius), ((x, y, top - 1.5), radius), ((x, y, top), 0.15)], 12)


def figure(rng, x, y):
    triangles = box((x - 19, y - 16, 0), (x + 19, y + 16, 1))
    for z, radii, rings in ((13, (9, 7, 7), 115), (22, (10, 7.5, 9), 140), (34, (5.5, 5.5, 6), 100)):
        triangles += blob(rng, (x + rng.uniform(-2, 2), y + rng.uniform(-2, 2), z), radii, rings, 0.7)
    for _ in range(4):
        center = (x + rng.uniform(-9, 9), y + rng.uniform(-7, 7), rng.uniform(12, 30))
        triangles += blob(rng, center, (3.5, 3.5, 3.5), 52, 0.25)
    for _ in range(8):
        start, angle, rise = rng.uniform(14, 28), rng.uniform(0, math.tau), rng.uniform(-9, 9)
        at = lambda t: (x + 20 * t * math.cos(angle), y + 17 * t * math.sin(angle), start + rise * t)
        triangles += rod([(at(i / 48), 1.3 - i / 80 + 0.05 * math.sin(i)) for i in range(49)], 32)
    for _ in range(60):
        triangles += support(x + rng.uniform(-17, 17), y + rng.uniform(-14, 14), rng.uniform(7, 24), 0.4)
    return triangles


def bust(rng):
    triangles = box((-75, -48, 0), (75, 48, 1.5))
    triangles += blob(rng, (0, 0, 38), (72, 42, 32), 480, 1.6)
    triangles += blob(rng, (0, 0, 70), (20, 20, 24), 200, 0.6)
    triangles += blob(rng, (0, 3, 98), (31, 35, 32), 475, 1.2)
    for _ in range(400):
        angle, reach = rng.uniform(0, math.tau), math.sqrt(rng.random()) * 0.97
        top = 40 - 32 * math.sqrt(1 - reach * reach)
        triangles += support(72 * reach * math.cos(angle), 42 * reach * math.sin(angle), top, 0.6)
    return triangles


def make_models(folder):
    rng = random.Random(1)
    os.makedirs(folder, exist_ok=True)
    for i in range(12):
        write_stl(f"{folder}/figure-{i:02}.stl", figure(rng, i % 4 * 54, i // 4 * 40))
    write_stl(f"{folder}/bust.stl", bust(rng))


def measure(program, arguments, out):
    """Returns the seconds, the seconds of processor time, the peak in MB and a digest of the print."""
    shutil.rmtree(out, ignore_errors=True)
    os.sync()
    start = time.monotonic()
    child = subprocess.Popen([program, "slice", *arguments, *PRINTER, "-o", out], stdout=subprocess.DEVNULL)
    _, status, usage = os.wait4(child.pid, 0)
    seconds = time.monotonic() - start
    assert status == 0
    digest = hashlib.sha256()
    for name in sorted(os.listdir(out)):
        with open(f"{out}/{name}", "rb") as file:
            digest.update(name.encode() + hashlib.file_digest(file, "sha256").digest())
    return seconds, usage.ru_utime + usage.ru_stime, usage.ru_maxrss / 1024, digest.hexdigest()


def main(folder, *programs):
    if not os.path.exists(f"{folder}/bust.stl"):
        # A child's peak memory starts at its parent's, so the models are made in another process.
        if os.fork() == 0:
            make_models(folder)
            os._exit(0)
        os.wait()

    figures, statue = sorted(glob.glob(f"{folder}/figure-*.stl")), [f"{folder}/bust.stl"]
    loads = {"figures": figures, "figures, hollow": [*figures, "--wall", "2"], "bust": statue, "bust, hollow": [*statue, "--wall", "3"]}
    loads |= {"figures, drained": [*loads["figures, hollow"], "--drain", "2"], "bust, drained": [*loads["bust, hollow"], "--drain", "3"]}
    for name, arguments in loads.items():
        digests = set()
        for program in programs:
            runs = [measure(program, arguments, f"{folder}/print") for _ in range(int(os.environ.get("RUNS", 1)))]
            seconds, processor, peak, digest = min(runs)
            digests |= {run[3] for run in runs}
            print(f"{name:16} {seconds:6.2f} s {processor:7.2f} s of CPU {peak:5.0f} MB  {digest[:8]}  {program}", flush=True)
        assert len(digests) == 1, "the prints differ"


if __name__ == "__main__":
    main(*sys.argv[1:])

#!/usr/bin/env python3
"""Puts a model in and around the output folder, by real links, and checks that slicing never harms it."""
import itertools
import os
import shutil
import subprocess
import tempfile

from prints import box, write_stl

write_stl("good.stl", box((0, 0, 0), (2, 2, 2)))
write_stl("model.stl", box((3, 0, 1), (5, 2, 2)))  # It's an island, so there's a picture of layer 2.
home, model = os.getcwd(), open("model.stl", "rb").read()

# The last is what a killed run leaves, and the next one clears away.
replaced = ["report.txt", "masks.rle", "islands-00002.png", "islands-123456.png"]
replaced.append(".masks.rle.d57cf35e2fc08d11.saving~")
kept = ["a.stl", "islands-2.png", "report.txt.bak"]

# Where the model is, the links to make, the path that's given, and whether that relies on out/NAME.
layouts = [
    ("out/NAME", {}, "out/NAME", True),
    ("out/NAME", {}, "./out/../out//NAME", True),
    ("out/NAME", {}, "HERE/out/NAME", True),
    ("out/NAME", {}, "alias/NAME", True),
    ("out/NAME", {}, "/dev/stdin", True),
    ("out/NAME", {"link": "out/NAME"}, "link", True),
    ("out/NAME", {"link": "next", "next": "HERE/alias/NAME"}, "link", True),
    ("out/NAME", {"out/link": "NAME"}, "out/link", True),
    ("out/real", {"out/NAME": "real"}, "out/NAME", True),
    ("out/real", {"out/NAME": "real", "link": "out/NAME"}, "link", True),
    ("out/real", {"out/NAME": "real"}, "out/real", False),
    ("real", {"out/NAME": "../real"}, "real", False),
    ("NAME", {}, "NAME", False),
    ("out/below/NAME", {}, "out/below/NAME", False),
]


def snapshot():
    paths = [os.path.join(folder, name) for folder, folders, files in os.walk(".") for name in folders + files]
    return {path: (stat.st_ino, stat.st_size, stat.st_mtime_ns) for path in paths for stat in [os.lstat(path)]}


def check(name, place, links, given, out, is_refused, make_link=os.symlink):
    here = tempfile.mkdtemp(dir=home)
    os.chdir(here)
    spelled = lambda path: path.replace("NAME", name).replace("HERE", here)
    place, given, out = spelled(place), spelled(given), spelled(out)
    os.makedirs("out/below")
    os.symlink("out", "alias")
    for old in replaced[:4]:
        if old != name:
            shutil.copy(f"{home}/model.stl", f"out/{old}")
    shutil.copy(f"{home}/model.stl", place)
    for link, target in links.items():
        make_link(spelled(target), spelled(link))

    before = snapshot()
    command = [os.environ["PROGRAM"], "slice", f"{home}/good.stl", given, "-o", out, "--pixel", "1", "--layer", "1"]
    with open(place) as stdin:
        result = subprocess.run(command, stdin=stdin, capture_output=True, text=True)

    case = f"{name}, {links}: {result}"
    assert all(open(path, "rb").read() == model for path in {place, given} - {"/dev/stdin"}), f"lost: {case}"
    if is_refused:
        assert (result.returncode, result.stdout) == (1, "") and snapshot() == before, case
        assert result.stderr == f"resin: {given}: slicing into {out} would remove or replace it\n", case
    else:
        assert (result.returncode, result.stderr) == (0, ""), case
        assert open("out/report.txt").read() == result.stdout and not os.path.lexists("out/islands-123456.png"), case


for name, (place, links, given, relies), out in itertools.product(replaced + kept, layouts, ["out", "HERE/alias/"]):
    check(name, place, links, given, out, relies and name in replaced)

for name in replaced:
    check(name, "real", {"out/NAME": "../real"}, "out/NAME", "out", True)
    check(name, "real", {"out/NAME": "real"}, "real", "out", True, os.link)

"""Helpers for the scripts. They read the program's files by the formats' descriptions alone."""
import math
import os
import struct
import subprocess
import zlib

# A large printer's screen, whose pixels aren't square.
pixel_x, pixel_y = 0.019, 0.024
screen_12k = ["--screen", "11520x5120", "--pixel", f"{pixel_x}x{pixel_y}"]


def resin(*arguments):
    """Runs the built program, and returns what it prints."""
    command = [os.environ["PROGRAM"], *map(str, arguments)]
    return subprocess.run(command, check=True, stdout=subprocess.PIPE, text=True).stdout


def box(low, high):
    corners = [[(low, high)[i >> axis & 1][axis] for axis in range(3)] for i in range(8)]
    sides = [(0, 2, 3, 1), (4, 5, 7, 6), (0, 1, 5, 4), (2, 6, 7, 3), (0, 4, 6, 2), (1, 3, 7, 5)]
    return [[corners[i] for i in half] for a, b, c, d in sides for half in ((a, b, c), (a, c, d))]


def write_stl(path, triangles):
    with open(path, "wb") as file:
        file.write(struct.pack("<80xI", len(triangles)))
        file.writelines(struct.pack("<12x9f2x", *a, *b, *c) for a, b, c in triangles)


def read_masks(path):
    """Returns the screen's size, and each layer's encoded runs."""
    data = open(path, "rb").read()
    signature, width, height, _, _, _, count, checksum = struct.unpack_from("<8sHHIIIII", data)
    assert signature == b"RESINRL1" and checksum == zlib.crc32(data[:28])
    layers, at = [], 32
    for _ in range(count):
        size, checksum = struct.unpack_from("<QI", data, at)
        layers.append(data[at + 12 : at + 12 + size])
        assert checksum == zlib.crc32(layers[-1])
        at += 12 + size
    assert at == len(data)
    return width, height, layers


def runs_of(runs):
    """Yields each run's gray and length."""
    remaining = iter(runs)
    for gray in remaining:
        length, shift = 0, 0
        for byte in remaining:
            length |= (byte & 127) << shift
            shift += 7
            if byte < 128:
                break
        yield gray, length


def pixels_of(runs):
    pixels = bytearray()
    for gray, length in runs_of(runs):
        pixels += bytes([gray]) * length
    return pixels


def read_png(path):
    """Returns the width, the palette and each pixel's index in it."""
    data = open(path, "rb").read()
    assert data[:8] == b"\x89PNG\r\n\x1a\n"
    chunks, at = {}, 8
    while at < len(data):
        size, name = struct.unpack_from(">I4s", data, at)
        body = data[at + 8 : at + 8 + size]
        assert struct.unpack_from(">I", data, at + 8 + size) == (zlib.crc32(name + body),)
        chunks[name] = chunks.get(name, b"") + body
        at += 12 + size
    assert list(chunks) == [b"IHDR", b"PLTE", b"IDAT", b"IEND"]
    width, height, *kind = struct.unpack(">II5B", chunks[b"IHDR"])
    lines = zlib.decompress(chunks[b"IDAT"])
    assert kind == [8, 3, 0, 0, 0] and lines[:: width + 1] == bytes(height)
    pixels = b"".join(lines[at + 1 : at + 1 + width] for at in range(0, len(lines), width + 1))
    assert len(pixels) == width * height
    return width, list(struct.iter_unpack("3B", chunks[b"PLTE"])), pixels


def sphere(center, radius, rings, bump=lambda around, down: 0):
    """A globe of about 4 * rings^2 triangles. `bump` adds to its radius at each pair of angles."""

    def point(ring, step):
        around, down = math.pi * step / rings, math.pi * ring / rings
        if ring in (0, rings):
            return (center[0], center[1], center[2] + radius * math.cos(down))
        length = radius + bump(around, down)
        across = length * math.sin(down)
        offset = (across * math.cos(around), across * math.sin(around), length * math.cos(down))
        return tuple(a + b for a, b in zip(center, offset))

    grid = [[point(ring, step) for step in range(2 * rings)] for ring in range(rings + 1)]
    triangles = []
    for upper, lower in zip(grid, grid[1:]):
        for step in range(2 * rings):
            a, b, c, d = upper[step - 1], lower[step - 1], lower[step], upper[step]
            triangles += [(a, b, c), (a, c, d)]
    return triangles

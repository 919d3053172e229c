#!/usr/bin/env python3
"""Runs the built program on large sets, and compares what it writes with the right bytes.

Each set is drawn with its rings the right way round, and delivered with a random half of them
backwards. The last three have damaged records, edited records or faulty shapes instead. An argument
multiplies the sizes, for timing by hand.
"""
import itertools
import math
import os
import random
import struct
import subprocess
import sys
import time
from fractions import Fraction
from pathlib import Path

SCALE = int(sys.argv[1]) if len(sys.argv) > 1 else 1


def box(points):
    xs, ys = zip(*points)
    return struct.pack("<4d", min(xs), min(ys), max(xs), max(ys))


def content(rings):
    if not rings:
        return bytes(4)
    points = [point for ring in rings for point in ring]
    starts = itertools.accumulate(map(len, rings[:-1]), initial=0)
    counts = struct.pack(f"<{2 + len(rings)}i", len(rings), len(points), *starts)
    coordinates = b"".join(struct.pack("<2d", *point) for point in points)
    return struct.pack("<i", 5) + box(points) + counts + coordinates


def files(shapes, ids=None):
    records, entries = bytearray(), bytearray()
    for number, body in enumerate(map(content, shapes), 1):
        entries += struct.pack(">2i", 50 + len(records) // 2, len(body) // 2)
        records += struct.pack(">2i", number, len(body) // 2) + body
    extent = box(point for rings in shapes for ring in rings for point in ring) + bytes(32)

    def with_header(body):
        start = struct.pack(">i20xi", 9994, 50 + len(body) // 2) + struct.pack("<2i", 1000, 5)
        return start + extent + body

    table = struct.pack("<4BIHH20x", 3, 127, 1, 8, len(shapes), 65, 10)
    table += struct.pack("<11sc4xB15xc", b"ID", b"N", 9, b"\r")
    table += b"".join(b" %9d" % row for row in ids or range(len(shapes))) + b"\x1a"
    return {"shp": with_header(records), "shx": with_header(entries), "dbf": table}


def outline(x, y, radius, corners=4, ripple=0.0):
    points = []
    for corner in range(corners):
        angle = -math.tau * corner / corners
        reach = radius * (1 + ripple * math.sin(500 * angle))
        points.append((x + reach * math.cos(angle), y + reach * math.sin(angle)))
    return points + points[:1]


def grid(count):
    side = math.isqrt(count)
    return [(500_000 + 10 * (n % side), 4_000_000 + 10 * (n // side)) for n in range(count)]


def parcels():
    return [[outline(x, y, 4)] if n % 7 else [] for n, (x, y) in enumerate(grid(50_000 * SCALE))]


def coast():
    corners = 150_000 * SCALE
    return [[outline(0, 0, 1000, corners, 0.05), outline(0, 0, 990, corners, 0.05)[::-1]]]


def lakes():
    rings = [outline(500_000, 4_000_000, 100_000, 50_000)]
    for x, y in grid(20_000 * SCALE):
        rings += [outline(x, y, 4)[::-1], outline(x, y, 2)]
    random.shuffle(rings)
    return [rings]


def onion():
    return [[outline(0, 0, 1000 - depth)[:: -1 if depth % 2 else 1] for depth in range(1000)]]


def expect_repair(name, delivered, right, fixes):
    for extension, data in delivered.items():
        Path(f"{name}.{extension}").write_bytes(data)

    began = time.monotonic()
    command = [os.environ["PROGRAM"], f"{name}.shp", "--out", name]
    report = subprocess.run(command, check=True, stdout=subprocess.PIPE, text=True).stdout
    print(f"{name}: {time.monotonic() - began:.1f} s")

    assert report.splitlines()[-1] == f"{fixes} fixed, 0 unrepaired", name
    for extension, data in right.items():
        assert Path(name, f"{name}.{extension}").read_bytes() == data, f"{name}.{extension}"


random.seed(1)
for draw in [parcels, coast, lakes, onion]:
    right = draw()
    delivered = [[ring[:: random.choice([1, -1])] for ring in rings] for rings in right]
    turned = sum(a != b for pair in zip(right, delivered) for a, b in zip(*pair))
    expect_repair(draw.__name__, files(delivered), files(right), turned)

# With no index and every length wrong, each record has to be searched for.
sound = files(parcels())
geometry = bytearray(sound["shp"])
entries = list(struct.iter_unpack(">2i", sound["shx"][100:]))
for offset, length in entries:
    struct.pack_into(">i", geometry, 2 * offset + 4, random.choice([0, 2 * length, length + 4]))
expect_repair("mismeasured", {"shp": geometry, "dbf": sound["dbf"]}, sound, len(entries) + 1)

# Each parcel has grown and then shrunk, so its record is at the end, with a tail to be searched.
geometry, index = bytearray(sound["shp"]), bytearray(sound["shx"])
for row, (offset, length) in enumerate(entries):
    struct.pack_into(">i", index, 100 + 8 * row, len(geometry) // 2)
    geometry += sound["shp"][2 * offset : 2 * offset + 8 + 2 * length] + struct.pack("<2d", 5e5, 4e6) * 8
struct.pack_into(">i", geometry, 24, len(geometry) // 2)
expect_repair("edited", {"shp": geometry, "shx": index, "dbf": sound["dbf"]}, sound, 2)

Path("edited.shx").write_bytes(sound["shx"])
stale = subprocess.run([os.environ["PROGRAM"], "edited.shp"], capture_output=True, text=True)
assert (stale.returncode, stale.stdout) == (3, "")
assert stale.stderr.endswith(": shape 1 has a later record than the one that the index leads to\n")


def bow_tie(x, y):
    """A ring whose first and third edges cross, and are often within a few bits of parallel."""
    start, end = (x + random.random(), y + random.random()), (x + 5.3, y + 5 + random.random())
    above, below = (random.randint(1, 9) * 10.0 ** random.randint(-9, -1) for _ in range(2))
    return [start, end, (end[0], end[1] - below), (start[0], start[1] + above), start]


def crossing(ring):
    (x0, y0), (x1, y1), (_, y2), (_, y3) = [map(Fraction, point) for point in ring[:4]]
    along = (y3 - y0) / (y3 - y0 + y1 - y2)
    return float(x0 + along * (x1 - x0)), float(y0 + along * (y1 - y0))


# One parcel in ten crosses itself, and is held.
shapes = parcels()
spots = grid(len(shapes))
held = sorted(random.sample(range(len(shapes)), len(shapes) // 10))
passed = sorted(set(range(len(shapes))) - set(held))
for row in held:
    shapes[row] = [bow_tie(*spots[row])]
for extension, data in files(shapes).items():
    Path(f"faulty.{extension}").write_bytes(data)

began = time.monotonic()
command = [os.environ["PROGRAM"], "faulty.shp", "--out", "faulty", "--hold"]
run = subprocess.run(command, stdout=subprocess.PIPE, text=True)
print(f"faulty: {time.monotonic() - began:.1f} s")

assert run.returncode == 1
assert run.stdout.splitlines()[-2:] == [
    f"held: shape {held[-1] + 1} is shape {len(held)} of the held set",
    f"0 fixed, {len(held)} unrepaired; {len(passed)} passed, {len(held)} held",
]
for folder, rows in [("faulty", passed), ("faulty/held", held)]:
    for extension, data in files([shapes[row] for row in rows], rows).items():
        assert Path(folder, f"faulty.{extension}").read_bytes() == data, f"{folder}: {extension}"

lines = [line.split(",") for line in Path("faulty/held/faults.csv").read_text().splitlines()[1:]]
assert [(int(a), int(b), float(x), float(y)) for a, b, x, y, *_ in lines] == [
    (row + 1, number, *crossing(shapes[row][0])) for number, row in enumerate(held, 1)
]

# The corrections have arrived, so nothing is left to hold.
for extension, data in sound.items():
    Path(f"faulty.{extension}").write_bytes(data)
subprocess.run(command + ["--replace"], check=True, stdout=subprocess.DEVNULL)
assert {path.name: path.read_bytes() for path in Path("faulty").iterdir()} == {
    f"faulty.{extension}": data for extension, data in sound.items()
}

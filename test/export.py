#!/usr/bin/env python3
"""Exports from the built program, and checks the grids against the design's file alone."""
import contextlib
import fcntl
import json
import os
import pathlib
import pty
import random
import select
import shutil
import struct
import subprocess
import termios
import time

import model
from model import PANELS, points_of


def run(name, steps, *options):
    """For each step, waits for its text to be drawn and then types its keys."""
    ours, theirs = pty.openpty()
    fcntl.ioctl(theirs, termios.TIOCSWINSZ, struct.pack("HHHH", 40, 120, 0, 0))
    command = [os.environ["PROGRAM"], f"{name}.json", "--out", name, *options]
    child = subprocess.Popen(command, stdin=theirs, stdout=theirs, stderr=theirs)
    try:
        for text, keys in steps:
            seen, deadline = b"", time.monotonic() + 100
            while text.encode() not in seen:
                assert child.poll() is None and time.monotonic() < deadline, (text, seen[-500:])
                if select.select([ours], [], [], 0.1)[0]:
                    seen += os.read(ours, 1 << 16)
            os.write(ours, keys.encode())
        deadline = time.monotonic() + 30
        while child.poll() is None and time.monotonic() < deadline:
            if select.select([ours], [], [], 0.1)[0]:
                os.read(ours, 1 << 16)
        assert child.poll() == 0
    finally:
        child.kill()


def load(name):
    with open(f"{name}.json") as file:
        return json.load(file)


def files_in(folder):
    return {path.name: path.read_bytes() for path in pathlib.Path(folder).iterdir()}


def export(name, design, key="h", other=None, first_keys=""):
    """Returns each size's width, height and cells. The key is y for a design within its limit.

    `other` is the fabric to export, or None for the master. `first_keys` are typed on that fabric.
    """
    with open(f"{name}.json", "w") as file:
        json.dump(design, file)
    keys, title, prefix = "e", "Export every size?", ""
    if other:
        position = [each["name"] for each in design["other_fabrics"]].index(other["name"])
        keys = "g" * (position + 1) + first_keys + "e"
        title, prefix = f"Export every size on {other['name']}?", f"{other['name']}."
    run(name, [("Marking time", keys), (title, key), ("Exported to", "q")])
    grids = []
    for size in design["sizes"]:
        with open(f"{name}/job-1/{prefix}{size['name']}.pgm", "rb") as file:
            magic, _comment, dimensions, most, cells = file.read().split(b"\n", 4)
        width, height = map(int, dimensions.split())
        assert (magic, most, len(cells)) == (b"P5", b"255", width * height)
        grids.append((width, height, cells))
    return grids


def check_limit_and_trims(design, grids, other=None):
    cell_mm = design["laser"]["cell_mm"]
    for size, (width, _, cells) in zip(design["sizes"], grids):
        assert max(cells) == (other or design["fabric"])["exposure_limit"]
        for trim in size["trims"]:
            for x, y in points_of(trim):
                assert cells[y // cell_mm * width + x // cell_mm] == 0, (size["name"], x, y)


def check_against_model(name, design, key="h"):
    """Exports the design, and compares every cell and every line of the report."""
    totals = [model.totals(design, size) for size in design["sizes"]]
    compare(name, design, export(name, design, key), totals)


def compare(name, design, grids, totals, other=None):
    for size, (width, height, cells), rows in zip(design["sizes"], grids, totals):
        assert (width, height) == (len(rows[0]), len(rows)), (name, size["name"])
        for y, row in enumerate(model.levels(design, rows, other)):
            for x, level in enumerate(row):
                assert cells[y * width + x] == level, (name, size["name"], x, y, level)
    with open(f"{name}/job-1/report.txt") as file:
        lines = [" ".join(line.split()) for line in file]
    expected = model.report(design, totals, other)
    assert lines == expected, (lines, expected)


LANDMARKS = ["waist", "pocket", "crotch", "thigh", "knee", "hem"]
rng = random.Random(1)


def random_shape(reach):
    return {
        "kind": rng.choice(["crease", "patch"]),
        "panel": rng.choice(PANELS),
        "landmark": rng.choice(LANDMARKS),
        "across": rng.randint(-reach, reach),
        "down": rng.randint(-reach, reach),
        "length": rng.randint(1, 500),
        "width": rng.randint(1, 200),
        "angle": rng.randrange(360),
        "strength": rng.randrange(256),
    }


def random_fabric(name):
    """Its swatches are in no order. They mostly get lighter, but some are darker than the last."""
    swatches = []
    for exposure in [0] + rng.sample(range(1, 256), rng.randint(1, 6)):
        channels = [max(0, min(255, 30 + exposure + rng.randint(-60, 30))) for _ in range(3)]
        swatches.append({"exposure": exposure, "color": "#" + bytes(channels).hex()})
    rng.shuffle(swatches)
    return {"name": name, "exposure_limit": rng.randint(40, 255), "swatches": swatches}


run("blank", [("Marking time", "q")], "--blank")
assert load("blank")["shapes"] == []

# The sample, with a wash over every trim and many shapes that overlap.
run("sample", [("Marking time", "q")])
design = load("sample")
for panel in PANELS:
    flood = {"kind": "patch", "landmark": "waist", "length": 900, "width": 900, "strength": 90}
    design["shapes"].append({**flood, "panel": panel})
design["shapes"] += [random_shape(100) for _ in range(100)]
grids = export("busy", design)
check_limit_and_trims(design, grids)
rng.shuffle(design["shapes"])
assert export("shuffled", design) == grids

# The sample as it comes, in the size that's stretched most.
plain = load("sample")
check_against_model("plain", {**plain, "sizes": plain["sizes"][-1:]}, key="y")

# A job's design is refused from inside the job and from anywhere else, and a copy of it isn't.
os.rename("plain/job-1", "order-17")
os.symlink("order-17/design.json", "linked.json")
job = files_in("order-17")
for folder, path in [
    (".", "order-17/design.json"),
    ("order-17", "design.json"),
    ("plain", "../order-17/design.json"),
    ("plain", "../linked.json"),
]:
    command = [os.environ["PROGRAM"], path]
    ended = subprocess.run(command, cwd=folder, input="", capture_output=True, text=True, timeout=30)
    assert (ended.returncode, ended.stdout) == (1, "") and "job's record" in ended.stderr, ended
os.mkdir("repeat")
shutil.copy("order-17/design.json", "repeat")
with contextlib.chdir("plain"):
    run("../repeat/design", [("Marking time", "\tsey"), ("Exported to", "q")])
assert load("repeat/design") == load("repeat/design/job-1/design") != load("order-17/design")
assert files_in("order-17") == job

# No number of the fabric or the laser is the sample's, the sizes and swatches are out of order,
# shades are unknown at both ends, two outlines overlap, and a large rivet hangs off the bed.
odd = load("sample")
odd["fabric"] = {
    "name": "Çiğ indigo",
    "exposure_limit": 173,
    "swatches": [{"exposure": level, "color": "#405060"} for level in (150, 12, 90)],
}
odd["laser"] = {
    "cell_mm": 7,
    "sweep_mm_per_second": 777,
    "row_change_microseconds": 31_000,
    "dwell_microseconds": 11,
}
odd["sizes"].reverse()
odd["sizes"][0]["grade"] = {"across": 57, "down": 191}
odd["sizes"][1]["front_left"]["outline"] = ["200,30", "700,90", "450,500", "650,990", "150,800"]
odd["sizes"][2]["trims"].append({"kind": "rivet", "center": "260,40", "radius": 90})
for _ in range(60):
    shape = {**random_shape(100), "bend": rng.randint(-80, 80), "falloff": rng.choice([0, 35, 100])}
    odd["shapes"].append(shape)
check_against_model("odd", odd)

# The largest grid that there can be: the whole bed, in cells of 1 mm.
size = design["sizes"][0]
for index, panel in enumerate(PANELS):
    left, right = 750 * index, 750 * (index + 1)
    size[panel] = {
        "outline": [f"{left},0", f"{right},0", f"{right},3000", f"{left},3000"],
        "landmarks": {name: f"{left + 375},{250 + 500 * n}" for n, name in enumerate(LANDMARKS)},
    }
design["sizes"] = [size]
design["laser"]["cell_mm"] = 1
design["shapes"] += [random_shape(400) for _ in range(200)]
grids = export("largest", design)
assert grids[0][:2] == (3000, 3000)
check_limit_and_trims(design, grids)

# The same on another fabric. No depth fits, so = tries every one and changes nothing.
other = {**design["fabric"], "name": "other", "exposure_limit": 90}
design["other_fabrics"] = [other]
check_limit_and_trims(design, export("largest-other", design, "h", other, "=K"), other)
assert load("largest-other")["other_fabrics"] == [{**other, "depth": 95}]

# Drawn masters, each with drawn fabrics at a drawn depth, and then at the depth that = finds.
matched = load("sample")
matched["laser"]["cell_mm"] = 14
matched["sizes"] = matched["sizes"][::4]
matched["shapes"] += [random_shape(100) for _ in range(12)]
totals = [model.totals(matched, size) for size in matched["sizes"]]
outcomes = set()
for number in range(12):
    matched["fabric"] = random_fabric("Çiğ indigo")
    matched["other_fabrics"] = [
        {**random_fabric(name), "depth": rng.randint(10, 200)} for name in ("W28", "b-2", "c_3")
    ]
    drawn = matched["other_fabrics"][number % 3]
    fit = model.deepest_fit(matched, totals, drawn)
    outcomes.add("no fit" if fit is None else "fit")
    for first_keys, other in [("", drawn), ("=", {**drawn, "depth": fit or drawn["depth"]})]:
        held, unmatched = map(any, zip(*(model.counts(matched, rows, other) for rows in totals)))
        outcomes.add((held, unmatched))
        name = f"matched-{number}{first_keys}"
        grids = export(name, matched, "h" if held else "y", other, first_keys)
        compare(name, matched, grids, totals, other)
assert len(outcomes) == 6, outcomes

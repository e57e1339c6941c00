#!/usr/bin/env python3
"""Exports from the built program, and checks the grids against the design's file alone."""
import contextlib
import os
import pathlib
import shutil
import subprocess

import model
from driver import LANDMARKS, check_limit_and_trims, compare, export, load, random_shape, rng, run
from model import PANELS


def files_in(folder):
    return {path.name: path.read_bytes() for path in pathlib.Path(folder).iterdir()}


def check_against_model(name, design, key="h"):
    """Exports the design, and compares every cell and every line of the report."""
    totals = [model.totals(design, size) for size in design["sizes"]]
    compare(name, design, export(name, design, key), totals)


run("blank", [], "--blank")
assert load("blank")["shapes"] == []

# The sample, with a patch over every trim and many shapes that overlap.
run("sample", [])
design = load("sample")
for panel in PANELS:
    flood = {"kind": "patch", "landmark": "waist", "length": 900, "width": 900, "strength": 90}
    design["shapes"].append({**flood, "panel": panel})
design["shapes"] += [random_shape(100) for _ in range(100)]
grids = export("busy", design)
check_limit_and_trims(design, grids)
rng.shuffle(design["shapes"])
assert export("shuffled", design) == grids

# The sample as it comes, in the size that's stretched most.
plain = load("sample")
check_against_model("plain", {**plain, "sizes": plain["sizes"][-1:]}, key="y")

# A job's design is refused from inside the job and from anywhere else, and a copy of it isn't.
os.rename("plain/job-1", "order-17")
os.symlink("order-17/design.json", "linked.json")
job = files_in("order-17")
for folder, path in [
    (".", "order-17/design.json"),
    ("order-17", "design.json"),
    ("plain", "../order-17/design.json"),
    ("plain", "../linked.json"),
]:
    command = [os.environ["PROGRAM"], path]
    ended = subprocess.run(command, cwd=folder, input="", capture_output=True, text=True, timeout=30)
    assert (ended.returncode, ended.stdout) == (1, "") and "job's record" in ended.stderr, ended
os.mkdir("repeat")
shutil.copy("order-17/design.json", "repeat")
with contextlib.chdir("plain"):
    run("../repeat/design", [("\tsey", "Exported to")])
assert load("repeat/design") == load("repeat/design/job-1/design") != load("order-17/design")
assert files_in("order-17") == job

# No number of the fabric or the laser is the sample's, the sizes and swatches are out of order,
# shades are unknown at both ends, two outlines overlap, and a large rivet hangs off the bed.
odd = load("sample")
odd["fabric"] = {
    "name": "Çiğ indigo",
    "exposure_limit": 173,
    "swatches": [{"exposure": level, "color": "#405060"} for level in (150, 12, 90)],
}
odd["laser"] = {
    "cell_mm": 7,
    "sweep_mm_per_second": 777,
    "row_change_microseconds": 31_000,
    "dwell_microseconds": 11,
}
odd["sizes"].reverse()
odd["sizes"][0]["grade"] = {"across": 57, "down": 191}
odd["sizes"][1]["front_left"]["outline"] = ["200,30", "700,90", "450,500", "650,990", "150,800"]
odd["sizes"][2]["trims"].append({"kind": "rivet", "center": "260,40", "radius": 90})
for _ in range(60):
    shape = {**random_shape(100), "bend": rng.randint(-80, 80), "falloff": rng.choice([0, 35, 100])}
    odd["shapes"].append(shape)
check_against_model("odd", odd)

# The largest grid that there can be: the whole bed, in cells of 1 mm.
size = design["sizes"][0]
for index, panel in enumerate(PANELS):
    left, right = 750 * index, 750 * (index + 1)
    size[panel] = {
        "outline": [f"{left},0", f"{right},0", f"{right},3000", f"{left},3000"],
        "landmarks": {name: f"{left + 375},{250 + 500 * n}" for n, name in enumerate(LANDMARKS)},
    }
design["sizes"] = [size]
design["laser"]["cell_mm"] = 1
design["shapes"] += [random_shape(400) for _ in range(200)]
grids = export("largest", design)
assert grids[0][:2] == (3000, 3000)
check_limit_and_trims(design, grids)

# The same on another fabric. No depth fits, so = tries every one and changes nothing.
other = {**design["fabric"], "name": "other", "exposure_limit": 90}
design["other_fabrics"] = [other]
check_limit_and_trims(design, export("largest-other", design, "h", other, "=K"), other)
assert load("largest-other")["other_fabrics"] == [{**other, "depth": 95}]

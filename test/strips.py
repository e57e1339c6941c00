#!/usr/bin/env python3
"""Exports test strips from the built program, and compares each with the model's."""
import json
import pathlib

import model
from driver import load, rng, run


def random_fabric(name, exposures, limit):
    swatches = [{"exposure": level, "color": "#" + rng.randbytes(3).hex()} for level in exposures]
    rng.shuffle(swatches)
    return {"name": name, "exposure_limit": limit, "swatches": swatches}


def check_strip(name, design, fabric, keys):
    pathlib.Path(f"{name}.json").write_text(json.dumps(design))
    run(name, [(keys, "Exported to")])
    grid = pathlib.Path(f"{name}/strip-1/strip.pgm").read_bytes()
    report = pathlib.Path(f"{name}/strip-1/report.txt").read_text().splitlines()
    assert (grid, report) == model.strip(fabric, design["laser"]["cell_mm"]), name
    assert max(grid.split(b"\n", 4)[4]) <= fabric["exposure_limit"], name
    assert load(name) == design, name


run("sample", [])
sample = load("sample")


def with_cells(cell_mm, **parts):
    return {**sample, "laser": {**sample["laser"], "cell_mm": cell_mm}, **parts}


# Rows that are short, full and just begun, on the master and on another fabric at a drawn depth.
for count, cell_mm in [(1, 2), (2, 3000), (9, 7), (10, 10), (11, 3), (20, 11), (21, 40), (37, 41)]:
    master = random_fabric("Çiğ indigo", rng.sample(range(256), count), rng.randrange(256))
    check_strip(f"master-{count}", with_cells(cell_mm, fabric=master), master, "a")

    other = random_fabric("other", [0] + rng.sample(range(1, 256), count - 1), rng.randrange(256))
    other["depth"] = rng.randint(10, 200)
    check_strip(f"other-{count}", with_cells(cell_mm, other_fabrics=[other]), other, "ga")

# The largest strip that there can be has a swatch at every exposure, in cells of 1 mm.
for limit in (0, 200, 255):
    every = random_fabric("every", range(256), limit)
    check_strip(f"largest-{limit}", with_cells(1, fabric=every), every, "a")

#!/usr/bin/env python3
"""Exports on other fabrics from the built program, and compares each job with the model's."""
import model
from driver import compare, export, load, random_shape, rng, run


def random_fabric(name):
    """Its swatches are in no order. They mostly get lighter, but some are darker than the last."""
    swatches = []
    for exposure in [0] + rng.sample(range(1, 256), rng.randint(1, 6)):
        channels = [max(0, min(255, 30 + exposure + rng.randint(-60, 30))) for _ in range(3)]
        swatches.append({"exposure": exposure, "color": "#" + bytes(channels).hex()})
    rng.shuffle(swatches)
    return {"name": name, "exposure_limit": rng.randint(40, 255), "swatches": swatches}


run("sample", [])

# Drawn masters, each with drawn fabrics at a drawn depth, and then at the depth that = finds.
matched = load("sample")
matched["laser"]["cell_mm"] = 14
matched["sizes"] = matched["sizes"][::4]
matched["shapes"] += [random_shape(100) for _ in range(12)]
totals = [model.totals(matched, size) for size in matched["sizes"]]
outcomes = set()
for number in range(12):
    matched["fabric"] = random_fabric("Çiğ indigo")
    matched["other_fabrics"] = [
        {**random_fabric(name), "depth": rng.randint(10, 200)} for name in ("W28", "b-2", "c_3")
    ]
    drawn = matched["other_fabrics"][number % 3]
    fit = model.deepest_fit(matched, totals, drawn)
    outcomes.add("no fit" if fit is None else "fit")
    for first_keys, other in [("", drawn), ("=", {**drawn, "depth": fit or drawn["depth"]})]:
        held, unmatched = map(any, zip(*(model.counts(matched, rows, other) for rows in totals)))
        outcomes.add((held, unmatched))
        name = f"matched-{number}{first_keys}"
        grids = export(name, matched, "h" if held else "y", other, first_keys)
        compare(name, matched, grids, totals, other)
assert len(outcomes) == 6, outcomes

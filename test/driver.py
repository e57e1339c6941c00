"""Runs the built program for the scripts beside it, and checks what it exports."""
import contextlib
import fcntl
import json
import os
import pty
import random
import select
import struct
import subprocess
import termios
import time

import model
from model import PANELS, points_of


def wait_until(terminal, is_done, seconds=100):
    """Reads what the program draws until `is_done` says so of it."""
    seen, deadline = b"", time.monotonic() + seconds
    while not is_done(seen):
        assert time.monotonic() < deadline, seen[-500:]
        if select.select([terminal], [], [], 0.05)[0]:
            seen += terminal.read(1 << 16)


def wait_for_text(child, terminal, text):
    def is_drawn(seen):
        assert child.poll() is None, (text, seen[-500:])
        return text.encode() in seen

    wait_until(terminal, is_drawn)


def wait_for_exit(child, terminal, seconds=100):
    wait_until(terminal, lambda _: child.poll() is not None, seconds)
    return child.returncode


@contextlib.contextmanager
def launched(name, *options, size=(24, 80), stderr=None):
    """Opens name.json on a terminal of its own, which can be closed, and waits for the screen.

    Exports go to the folder `name`. Standard error is the terminal, unless it's given.
    """
    ours, theirs = pty.openpty()
    fcntl.ioctl(theirs, termios.TIOCSWINSZ, struct.pack("HHHH", *size, 0, 0))
    child = subprocess.Popen(
        [os.environ["PROGRAM"], f"{name}.json", "--out", name, *options],
        stdin=theirs,
        stdout=theirs,
        stderr=stderr or theirs,
        start_new_session=True,
        preexec_fn=lambda: fcntl.ioctl(0, termios.TIOCSCTTY, 0),
    )
    try:
        with open(ours, "r+b", buffering=0) as terminal:
            wait_for_text(child, terminal, "Marking time")
            yield child, terminal
    finally:
        child.kill()
        os.close(theirs)


def run(name, steps, *options):
    """For each step, types its keys and waits for its text to be drawn. Then it quits."""
    with launched(name, *options, size=(40, 120)) as (child, terminal):
        for keys, text in steps:
            terminal.write(keys.encode())
            wait_for_text(child, terminal, text)
        terminal.write(b"q")
        assert wait_for_exit(child, terminal, 30) == 0


def load(name):
    with open(f"{name}.json") as file:
        return json.load(file)


def export(name, design, key="h", other=None, first_keys=""):
    """Returns each size's width, height and cells. The key is y for a design within its limit.

    `other` is the fabric to export, or None for the master. `first_keys` are typed on that fabric.
    """
    with open(f"{name}.json", "w") as file:
        json.dump(design, file)
    keys, title, prefix = "e", "Export every size?", ""
    if other:
        position = [each["name"] for each in design["other_fabrics"]].index(other["name"])
        keys = "g" * (position + 1) + first_keys + "e"
        title, prefix = f"Export every size on {other['name']}?", f"{other['name']}."
    run(name, [(keys, title), (key, "Exported to")])
    grids = []
    for size in design["sizes"]:
        with open(f"{name}/job-1/{prefix}{size['name']}.pgm", "rb") as file:
            magic, _comment, dimensions, most, cells = file.read().split(b"\n", 4)
        width, height = map(int, dimensions.split())
        assert (magic, most, len(cells)) == (b"P5", b"255", width * height)
        grids.append((width, height, cells))
    return grids


def check_limit_and_trims(design, grids, other=None):
    cell_mm = design["laser"]["cell_mm"]
    for size, (width, _, cells) in zip(design["sizes"], grids):
        assert max(cells) == (other or design["fabric"])["exposure_limit"]
        for trim in size["trims"]:
            for x, y in points_of(trim):
                assert cells[y // cell_mm * width + x // cell_mm] == 0, (size["name"], x, y)


def compare(name, design, grids, totals, other=None):
    for size, (width, height, cells), rows in zip(design["sizes"], grids, totals):
        assert (width, height) == (len(rows[0]), len(rows)), (name, size["name"])
        for y, row in enumerate(model.levels(design, rows, other)):
            for x, level in enumerate(row):
                assert cells[y * width + x] == level, (name, size["name"], x, y, level)
    with open(f"{name}/job-1/report.txt") as file:
        lines = [" ".join(line.split()) for line in file]
    expected = model.report(design, totals, other)
    assert lines == expected, (lines, expected)


LANDMARKS = ["waist", "pocket", "crotch", "thigh", "knee", "hem"]
rng = random.Random(1)


def random_shape(reach):
    return {
        "kind": rng.choice(["crease", "patch"]),
        "panel": rng.choice(PANELS),
        "landmark": rng.choice(LANDMARKS),
        "across": rng.randint(-reach, reach),
        "down": rng.randint(-reach, reach),
        "length": rng.randint(1, 500),
        "width": rng.randint(1, 200),
        "angle": rng.randrange(360),
        "strength": rng.randrange(256),
    }

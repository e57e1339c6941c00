"""Works out a job's or a strip's files from a design's file, slowly and without the program.

It tries every shape on every cell, and uses exact numbers for all but a shape's profile.
"""
import cmath
import functools
import math
from fractions import Fraction

PANELS = ["front_right", "front_left", "back_left", "back_right"]


def point(text):
    return tuple(map(int, text.split(",")))


def points_of(trim):
    if trim["kind"] == "rivet":
        (x, y), radius = point(trim["center"]), trim["radius"]
        reach = range(-radius, radius + 1)
        return [(x + a, y + b) for a in reach for b in reach if a * a + b * b <= radius * radius]
    xs, ys = map(sorted, zip(point(trim["corner"]), point(trim["opposite"])))
    return [(x, y) for x in range(xs[0], xs[1] + 1) for y in range(ys[0], ys[1] + 1)]


def cells_over_trims(size, cell_mm):
    """A point on the line between two cells is in both."""
    return {
        (column, row)
        for trim in size["trims"]
        for x, y in points_of(trim)
        for column in (x // cell_mm, (x - 1) // cell_mm)
        for row in (y // cell_mm, (y - 1) // cell_mm)
    }


def is_inside(outline, x, y):
    """Counts the edges that pass on or to the left of a place, whose halves are exact in a float."""
    crossings = 0
    for a, b in zip(outline, outline[1:] + outline[:1]):
        (x1, y1), (x2, y2) = (a, b) if a[1] < b[1] else (b, a)
        crossings += y1 <= y < y2 and (y - y1) * (x2 - x1) <= (x - x1) * (y2 - y1)
    return crossings % 2 == 1


def smooth_step(depth, falloff):
    if depth <= 0:
        return 0
    t = min(1, depth * 100 / falloff) if falloff else 1
    return 3 * t**2 - 2 * t**3


def brush(shape, size, cell_mm):
    """Returns a function that gives the shape's exposure at a place in this size."""
    across, down = (Fraction(size["grade"][axis], 100) for axis in ("across", "down"))
    anchor_x, anchor_y = point(size[shape["panel"]]["landmarks"][shape["landmark"]])
    center_x = anchor_x + math.trunc(shape.get("across", 0) * across)
    center_y = anchor_y + math.trunc(shape.get("down", 0) * down)
    stretch_x, stretch_y = float(across), float(down)
    turn = cmath.rect(1, math.radians(shape.get("angle", 0)))
    bend, falloff = shape.get("bend", 0), shape.get("falloff", 100)
    two_cells = 2 * cell_mm / min(across, down)
    length, width = (float(max(shape[extent], two_cells)) for extent in ("length", "width"))

    def exposure(x, y):
        place = complex((x - center_x) / stretch_x, (y - center_y) / stretch_y) / turn
        along = 2 * place.real / length
        aside = 2 * (place.imag - bend * along**2) / width
        if shape["kind"] == "patch":
            part = smooth_step(1 - math.hypot(along, aside), falloff)
        else:
            girth = math.sqrt(smooth_step(1 - abs(along), falloff))
            part = girth - aside**2 / girth if abs(aside) < girth else 0
        return math.floor(shape["strength"] * part + 0.5)

    return exposure


def cloth_cells(design, size):
    """Returns rows of each cell's panel and center, with None for one on a trim or off the cloth."""
    cell_mm = design["laser"]["cell_mm"]
    outlines = {panel: [point(text) for text in size[panel]["outline"]] for panel in PANELS}
    trims = cells_over_trims(size, cell_mm)

    def cell(column, row):
        x, y = (column + 0.5) * cell_mm, (row + 0.5) * cell_mm
        panel = next((panel for panel in PANELS if is_inside(outlines[panel], x, y)), None)
        return None if panel is None or (column, row) in trims else (panel, x, y)

    corners = [corner for outline in outlines.values() for corner in outline]
    width, height = (math.ceil(Fraction(max(axis), cell_mm)) for axis in zip(*corners))
    return [[cell(column, row) for column in range(width)] for row in range(height)]


def totals(design, size):
    """Returns the rows of total exposures, with None for a cell on a trim or off the cloth."""
    cell_mm, shapes = design["laser"]["cell_mm"], design["shapes"]
    brushes = {
        panel: [brush(shape, size, cell_mm) for shape in shapes if shape["panel"] == panel]
        for panel in PANELS
    }

    def total(panel, x, y):
        return sum(exposure(x, y) for exposure in brushes[panel])

    return [[total(*cell) if cell else None for cell in row] for row in cloth_cells(design, size)]


def shade(swatches, exposure):
    """Red, green and blue are each on the line between two swatches, and a half rounds up."""
    colors = {tested: bytes.fromhex(color[1:]) for tested, color in swatches}
    below = max(tested for tested in colors if tested <= exposure)
    above = min(tested for tested in colors if tested >= exposure)
    part = Fraction(exposure - below, above - below) if above > below else 0
    return bytes(
        math.floor(a + (b - a) * part + Fraction(1, 2)) for a, b in zip(colors[below], colors[above])
    )


@functools.cache
def lightness(swatches, exposure):
    red, green, blue = shade(swatches, exposure)
    return 3 * red + 6 * green + blue


def fades(fabric):
    """Returns the fade of every exposure whose shade is known."""
    swatches = tuple((swatch["exposure"], swatch["color"]) for swatch in fabric["swatches"])
    known = range(max(swatches)[0] + 1)
    return {level: lightness(swatches, level) - lightness(swatches, 0) for level in known}


def matcher(design, other):
    """Returns a function that gives a total's match, and whether it's unmatched."""
    on_master, on_other = fades(design["fabric"]), fades(other)

    @functools.cache
    def match(total):
        level = min(total, design["fabric"]["exposure_limit"])
        is_unknown = level not in on_master
        fade = on_master[max(on_master) if is_unknown else level]
        hundred_aims = fade * other.get("depth", 100)
        reaching = [exposure for exposure in on_other if 100 * on_other[exposure] >= hundred_aims]
        if reaching:
            return min(reaching), is_unknown
        return min(on_other, key=lambda exposure: (-on_other[exposure], exposure)), True

    return match


def levels(design, rows, other=None):
    """`other` is the fabric that's exported, or None for the master."""
    if other:
        match = matcher(design, other)
        rows = [[None if total is None else match(total)[0] for total in row] for row in rows]
    limit = (other or design["fabric"])["exposure_limit"]
    return [[min(total or 0, limit) for total in row] for row in rows]


def counts(design, rows, other):
    """Returns how many cells are held, and how many are unknown or, on another fabric, unmatched."""
    cloth = [total for row in rows for total in row if total is not None]
    if other:
        matches = list(map(matcher(design, other), cloth))
        held = sum(exposure > other["exposure_limit"] for exposure, _ in matches)
        return held, sum(is_unmatched for _, is_unmatched in matches)
    limit = design["fabric"]["exposure_limit"]
    tested = [swatch["exposure"] for swatch in design["fabric"]["swatches"]]
    held = sum(total > limit for total in cloth)
    return held, sum(not min(tested) <= min(total, limit) <= max(tested) for total in cloth)


def deepest_fit(design, totals_by_size, other):
    rows = [{total for rows in totals_by_size for row in rows for total in row}]
    fitting = [d for d in range(10, 101) if counts(design, rows, {**other, "depth": d}) == (0, 0)]
    return max(fitting, default=None)


def marking_seconds(design, rows, other):
    laser, seconds = design["laser"], 0
    for row in levels(design, rows, other):
        marked = [column for column, level in enumerate(row) if level]
        if marked:
            swept_mm = (marked[-1] - marked[0] + 1) * laser["cell_mm"]
            dwell = sum(row) * laser["cell_mm"] ** 2 * laser["dwell_microseconds"]
            seconds += Fraction(swept_mm, laser["sweep_mm_per_second"])
            seconds += Fraction(laser["row_change_microseconds"] + dwell, 10**6)
    return math.ceil(seconds)


def missing_lines(design):
    """Returns a line for each size in which a shape with some strength, taken alone, marks no cell."""
    lines = []
    for size in design["sizes"]:
        cloth = [cell for row in cloth_cells(design, size) for cell in row if cell]
        numbers = []
        for number, shape in enumerate(design["shapes"], 1):
            exposure = brush(shape, size, design["laser"]["cell_mm"])
            marks = (exposure(x, y) > 0 for panel, x, y in cloth if panel == shape["panel"])
            if shape["strength"] > 0 and not any(marks):
                numbers.append(str(number))
        if numbers:
            noun = "shape" if len(numbers) == 1 else "shapes"
            lines.append(f"{size['name']}: no mark from {noun} {', '.join(numbers)}")
    return lines


def report(design, totals_by_size, other=None):
    """Returns the report's lines, with one space between words."""
    fabric = other or design["fabric"]
    lines = [f"Fabric: {fabric['name']}", f"Exposure limit: {fabric['exposure_limit']}"]
    if other:
        lines.append(f"Matched to {design['fabric']['name']} at depth {other.get('depth', 100)}%.")
    lines += [
        f"Each cell is {design['laser']['cell_mm']} mm square. 0 (black) is laser off.",
        "",
        "Size Marking time Held at limit " + ("Unmatched" if other else "Unknown shade"),
    ]
    for size, rows in zip(design["sizes"], totals_by_size):
        held, unknown = counts(design, rows, other)
        minutes, seconds = divmod(marking_seconds(design, rows, other), 60)
        lines.append(f"{size['name']} {minutes} min {seconds:02} s {held:,} {unknown:,}")
    missing = missing_lines(design)
    return lines + [""] + missing if missing else lines


def strip(fabric, cell_mm):
    """Returns a test strip's grid as a file, and its report's lines. It paints square by square."""
    side, gap = math.ceil(40 / cell_mm), math.ceil(10 / cell_mm)
    limit = fabric["exposure_limit"]
    swatches = sorted((swatch["exposure"], swatch["color"]) for swatch in fabric["swatches"])
    painted, held, lines = {}, [], []
    left = top = 0
    for number, (tested, _) in enumerate(swatches, 1):
        exposure = min(tested, limit)
        painted.update({(left + x, top + y): exposure for x in range(side) for y in range(side)})
        left, top = (left + side + gap, top) if number % 10 else (0, top + side + gap)
        color = "#" + shade(swatches, exposure).hex() if exposure >= swatches[0][0] else "unknown"
        lines.append(f"Square {number}: exposure {exposure}, shade {color}")
        if tested > limit:
            advice = f"so don't compare it with the swatch at {tested}"
            held.append(f"Held at the limit: square {number}, {advice}.")
    width, height = (max(axis) + 1 for axis in zip(*painted))
    header = f"P5\n# Cells of {cell_mm} mm. 0 is laser off.\n{width} {height}\n255\n"
    cells = bytes(painted.get((x, y), 0) for y in range(height) for x in range(width))
    heading = [
        f"Fabric: {fabric['name']}",
        f"Exposure limit: {limit}",
        f"Each cell is {cell_mm} mm square. 0 (black) is laser off.",
    ]
    return header.encode() + cells, heading + held + [""] + lines

# Denim Fade Designer

Paint creases and worn patches for a laser to fade onto jeans, in a terminal. It previews the washed shade, flags spots that would weaken the cloth, and exports an intensity grid and a marking time for each size.

    stet build
    tmp/main jeans.json

If `jeans.json` isn't there, it's made with sample jeans in five sizes and a sample wash. Add `--blank` to start it with no shapes. Your work is saved as you go. The terminal should be at least 80 by 24, and shades need true color: a larger window shows more detail.

**The sample's fabric, laser and pattern weren't measured.** Put in your own before you mark real cloth (see "The design's file").

## Keys
| Key | What it does |
|-|-|
| Arrows | Move the cursor, or the shape that you hold. Shift moves five times as far |
| `c` `p` | Add a crease or a patch, tied to the nearest landmark |
| Enter, Tab | Pick up the shape at the cursor or put it down, and hold the next shape |
| `s` `l` `w` `r` `b` `f` | More strength, length, width, rotation, bend or falloff (a crease's taper, a patch's softness) |
| `t` | Tie the shape to the next landmark: waist, pocket, crotch, thigh, knee or hem |
| `d` `m` `x` `o` | Copy the shape, mirror it to the other leg, remove it, or move it later in the list |
| `u` | Undo |
| `n` `z` `v` | Show the next size, zoom in, or switch between the washed shade and the exposure, which needs no color |
| `!` | Go to the highest exposure in any size |
| `e` | Export |
| `?` `q` | List the keys, and quit |

A capital does the opposite, so `S` is less strength and `U` is redo.

In the preview, a red `!` is a spot over the fabric's limit, and a purple `?` is a shade beyond your swatches. A size with a spot over the limit has a `!` on its tab. Rivets and labels are copper, and landmarks are green.

## What's exported
Each export makes a new folder, `exports/job-1`, `exports/job-2` and so on. To choose another place than `exports`, pass `--out FOLDER`. A job has:
- A grid for each size, such as `W32.pgm`. It's a binary PGM picture of the bed from its top left corner, with one byte for each cell. **0, which is black, means laser off.** A cell whose shapes add up to more than the limit is held at the limit.
- `report.txt`, with each size's marking time and its counts of held and unknown cells.
- `design.json`, the design that it was made from.

## The design's file
It's JSON. Quit before you edit it. Exposures run from 0 to 255. A point is `"x,y"`, in whole millimeters up to 3,000 from the bed's top left corner.

| Part | What it holds |
|-|-|
| `fabric` | The `exposure_limit`, and the washed `swatches`, each with its `exposure` and its `color` |
| `laser` | `cell_mm`, the side of a cell. For the marking time: `sweep_mm_per_second`, `row_change_microseconds`, and `dwell_microseconds`, which is the time to give one level of exposure to a square millimeter |
| `shapes` | What you paint |
| `sizes` | Each has a `name`, a `grade` that stretches shapes `across` and `down` by 50 to 200 percent, its `trims`, and four panels. A panel has an `outline`, six `landmarks`, and any `stitching` to draw |
| `trims` | `{"kind": "rivet", "center": "180,68", "radius": 6}` or `{"kind": "label", "corner": "830,22", "opposite": "910,72"}` |

## What's proved
For every design:
- No cell in the bytes of a grid's file is over the limit, and a cell is 0 if any part of a rivet or a label is in it. Every other cell on the cloth has its total exposure, held at the limit.
- A cell's total is the sum of what each shape gives it, and reordering the shapes changes no cell.
- A size's count of cells over the limit is exact for its grid.
- An exposure's shade is unknown exactly when it's beyond the swatches. A tested exposure has its swatch's color, and any other known shade lies between the colors of a swatch on each side.
- In every size, a shape's center is at its stretched offset from that size's landmark, to within a millimeter.

## What's only tested
The profile of a crease or a patch around its center, looking up a landmark by its name, how far a grid extends, which cells are on which panel, the marking time, the screen and the keys, and that the preview and its warnings are up to date. So are reading and saving the design, and that an export passes the fabric's limit to the proved code and writes the bytes that it gets back. Saves and exports are tested against crashes, a failing disk and a second copy of the program. A script checks the built program's grids against the design's file.

# Denim Fade Designer

This is a terminal program for a designer at a denim laundry, where a laser fades jeans to make them look worn. You paint creases and worn patches on the panels of a pair of jeans. Each shape is tied to a landmark such as the knee, so one design serves every size. The program previews the washed shade, flags spots that would weaken the cloth, and exports a **job** for the laser, with an intensity grid and a marking time for each size.

**The sample's fabric, laser and pattern weren't measured.** Put in your own before you mark real cloth (see "The design's file").

## A first job
Build the program, and open a file that isn't there yet. The terminal should be at least 80 by 24, and shades need true color. A larger window shows more detail.

    stet build
    tmp/main jeans.json

The program makes `jeans.json`, with sample jeans in five sizes and 24 sample shapes, and shows the size W32.

1. Press Tab to hold the first shape. The sidebar says `1/24 patch, front left`.
2. Press `s` to make it stronger. Its strength is now 105, and the sidebar says `Peak 125, limit 200`.
3. Press `e` to export, and `y` to confirm. The bottom line says `Exported to exports/job-1`.
4. Press `q` to quit. Your work was saved as you went.

The folder `exports/job-1` now has a grid for each size, a copy of the design and a report. Read the report:

    cat exports/job-1/report.txt

It says how long each size takes to mark, and that no cell is over the fabric's limit or beyond its tested shades:

    Fabric: Sample indigo (untested)
    Exposure limit: 200
    Each cell is 2 mm square. 0 (black) is laser off.

    Size  Marking time  Held at limit  Unknown shade
    W28     0 min 50 s              0              0
    W30     0 min 54 s              0              0
    W32     0 min 58 s              0              0
    W34     1 min 01 s              0              0
    W36     1 min 05 s              0              0

To start a new file with no shapes, add `--blank` to the command.

## Keys
| Key | What it does |
|-|-|
| Arrows | Move the cursor, or the shape that you hold. Shift moves five times as far |
| `c` `p` | Add a crease or a patch, tied to the nearest landmark |
| Enter, Tab | Pick up the shape at the cursor or put it down, and hold the next shape |
| `s` `l` `w` `r` `b` `f` | More strength, length, width, rotation, bend or falloff (a crease's taper, a patch's softness) |
| `t` | Tie the shape to the next landmark: waist, pocket, crotch, thigh, knee or hem |
| `d` `m` `x` `o` | Copy the shape, mirror it to the other leg, remove it, or move it later in the list |
| `u` | Undo |
| `g` | Show the next fabric |
| `k` `=` | On another fabric, add 5 to its depth, or set the greatest depth up to 100 at which no size has a cell over the limit or unmatched |
| `n` `z` `v` | Show the next size, zoom in, or switch between the washed shade and the exposure, which needs no color |
| `!` | Go to the highest exposure in any size |
| `e` | Export every size on the fabric shown, and `y` to confirm. If a size is over the limit it takes `h`, to hold those cells at the limit. Page Down scrolls a long list of sizes |
| `a` | Export a test strip for the fabric shown, at once |
| `?` `q` | List the keys, and quit |

A capital does the opposite, so `S` is less strength and `U` is redo.

`m` flips a shape left to right about its landmark. If the waist and hem landmarks of its panel are farther apart across than down in the size shown, it flips it top to bottom instead. **Legs that are laid at a slant aren't mirrored truly.**

A shape is marked at least two cells long and wide, which is about 4 mm in the sample. For finer creases, lower `cell_mm`. **A patch that's two cells wide can peak at half of its strength in some sizes.**

A shape that's carried within its panel keeps its landmark, however near it comes to another, so press `t` to change that. `m` always adds a shape, even if the other leg already has a twin.

In the preview, a red `!` is a spot over the fabric's limit, and a purple `?` is a shade beyond your swatches. A size with a spot over the limit has a `!` on its tab. Rivets and labels are copper, and landmarks are green.

## Other fabrics
To run one look on several denims, list them in the file's `other_fabrics`. The design's own `fabric` is the **master**. The program opens on it, and strengths stay in its numbers whichever fabric you edit on.

A shade's lightness is 3 × red + 6 × green + blue, and a fabric's **fade** at an exposure is its lightness there, minus that at 0. A cell's **aim** is the master's fade at the level that the master's export gives it, times the other fabric's **depth** in percent. Its **match** is the least exposure, up to that fabric's highest swatch, whose fade is at least the aim. A match over that fabric's own limit is held there.

A cell is **unmatched** if its shade on the master is unknown, and then the master's highest swatch stands in for its level. It's also unmatched if no exposure reaches its aim, and then it gets the least exposure with the greatest fade.

The previews, the sidebar, the tabs' flags and `!` are of the fabric shown, with matches in place of totals. On another fabric, `?` marks the unmatched cells. They're counted in the export's question, but only cells over the limit make it take `h`. A depth is saved and undone like a shape's setting, and undoing or redoing it shows its fabric.

## What's exported
Each export with `e` makes a new folder, `exports/job-1`, `exports/job-2` and so on. To choose another place than `exports`, pass `--out FOLDER`.

- A job has a grid for each size, such as `W32.pgm`, or `raw.W32.pgm` on another fabric that's named `raw`. It's a binary PGM picture of the bed from its top left corner, with one byte for each cell. **0, which is black, means laser off,** so software that burns black hardest has to be set to invert it. A cell whose shapes add up to more than the limit is held at the limit.
- Its `report.txt` gives each size's marking time and its counts of held and unknown cells. For another fabric, it also names the master and the depth, and counts unmatched cells in place of unknown ones. It ends with any shapes that are missing.
- Its `design.json` is the whole design that it was made from, with all of its fabrics.

**After a disk error, "Not exported: it may or may not have been done" can mean that a whole job is there.** Look in the export folder before you try again.

That `design.json` is the job's **record**. The program refuses to open or create a file named `design.json` in a folder that has a `report.txt`: it says so, writes nothing and exits with 1. For a repeat order, copy the file elsewhere and work on the copy. A record is known only by those two names, so it's still refused after its folder is renamed or moved, but not once either file is renamed or the report is removed.

A shape is **missing** from a size if its strength is above 0 and, taken alone and before the limit, it gives no exposure to any cell there. It may be off its panel, on a rivet or a label, or under another panel's outline. One marked cell is enough not to be missing, and that's judged on the master, whichever fabric is exported. The export's question and the report have a line for each size that misses any, such as `W30: no mark from shapes 7, 8`, with the sidebar's numbers. The notice after that export points to the report. You still answer with `y`, or `h` over the limit.

## Test strips
To check a new roll, press `a`, mark the strip on an offcut, wash it, and compare it with your swatches. It has an even square for each swatch of the fabric shown, at that swatch's exposure. Shapes, sizes, trims, matching and depth play no part.

The squares go in rising order from the top left corner, ten to a row. A side is 40 mm and a gap is 10 mm, each rounded up to whole cells. Each strip gets a new folder beside the jobs, `exports/strip-1` and so on. Its `strip.pgm` is in the form of a size's grid, and is just large enough for the squares. Its `report.txt` names the fabric, and ends with each square's exposure and shade.

**A swatch that's over the fabric's limit has its square held at the limit,** so that square can't be compared with it. The notice says so, and the report names the square. Whatever stops a job stops a strip too, and so does a fabric with no swatches.

A strip's number can be used again once its folder is moved, and its report has no date or roll to tell the two apart.

## While it exports
Keys that you press before a job's or a strip's notice appears wait for the export. They then do their work, but don't remove the notice. If they export again, the new notice replaces a success, and goes below a failure. A key that you press a second or more after a notice appeared clears it.

After a signal or a closed terminal, the program has 10 minutes to finish the export and save your edits.

If the program ends before a key has cleared a failure's notice, that's printed on standard error. After `q` the exit code is then 1, and Ctrl-C and signals exit as usual.

## The design's file
The file is JSON. Nobody is to edit it while it's open, so quit first. Exposures run from 0 to 255. A point is `"x,y"`, in whole millimeters up to 3,000 from the bed's top left corner.

| Part | What it holds |
|-|-|
| `fabric` | The `exposure_limit`, and the washed `swatches`, each with its `exposure` and its `color` |
| `other_fabrics` | This may be left out. Each is in the form of `fabric`, and may have a `depth` from 10 to 200, by default 100. Their names follow the rules for sizes' names. If there are any, every fabric needs a swatch at 0, the master too |
| `laser` | `cell_mm`, the side of a cell. For the marking time: `sweep_mm_per_second`, `row_change_microseconds`, and `dwell_microseconds`, which is the time to give one level of exposure to a square millimeter |
| `shapes` | What you paint |
| `sizes` | Each has a `name`, a `grade` that stretches shapes `across` and `down` by 50 to 200 percent, its `trims`, and four panels. A panel has an `outline`, six `landmarks`, and any `stitching` to draw |
| `trims` | `{"kind": "rivet", "center": "180,68", "radius": 6}` or `{"kind": "label", "corner": "830,22", "opposite": "910,72"}` |

The file is refused if a rivet or a label has no part on any panel of its size, and the message says which it is. Touching an outline is enough. **A trim that's mistyped onto other cloth isn't caught,** and then the laser can fire on its real place.

## What's proved, and what's only tested
What's **proved** has been shown by Stet's prover to hold for every design, on each of its fabrics. What's **only tested** has been tried on examples, many of them drawn at random. All of the proofs have three gaps:

- They don't say that the program never panics.
- They say what an export has if it's made. It's only tested that it's made when you ask, and that it reaches the disk with just those files and bytes, whole or not at all.
- They say what's handed to the terminal library to draw, and not that you see it. If you type `e` and its answer at once, the job can be exported before the question shows its warning, its counts or its missing shapes.

### Jobs
It's proved that no cell of a job's grid is over the limit, and that a cell is 0 if any part of a rivet or a label is in it. Every other cell on the cloth has its total exposure, or on another fabric its match, held at the limit.

It's also proved that a job has a grid for every size, under that size's name, which reaches as far as every outline. It's made with the design's own shapes and cell size, and the exported fabric's own limit. The master's grids are made without the other fabrics. No edit changes the laser, the sizes, or anything of a fabric but its depth.

Only tests check which cells are on the cloth and on which panel. The same goes for the marking time, the files' names, and the text of the grid's header and the report.

### Test strips
It's proved that a strip is made with the fabric shown and the design's cell size. It has one square for each swatch, in rising order, at that swatch's exposure or else held at the limit. Every cell of a square has that exposure, and every other cell is 0. The squares and the grid are laid out as "Test strips" says above, and exporting a strip never replaces or removes a file or a folder.

Only tests check the text of the header, the report and the notice, and that the report's numbers are the grid's. They also check that `a` adds just one folder, with the right name and place, and leaves the design, the held shape and undo as they were.

### Shapes
It's proved that a cell's total is the sum of what each shape gives it, so that reordering the shapes changes no cell, and that a shape changes no cell of another panel.

It's proved that in every size a shape's center is at its stretched offset from that size's landmark, to within a millimeter. The shape has its whole strength at that point, and no more anywhere. A cell is measured at its own center, so even the nearest one may get less. In two sizes with the same stretch, a shape gives the same exposure at the same offset from its center. The twin that `m` adds is on the other leg and tied to the same landmark, with its offset flipped as "Keys" says.

Only tests check how a shape fades around its center, how it's turned, bent and stretched, and that a thin one doesn't fall between the cells. The same goes for a twin's rotation and bend, when a move changes a shape's panel, and looking up a landmark by its name.

### Shades and other fabrics
It's proved that a shade is unknown exactly when it's beyond the swatches. A tested exposure has its swatch's color, and any other known shade is on the straight line between the nearest swatch on each side.

It's proved that every total's match, and whether it's unmatched, are as "Other fabrics" says. Cloth that wasn't painted gets 0 and isn't unmatched, and no match is beyond that fabric's swatches. A cell that's counted neither as held nor as unmatched has the least exposure that reaches its aim. The search behind `=` finds the greatest depth from 10 to 100 that fits every size, and finds none only if none fits.

Only tests check the colors in the preview and the shades in the sidebar. They also check that `=` sets the depth that was found, what `g`, `G`, `k` and `K` do, and that the master's report doesn't depend on the other fabrics.

### Warnings before an export
It's proved that a size's peak is exact, and so are its counts of cells that are over the limit, and unknown or unmatched. They and the preview's grid are never out of date, and are of the grid that an export would encode. Going to the peak finds the highest total or match of any size, if anything is marked.

It's proved that the preview draws a `!` on every character that has a cell over the limit under it, and otherwise a `?` if it has an unknown or unmatched one. No marker or stitching hides them, and with no zoom the whole size is in view.

It's proved that a job is exported only from the export's question, after a `y` if every size is within the limit of the fabric that's exported. Otherwise the question has its warning, and the answer has to be `h`. The question has a table that's made from every size's counts, and an up-to-date line for each size that misses any shape. Every shape that's missing is found, in rising order, and no other is.

Only tests check the screen's layout and words, the flags on the tabs, the numbers as they're printed, and which key does what outside the question, `!` included. They also check that the lines about missing shapes print the shapes that were found, come in order and can be read on the screen, and that the report and the notice tell of them.

### Notices after an export
It's proved that every notice that hasn't been cleared is drawn, and that a new notice removes a failure's only if it says the same. If a failure's notice is still there when the screen closes, it's printed, and the exit code isn't 0.

Only tests check which notices are failures, which keys came before a notice and that those don't clear it, and that an export is finished after a signal or a closed terminal.

### Opening and saving
It's proved that only the design's save replaces a file, and only after a check that the file has what this run last read or wrote. Work counts as saved only once a save has succeeded. When the screen ends, the program saves the design as you left it, and checks that any shapes or depths that you changed are in the file. If either fails, it tries to rescue the design, by saving a copy or else printing it, and exits with 1.

**The file is compared just before it's replaced. If another program, such as an editor, writes in that instant, its change may be lost.** Neither a proof nor a test rules that out.

Three checks are proved to have been made and passed, but what each of them finds is only tested:

- A design's file is opened or made only after the check that it isn't a job's record. That's made once, at the start.
- A design opens only after the check that none of its trims is wholly off the cloth.
- A job or a strip is exported only after the check that nobody else has changed the design's file. That's made once, before any wait for another designer's export, which can last 30 seconds. **A change after it, even to the limit, doesn't stop the export.**

Whenever a file is read, the program also checks the ranges of its numbers, that no two swatches share an exposure, that no two sizes or other fabrics share a name, and that matching has its swatches at 0.

Only tests check undo, writing the design as JSON and reading it back, that saves go to the path that was opened, saving as you go or after a signal, and that a rescue succeeds and isn't made without need. Saves and exports are tested against crashes, a failing disk and other copies of the program.

## Running the checks
    stet prove --thorough
    stet test --thorough --scripts

The scripts in `test/` run the built program. They compare every cell and every line of the report with a slow model that works them out separately, for 26 jobs and 19 strips. They also check the limit and the trims on the largest grid, try to open a job's record from several folders, and end the program during an export, by keys, by signals and by closing its terminal. AGENTS.md has a map of the code and the tests.

# Notes

## Rules that must always hold
They hold on every fabric, with that fabric's own limit and swatches, and with matches in place of totals.

1. No exported cell exceeds the fabric's exposure limit, in a job or in a test strip.
2. The laser never fires on a rivet or a label, even on a cell that only partly covers one or touches its edge. No design opens with one that's wholly off the cloth.
3. Reordering my shapes never changes the exposure of any cell.
4. I'm never shown a guessed shade: one beyond my tested swatches is marked as unknown.
5. Before I export a job, I'm told of every cell that's over the limit, in every size. I'm also told of every shape that's missing from a size, as judged on the master, and of no other.
6. A shape follows its landmark from size to size.
7. Moving a shape along a seam never changes its panel. Its limit: past a seam's end, or coming down from above the waist, a shape whose center is on the other leg may be tied there.
8. I don't lose my work, and nobody else's change to the file is overwritten. Its limit: nobody is to edit a design's file while it's open, and a write in the instant between a save's check and its rename is lost.
9. An export never changes my design, and neither an export nor opening a job's `design.json` changes an earlier job or strip.
10. On another fabric, every cell of a job has the least exposure that reaches its aim, or was counted as over the limit or unmatched before I answered. The other fabrics play no part in the master's grids or report.
11. Every cell of a test strip's square has the exposure that the report gives for it, and every other cell is 0.
12. An export that I've begun is finished, or I'm told that it wasn't, whatever I press meanwhile.

## Other rules
**Shapes**
- A shape that's carried onto another panel is tied to the nearest landmark there. But it keeps its panel and landmark after a step that leaves its center on its own panel or that panel's edge, or that begins and ends on one other panel and takes the center no farther from its own outline.
- A shape that's carried stops at the edge of the view. One whose center is already beyond it can be moved along or back, but no farther out.
- `t` refuses a landmark that's over 6,000 mm across or down from the shape, before the stretch. It may shift a shape by a millimeter in a stretched size.
- A thin shape's length and width are each raised to two cells at the size's lesser stretch, and its strength isn't lowered for that. The file keeps the numbers as they were painted.
- Left and right are the wearer's. Mirroring takes the two legs to lie as mirror images on the bed. A twin's rotation is the opposite of its shape's, and so is its bend if it was flipped top to bottom.
- A run of moves, or of steps of one setting, is undone at once. Each fabric's depth is a setting of its own, and `=` is always a step by itself. Undoing a depth leaves the held shape held, and undoing a change to the shapes leaves the fabric shown. Undo doesn't outlast the session.

**Cells and shades**
- A cell belongs to the panel that its center is on, and so does a shape's center. That leaves out a panel's right and bottom edges on the bed. Where outlines overlap, the first of front right, front left, back left and back right has it.
- A cell that's held at the limit has the limit's shade. So does a strip's square, whose shade is `unknown` if every swatch is over the limit.
- With no swatch at exposure 0, even unmarked cloth has an unknown shade.
- A cell that's over the master's limit gives no warning for that on another fabric.
- Where the master is no lighter than its unmarked cloth, the match is 0.
- The scale under a fabric's name is of that fabric's own exposures, so its `?` means beyond the swatches on any fabric.
- The marking time counts a row change for each row that has a mark, a sweep from its first mark to its last, and the dwell. It leaves out loading the garment, and is rounded up to a second.

**Exports and notices**
- A new job, strip or rescued design is numbered after the highest of its kind in the export folder. A name counts with or without `.json`, so a file `job-7.json` makes the next job `job-8`.
- If the design's file has changed and the fabric has no swatches, a strip's notice gives the first reason.
- If the disk fails once a strip's folder is in place, the strip stays, and the notice says that a power cut may lose it. It says `Not exported:` only if the disk can't then be asked whether the strip is there. Either notice counts as a failure's.
- A key that comes within 0.75 s of an export's notice counts as pressed before it, even a `q`.
- Notices that show together each get a line: a key's own first, and then the exports', oldest first. Failures with the same words are shown once.
- Keys that were pressed before a signal still do their work. A terminal that's closed loses the keys that the program hadn't read, such as those pressed during an export. A second SIGINT ends the program at once, without saving.

**The design's file**
- A size's name is also its file's name, so it may have only A to Z, a to z, digits, `-` and `_`, and two can't differ only in case. The master's name is free of these rules, and another fabric may share it.
- A file with an unknown or repeated name is refused and left alone.
- A link that leads to a job's record is refused as the record is, and so is `Design.json` on a disk that ignores case. To find a job's report, the program may read anywhere.
- If another program changes the file while it's open, nothing more is saved there. Work that can't be saved by the end, or that was saved in this session and is no longer in the file, goes to `unsaved-N.json` in the export folder, or failing that is printed.
- The work that's looked for in the file at the end is the shapes, if they were changed, and each depth that was changed, under its fabric's name.
- If a save fails and the file can't be read back either, the work counts as unsaved, even after an undo. If that save did reach the file, it's then taken for another program's change.

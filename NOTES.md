# Notes

## Open question
- **Should a shape that a size's stretch has left over a seam keep its panel past that seam's end?** It keeps it along the seam, by rule 16. But where the legs part below the crotch, a step down can take its center farther from its own panel, and that ties it to the other leg. So does a step back onto the cloth from above the waist.

## Rules that must always hold
1. No exported cell exceeds my fabric's exposure limit, in a job or in a test strip.
2. The laser never fires on a rivet or a label, even on a cell that only partly covers one.
3. Reordering my shapes never changes the exposure of any cell.
4. I'm never shown a guessed shade: one beyond my tested swatches is marked as unknown.
5. I'm told of every spot where my shapes add up to more than the limit, in every size, before I export a job.
6. A shape follows its landmark from size to size.
7. I don't lose my work, and nobody else's change to the file is overwritten. Its limit: nobody is to edit a design's file while it's open, and a write in the instant between a save's check and its rename is lost.
8. A job's export tells me of every shape that's missing from any size, and of no other.
9. Opening a job's `design.json` never changes that job.
10. On another fabric, every cell of a job has the least exposure that reaches its aim, or was counted as held or unmatched before I answered.
11. Every rule here holds on every fabric, with that fabric's own limit and swatches, and with matches in place of totals. Missing shapes are judged on the master.
12. The master's grids and report are the same, byte for byte, whatever other fabrics there are.
13. Every cell of a test strip's square has the exposure that the report gives for it, and every other cell is 0.
14. Exporting a strip never changes my design, or an earlier job or strip.
15. No design opens with a rivet or a label that's wholly off the cloth.
16. Moving a shape along a seam never changes its panel.
17. An export that I've begun is finished, or I'm told that it wasn't, whatever I press meanwhile.

## Other rules
- A shape marks only its own panel. One that's carried onto another panel is tied to the nearest landmark there. But it keeps its panel and landmark after a step that leaves its center on its own panel or that panel's edge, or that begins and ends on one other panel and takes the center no farther from its own.
- A center is on another panel if a cell with that center would be, which leaves out that panel's right and bottom edges on the bed. Its distance from its own panel is to the nearest place on that outline.
- A shape that's carried stops at the edge of the view. One whose center is already beyond it can be moved along or back, but no farther out. `t` refuses a landmark that's over 6,000 mm across or down from the shape, before the stretch. It may shift a shape by a millimeter in a stretched size.
- A cell belongs to the panel that its center is on. Where outlines overlap, the first of front right, front left, back left and back right has it.
- A cell gets the exposure at its center. A shape's length and width are each raised, if need be, to two cells at the size's lesser stretch, and it keeps its full strength. The file keeps the numbers as they were painted.
- Exposures add in a straight line: two shapes of 60 give the shade of a swatch at 120.
- A cell that only touches the edge of a rivet or a label is 0 too.
- Left and right are the wearer's. Mirroring takes the two legs to lie as mirror images on the bed. A twin's rotation is the opposite of its shape's, and so is its bend if it was flipped top to bottom.
- The shade of a cell that's held at the limit is that of the limit. Between two swatches, red, green and blue are each interpolated in a straight line.
- With no swatch at exposure 0, even unmarked cloth has an unknown shade, and a design that has other fabrics is refused. Two swatches with one exposure are refused.
- A cell that's held on the master is matched as it's held, and the other fabric gives no warning for that.
- Where the master is no lighter than its unmarked cloth, the match is 0. A shape that marks nothing on another fabric for that reason isn't missing.
- The scale under a fabric's name is of that fabric's own exposures, so its `?` means beyond the swatches on any fabric.
- One cell is enough for a `!` or a `?` at any zoom, and `!` wins where there are both.
- The marking time counts a row change for each row that has a mark, a sweep from its first mark to its last, and the dwell. It leaves out loading the garment, and is rounded up to a second.
- A strip's square that's held at the limit keeps its place. Its line in the report has the limit and the limit's shade, which is `unknown` if every swatch is over the limit.
- If the design's file has changed and the fabric has no swatches, a strip's notice gives the first reason.
- If the disk fails once a strip's folder is in place, the strip stays, and the notice says that a power cut may lose it. It says `Not exported:` only if the disk can't then be asked whether the strip is there. Either notice counts as a failure's.
- A key that comes within 0.75 s of an export's notice counts as pressed before it, even a `q`.
- Notices that show together each get a line: a key's own first, and then the exports', oldest first. Failures with the same words are shown once.
- A size's name is also its file's name, so it may have only A to Z, a to z, digits, `-` and `_`, and two can't differ only in case. The same goes for the other fabrics' names, but not for the master's, which one of them may share.
- A design's file with an unknown or repeated name, or a number out of range, is refused and left alone.
- A design with no other fabrics is saved without `other_fabrics`.
- The program may read anywhere, to find a job's report.
- A link that leads to a job's record is refused as the record is, and so is `Design.json` on a disk that ignores case.
- If another program changes the design's file while it's open, nothing more is saved there or exported. Work that can't be saved by the end, or that was saved in this session and is no longer in the file, goes to `unsaved-N.json` in the export folder, or failing that is printed, and the exit code is 1.
- The work that's looked for in the file at the end is the shapes, if they were changed, and each depth that was changed, under its fabric's name.
- If a save fails and the file can't be read back either, the work counts as unsaved, even after an undo. If that save did reach the file, it's then taken for another program's change.
- After a signal or a closed terminal, the program has 10 minutes to finish any export and the keys that were pressed before, and then to save. A terminal that's closed loses the keys that the program hadn't read, such as those pressed during an export. A second SIGINT ends the program at once, without saving.
- A run of moves, or of steps of one setting, is undone at once. Each fabric's depth is a setting of its own, and `=` is always a step by itself. Undoing a depth leaves the held shape held, and undoing a change to the shapes leaves the fabric shown. Undo doesn't outlast the session.

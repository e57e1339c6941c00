# Reviews

## 2027-01-08, at 18af918
I ran the built program in a terminal, and found four bugs. None gives a wrong grid for the design as it's saved.

**What I tried**
- 24 odd designs (limits of 0 to 255, 1 to 31 swatches, cells up to 3,000 mm, shapes and grades at their ends), with at least 500 random keys each and then a job and a strip. Nothing panicked, and every grid and report agreed with `test/model.py`.
- Files that were cut short, doubled, linked, deleted or replaced while open, or that had a byte-order mark, Turkish names, or repeated or misspelled names. Export folders that were linked, locked or full of odd numbers.
- Two copies exporting at once, signals, a kill and a restart during an export, a full disk, and a failure of each sync of a job and a strip.
- 40 sizes with 192 shapes in 1 mm cells. The question took 7 s, the export 14 s and `=` 6 s.

### Bugs, worst first
1. **Moving a shape along the center seam throws it onto the other leg.**
   - Input: start with `--blank`. Press Up 48 times, Left 15 times, `z` twice and Left twice, to reach the fly at 288,148. Press `p` and `m`, for a patch with a half on each leg and a peak of 60. Press Down.
   - Right: shape 2 moves down, and stays on the front right. NOTES.md changes a shape's panel when it's "carried onto another panel", and this step crossed no edge.
   - Seen: shape 2 becomes `front left`, with no notice. The right leg is bare, the left has a peak of 120, and that's saved. Up doesn't bring it back, though `u` does.
   - It needs no mirror: after that `p`, press `n` twice and Down. In W36 the patch goes from the front left to the front right, and so it does in every size.
2. **A signal or a closed terminal drops the export that's under way.**
   - Input: in the sample, press `e` and `y`. While it exports, send SIGTERM or SIGHUP, or close the terminal. With `cell_mm` at 1 and 30 sizes, there's over a second to do it in. For a strip, hold an `flock` on `exports`, press `a`, send SIGTERM, and release the lock a second later.
   - Right: the job or the strip is there. NOTES.md says that after a signal or a closed terminal, the program has 10 minutes "to finish the keys that it has read and any export".
   - Seen: it ends at once, `exports` is empty, and nothing says that the export was dropped. An `a` that was typed behind the `y` is dropped too. The design's edits are saved, and after Ctrl-C both exports do finish.
3. **A job that was exported is called "Not exported".** The last session noticed this too.
   - Input: with the sample in `d.json` and no `exports`, fail the sync that follows the job's rename, by `strace -f -o trace.log -e inject=fsync:error=EIO:when=12+ tmp/main d.json`. Press `e` and `y`.
   - Right: the notice names the job that's there, as a strip's does, or else there's no job. An operator could mark a job that its designer was told doesn't exist.
   - Seen: `Not exported: it may or may not have been done`, and `exports/job-1` is there with all seven files.
4. **After a disk error, the notice gives no reason, and contradicts itself.**
   - Input: the same command with `when=3+`, and `a`. A write that fails with EIO does the same, and so does a job.
   - Right: `Not exported:` and the reason, as the ticket says, which here is that the disk failed. No strip was written.
   - Seen: `Not exported: it may or may not have been done`. A full or read-only disk does get its reason.

### For the owner to decide
I saw each of these. They follow from a gap or a rule that README.md or NOTES.md gives, or no rule covers them.
- **A swatch over the limit** has its square held at the limit, with a notice. This is the open question in NOTES.md.
- **A limit that's lowered during an export isn't noticed.** The file is checked before the wait for another designer's export, which may last 30 s. I lowered the limit to 50 during that wait, and got `Exported to exports/job-1`, with cells of 123. A strip goes ahead too.
- **A write between a save's check and its rename is lost.** With the rename delayed, a limit that I lowered to 50 went back to 200, and the exit code was 0.
- **Typing `e` and `y` at once can hide unmatched cells.** On the ticket's `black` at depth 100, that exported about 5,000 of them in each size. The report counts them, but the notice doesn't point to it, as it does for missing shapes.
- **A thin shape's strength varies from size to size.** A patch of 200 by 4 mm, upright at the front left knee with strength 100, peaks at 100 in W28 and at 50 in W30. A level crease of that width peaks at 75 to 100. One of 60 by 4 mm with a bend of 60 and no falloff breaks into dots.
- **A strip's number can be used twice.** Move `strip-2` out of the export folder, and the next is `strip-2` again. No report has a date or a roll to tell them apart.
- **A job isn't always safe from change.** With its `report.txt` renamed, its `design.json` opens and is saved over. With `--out exports/job-1`, a strip goes inside that job.
- **A strip can be wider than the bed,** but only with huge cells: the sample's is 3,600 mm with `cell_mm` at 400.

## 2027-01-08, second review, at d956d9a
I ran the built program in a terminal, looking where the review above didn't, and found two more bugs. Neither loses work, or gives a wrong grid for the design as it's saved. The code hasn't changed since that review, so its four bugs stand.

**What I tried**
- The screen, against `test/model.py`. At 72 points in 12 sessions of 480 random keys, the sidebar's counts, time, exposure and shade agreed, and so did the tabs' flags. So did the preview's cloth colors, on the master and three other fabrics, at two window sizes.
- Undoing and redoing each of those sessions whole, which gave back the first design and the last. A copy of each one's job record exported the same job, byte for byte.
- Keys under both dialogs, scrolling and reopening the question, a paste, Turkish and function keys, a held key, Ctrl-Z, and windows from 1 by 1 to 500 by 200.
- 1,050 files, each with one value changed, dropped, added or repeated, and 25 odd command lines, many of them ways to reach a job's record. Nothing panicked, and the record never changed.
- Two copies editing one design, a file moved away and back, and a rescue after the terminal closed.
- 30 sizes with 3,300 points in each outline. Opening, the question and the export each took under a second.

### Bugs, worst first
1. **`m` doesn't mirror a shape if the jeans lie sideways on the bed.**
   - Input: make a design with `--blank`, and quit. Swap x and y in every point, by `sed -E -i 's/"([0-9]+),([0-9]+)"/"\2,\1"/g' d.json`, so that the waist is at the left. Open it, and press Shift-Right, Shift-Down, `c` and `m`.
   - Right: the crease is at 678,492, and W32's front legs are mirror images about y = 288, so its twin is at 678,84. NOTES.md asks only that the legs "lie as mirror images on the bed", as these do. Nothing says that the waist must be at the top.
   - Seen: the twin is at 578,184. One crease is 50 mm below the knee and toward the outer seam, and the other is 50 mm above it and toward the inner seam. `e` and `y` export them so, with no warning. On the upright sample, the two legs' grids are exact mirror images.
2. **A key that's pressed during an export wipes out the notice that it failed.**
   - Input: in the sample, stand in for another designer's long export by `mkdir exports; flock exports sleep 60 &`. Press `e`, and then `y`. The question stays on the screen with no sign of work, so press `y` again after 3 s.
   - Right: once the wait ends, `Not exported:` and the reason can be read, as they can without the second `y`. A key that was pressed 27 s before a notice appeared doesn't mean that it was read.
   - Seen: `Not exported: "exports/": it's busy` shows for 3 ms. Then the question is gone, the screen is as usual, and there's no job. A strip does the same, with `a` and then Down. With `q` as the second key, the program prints nothing and exits with 0.
   - It needs no lock to lose a notice. With 30 sizes in 1 mm cells, a second `y` after 0.4 s leaves `Exported to exports/job-1` up for 13 ms.

### For the owner to decide
I saw each of these. They follow from a rule that README.md or NOTES.md gives, or no rule covers them.
- **A rivet that's nowhere near the cloth is accepted.** I mistyped W28's `344,68` as `344,1680`, which is 630 mm beyond the hem, and painted a patch at the waist. The job had no warning, and gave 96 to the rivet's real place.
- **A shape that's carried within its panel keeps its first landmark.** A crease that's added at the knee and carried up to the pocket is 8 mm below the pocket's landmark in W32, but 1 mm below it in W28 and 20 mm in W36. The sidebar does say `tied to knee`.
- **Mirroring a shape that has a twin adds a second twin.** In the sample, Tab, Tab and `m` put two knee patches on the right leg and one on the left. So changing one leg and mirroring it again doubles the other.
- **Without true color, shades are wrong, and the screen doesn't say so.** With `TERM=xterm-256color` and no `COLORTERM`, the scale's four darkest indigos are drawn as plain grays.
- **One `u` can go back past an export.** I moved a shape, changed size, moved it, exported and moved it again. One `u` undid all of the moves, so undo can't reach the design that was exported. The job's record has it.

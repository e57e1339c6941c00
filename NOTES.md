# Notes

## Open questions
- **What does the laser read?** The spec names no format. Each size is exported as a binary PGM picture, where 0 means "laser off" and 255 is the most exposure. Some laser software burns *black* (0) hardest, and would have to be set to invert it.
- **Should a design that's over the limit be exported at all?** It is, once the designer has confirmed it, and those cells are held at the limit.
- **Do exposures add in a straight line?** They're taken to: two shapes of 60 give the shade of a swatch at 120.

## Rules that must always hold
1. No exported cell exceeds my fabric's exposure limit.
2. The laser never fires on a rivet or a label, even on a cell that only partly covers one.
3. Reordering my shapes never changes the exposure of any cell.
4. I'm never shown a guessed shade: one beyond my tested swatches is marked as unknown.
5. I'm told of every spot where my shapes add up to more than the limit, in every size, before I export.
6. A shape follows its landmark from size to size.
7. I don't lose my work, and nobody else's change to the file is overwritten.

# Notes

## Open questions
- **What does "the same nominal width" span?** Each code takes the largest size that fits its own box, so two codes on a label can differ. We take the rule to be about the bars of one code.
- **What does the ink spread measure?** We take it as the distance that ink creeps past each edge of a dot, so a bar gains twice the spread. It is the same in all directions, and dots are square.
- **How forgiving is the scanner that reads the codes back?** We let a bar, a space or a cell be off by anything less than half a module. A real scanner may be stricter.

## Rules that must always hold
1. Bars of the same nominal width get the same number of dots.
2. Each code is as large as its box allows: one more dot per module wouldn't fit.
3. A code's blank margins stay blank, even after the ink has spread.
4. Bars are trimmed by the whole number of dots that best cancels the spread, and no bar is trimmed away.
5. If a code doesn't read back as its data, no label is written.
6. Text is printed in full, inside its box and clear of the codes, or the label is rejected.
7. Turning a label changes nothing but its orientation.

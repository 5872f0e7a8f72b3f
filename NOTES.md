# Notes

## Open questions
- **May a code's margins use the parts of dots at the edges of its box?** We count only whole dots, and round the spread up to whole dots too, so a code can be a size smaller than its box in millimeters would allow. With 0.125 mm dots and a spread of 0.02, a square "42" in a 3.8 mm box at (1.1, 1.1) gets 1 dot a module, where 2 would fit. The alternative is to measure the margins against the box itself.
- **Should the printer be given by its dpi?** We take `--dot` as exact, and 300 dpi has no exact size in six places. At 0.084667, a one-inch box has 299 dots and not 300, and a square "42" in it gets 19 dots a module and not 20.
- **Should a label be rejected if its text can't be read?** We check only the codes. At the smallest size, a spread of half a dot joins the letters, and a whole dot makes "8B06" one blot. The alternative is to hold text to the codes' limit of half a module.
- **What does "the same nominal width" span?** Each code takes the largest size that fits its own box, so two codes on a label can differ. We take the rule to be about the bars of one code. The alternative is to give all of a label's bar codes the smallest of their sizes.
- **What does the ink spread measure?** We take it as the distance that ink creeps past each edge of a dot, so a bar gains twice the spread. It is the same in all directions, and dots are square.
- **How forgiving is the scanner that reads the codes back?** We let a bar, a space or a cell be off by anything less than half a module. So a narrow bar can print almost three times as wide as a narrow space, and a bar code can be one dot tall. A real scanner may be stricter.
- **May a text's ink spread past its own box?** We keep its dots inside, and its ink out of the codes' boxes. Ink from two texts whose boxes touch can meet.

## Rules that must always hold
1. Bars of the same nominal width get the same number of dots.
2. Each code is as large as its box allows: one more dot per module wouldn't fit.
3. A code's blank margins stay blank, even after the ink has spread.
4. Bars are trimmed by the whole number of dots that best cancels the spread, and no bar is trimmed away.
5. If a code doesn't read back as its data, no label is written.
6. Text is printed in full, inside its box and clear of the codes, or the label is rejected.
7. Turning a label changes nothing but its orientation.

## Other rules
- A label's width and height are rounded to the nearest dot. A box keeps only the dots that are wholly inside it.
- A length is at most 10,000 mm, a dot is at least 0.001 mm, and a label has at most 2^32 dots, since it's held in memory.
- Every box has to be on the label. Two codes' boxes can't overlap, and nor can two texts'.
- A design with an unknown field, a name that isn't in the data, a code with empty data, or text that the font lacks is refused. Data that the design doesn't use is ignored, though it has to be strings too.
- If two trims are equally good, the smaller is used. Square codes and text are trimmed as bars are, in both directions.
- A bar code is as tall as its box, less room for the ink to spread. A square code has the fewest cells that hold its data.
- If a code doesn't read back at its largest size, no smaller size is tried.
- Text is drawn at a whole number of dots for each cell of its font, so capitals are a multiple of 7 dots tall. `size` is rounded to the nearest dot, and if that's less than 7, they're 7.
- Lines break at newlines and spaces, and never inside a word. Blanks at the ends of a line, and blank lines at the ends of a text, are dropped. A line goes on past a code's box if there's room on the far side.
- The output can't be the design's or the data's file, even by way of standard input or output. (A shell's `>` empties its file before we can object.) A file is written whole or left as it was.

# Notes

## Rules that must always hold
1. Within a code, bars of the same nominal width get the same number of dots.
2. Each code is as large as its box allows: one more dot per module wouldn't fit.
3. A code's blank margins stay blank, even after the ink has spread.
4. Bars are trimmed by the whole number of dots that best cancels the spread, and no bar is trimmed away.
5. No label is written with a code that's blank, or that doesn't read back as its data.
6. Text is printed in full, inside its box and away from the codes, with no letter that meets a divider or a letter of another text. Otherwise the label is rejected.
7. No label is written with text that would blot, or with a code or a text under its least size.
8. Dividers of the same thickness are the same number of dots thick, wherever they lie, and none is rounded away.
9. Turning a label changes nothing but its orientation.
10. With `--dpi N`, the dot is exactly 25.4/N mm, and every rule holds for that size, at its edges and ties too. So where it can be written as a `--dot`, the two options give the same bytes, report and exit code.
11. Each label of a run has the very bytes that its record would get alone, so every rule holds for it as surely.
12. On exit 0 or 4, every record is either printed once or set aside once, in order. On exit 1 or 2, nothing is written.
13. No table that's given is passed over in silence. Any option that's given twice exits with 2.

## Other rules

### Options and files
- Both or neither of `--dot` and `--dpi`, or a bad dpi, exits with 2, and the message names `--dpi`.
- Neither output can be the design's, the data's or the table's file, even by way of standard input or output. (A shell's `>` empties its file before we can object.) A file is written whole or left as it was.
- The labels and the rejects can't go to one place, even if that's a pipe, a device such as /dev/null, or a file that doesn't exist yet and is named through a link.

### Designs and data
- A length is at most 10,000 mm, a dot is at least 0.001 mm, and a label has at most 2^32 dots, since it's held in memory.
- A design with an unknown field, or a name that isn't in the data, is refused. Data that the design doesn't use is ignored, though it has to be strings too.
- A field that can't be read is named with its divider, code or text, counting from 1, as in `code 2: "box.x": is out of range`. A number that isn't JSON, such as `NaN`, is a mistake in the whole file, and is reported by its place there.
- A divider with a negative `x` or `y` runs off the label, and a negative width or height is refused as 0 is.
- A `min_size` above its `size` is bad input even if the text has nothing to print.

### Codes
- Dots are square. The spread is the same in all directions, so a bar gains twice the spread.
- Two codes on a label can have different modules.
- Square codes and text are trimmed as bars are, in both directions.
- A bar code is as tall as its box, less room for the ink to spread. A square code has the fewest cells that hold its data.
- If a code doesn't read back at its largest size, no smaller size is tried.

### Text
- A text's dots stay in its box. Its ink may leave that box, though never enter a code's.
- Text is drawn at a whole number of dots for each cell of its font. `size` is rounded to the nearest dot, and if that's less than 7, the capitals are 7 dots tall.
- Lines break at newlines and spaces, and never inside a word. Blanks at the ends of a line, and blank lines at the ends of a text, are dropped. A line goes on past a code's box if there's room on the far side.
- After the trim, a text's strokes are off by the difference between twice the spread and the width of the trimmed dots. If that's half a cell or more, the label is rejected with `text N would blot`.

### Which reason is given for a rejection
- A divider that's in the way is reported before any code is scanned. The codes and then the texts are taken in turn, each first for its room and then for dividers, and a text line by line. The first divider that's in the way there is named. A text is then checked against the earlier texts, before the next one's turn.
- A least size is compared exactly, and gives `code N is too small` or `text N is too small`. The size in that message is rounded down to six places, so it never looks large enough.

### Runs
- A column's name is only empty if it has no characters, so two that are named with a space are still a repeat. In `DATA`, an empty name is a name like any other.
- A table that isn't UTF-8, or has a CR without an LF outside quotes, is broken CSV. A line of spaces or of `""` is a row, and so is one of just commas.
- A design that the printer rejects whatever its data fails each record, and isn't bad input.
- A run's report has the failed records, then the size line, then `P of N records printed`.
- The rejects are written with CRLF and no byte-order mark, and a cell is quoted only if it has to be. They stay written if the labels then can't be.
- 10,000 records for the example take under 100 MB of memory, even with 1,018 empty columns and all set aside.

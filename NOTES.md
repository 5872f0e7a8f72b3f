# Notes

## Rules that must always hold
1. Within a code, bars of the same nominal width get the same number of dots.
2. Each code is as large as its box allows: one more dot per module wouldn't fit.
3. A code's blank margins stay blank, even after the ink has spread.
4. Bars are trimmed by the whole number of dots that best cancels the spread, and no bar is trimmed away.
5. No label is written with a code that's blank, or that doesn't read back as its data.
6. Text is printed in full, inside its box and away from the codes, with no letter that meets a divider or a letter of another text. Otherwise the label is rejected.
7. No label is written with text that would blot, or with a code or a text under its least size.
8. Dividers of the same thickness are the same number of dots thick, wherever they lie, and none is rounded away.
9. Turning a label changes nothing but its orientation.
10. With `--dpi N`, the dot is exactly 25.4/N mm, and every rule holds for that size, at its edges and ties too. So where it can be written as a `--dot`, the two options give the same bytes, report and exit code.
11. Each label of a run has the very bytes that its record would get alone, so every rule holds for it as surely.
12. On exit 0 or 4, every record is either printed once or set aside once, in order. On exit 1 or 2, nothing is written.
13. No table that's given is passed over in silence. Any option that's given twice exits with 2, even with the same value.

## Other rules

### Options and files
- Both or neither of `--dot` and `--dpi`, or a bad dpi, exits with 2, and the message names `--dpi`.
- Neither output can be the design's, the data's or the table's file, even by way of standard input or output. (A shell's `>` empties its file before we can object.) A file is written whole or left as it was.
- The labels and the rejects can't go to one place, even if that's a pipe, a device such as /dev/null, or a file that doesn't exist yet and is named through a link.
- If standard output is a pipe that its reader closes, the command ends quietly with 141.

### Designs and data
- A length has up to six decimal places, and is at most 10,000 mm. A dot is square, and at least 0.001 mm. A label has at most 2^32 dots, since it's held in memory.
- A design with an unknown field, a name that isn't in the data, or text that the font lacks is bad input. Data that the design doesn't use is ignored, though it has to be strings too.
- A field that can't be read is named with its divider, code or text, counting from 1, as in `code 2: "box.x": is out of range`. That may come before other mistakes. A number that isn't JSON, such as `NaN`, is a mistake in the whole file, and is reported by its place there.

### Codes
- A code is blank if its data has only spaces, tabs, CRs and LFs. That's bad input, with `code N has no data`. Other data isn't trimmed.
- The margins are 10 modules at each end of a bar code, and 2 all around a square one. Two codes on a label can have different modules.
- The spread is the same in all directions, so a bar gains twice the spread. If two trims are equally good, the smaller is used. Square codes and text are trimmed as bars are, in both directions.
- A bar code is as tall as its box, less room for the ink to spread. A square code has the fewest cells that hold its data. Both detect damage, but don't repair it.
- If a code doesn't read back at its largest size, no smaller size is tried.

### Text
- A text's dots stay in its box. Its ink may leave that box, though never enter a code's.
- Text is drawn at a whole number of dots for each cell of its font, and a capital is 7 cells tall. `size` is rounded to the nearest dot, and if that's less than 7, the capitals are 7 dots tall.
- Lines break at newlines and spaces, and never inside a word. Blanks at the ends of a line, and blank lines at the ends of a text, are dropped. A line goes on past a code's box if there's room on the far side.
- A text would blot if its strokes, trimmed and then spread, are off by half a cell or more. No text is enlarged to pass, and one with nothing to print never blots.
- A letter is the smallest rectangle around a character's dots. Two rectangles meet if they overlap or touch, even at a corner, once each has grown by the spread on all sides. So a gap of twice the spread is too little. Nothing moves or shrinks to pass, and the letters of one text aren't compared.

### Least sizes
- A least size is compared exactly with the module or the capitals' height, before the trim, and never changes a size. The size in the message is rounded down to six places, so it never looks large enough.
- A `min_size` above its `size` is bad input, even for a text with nothing to print, though such a text is never too small.

### Dividers
- A divider's four numbers are each rounded to the nearest dot, and a half goes up. Its width and height are at least one dot. If the rounding takes it past the label's right or bottom edge, it moves back just far enough. It isn't trimmed for the spread.
- Dividers may touch or cross each other, and may cross a text's box. Their ink can't enter any part of a code's box, even one that the code leaves free. They change nothing about the codes, the text or the report.
- A divider whose width or height isn't above 0, or that runs off the label in millimeters, as one with a negative `x` or `y` does, is bad input. The message has `divider N` for the first such.

### Which reason is given for a rejection
A label that's under a dot across or has too many dots is rejected for that. Otherwise the first of these that applies is given.
1. The codes are taken in turn, each first for its room and then for the first divider that's in its way.
2. The texts are taken in turn, each first for its room, then line by line for the first divider that it meets (`divider N runs into a letter of text M`), and then for the first earlier text that it meets (`text N runs into text M`).
3. The first code that doesn't read back is named.
4. The first text that would blot is named, with `text N would blot`.
5. The first code under its least size is named, with `code N is too small`, or else the first such text, with `text N is too small`.

### Runs
- A table is UTF-8 CSV, as in RFC 4180, with LF or CRLF. Its cells are used untrimmed, and a byte-order mark and empty lines are skipped. A line of spaces or of `""` is a row, and so is one of just commas.
- Any number of columns may have an empty name. They stay in the rejects, unchanged, and are otherwise ignored, so `{}` never has a column. A name is only empty if it has no characters, so two that are named with a space are a repeat. In `DATA`, an empty name is a name like any other.
- These exit with 2: broken CSV, which includes text that isn't UTF-8 and a CR without an LF outside quotes, a row with the wrong number of cells, a repeated column name, no records, a `{name}` with no column, and a design that would be bad input whatever its data.
- Otherwise a record fails if it would be rejected, or be bad input, when given alone as `DATA`. So a design that the printer always rejects fails each record.
- A run's report has the failed records, then the size line, then `P of N records printed`.
- The rejects get the header and the failed records, with CRLF and no byte-order mark, and a cell is quoted only if it has to be. They're written before any label, and stay written if the labels then can't be. With `--rejects`, both outputs are written even if one has no records.
- 10,000 records for the example take under 100 MB of memory, even with 1,018 empty columns and all set aside.

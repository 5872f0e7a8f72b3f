# Reviews

## 2027-01-07, at 6943d23

**No bug was found.**

### What was tried
- 6,000 random designs with codes, text and dividers, each in all four turns, against a separate model in exact fractions. They used `--dot` and `--dpi`, with most spreads on a tie or a nanometer from one. Every label had the model's bytes, and every rejection its kind of reason.
- Odd tables: broken quotes, lone CRs, byte-order marks, empty names and cells, a second header, and rejects given back as the table. Odd JSON: repeated names, exponents, and dividers that are negative or huge.
- Outputs that are pipes, a terminal, appended files, closed or full streams, in a missing folder, or the other output. The program piped into itself, and a run stopped by a signal while it wrote.
- The largest label with a 1 MB square code (1.3 s), cells of 10 MB, 10,000 dividers, a million rows (6 s), and very wide tables.

### For the owner to decide
None of these breaks a rule in SPEC.md, README.md or NOTES.md, but each could hurt a user. The worst is first. Rectangles are given as x, y, width, height.

1. **A divider that touches a letter can make it look like another.** On an 8 x 3 label, put `FL7` with a `size` of 1.75 in the box 0, 0, 8, 3, and a divider at 0, 1.625, 8, 0.125. At `--dot 0.125 --spread 0.04` it exits with 0. The divider joins the foot of the F, and is as thick as its strokes, so the F looks like an E. A divider may also stand between two characters, where `12 34` prints as `12|34`. Should a letter get a cell of clear space?
2. **A frame can come out with a gap.** On a 100 x 60 label, take the dividers 2, 2, 96, 0.3 and 2, 57.7, 96, 0.3, with the sides 2, 2.3, 0.3, 55.4 and 97.7, 2.3, 0.3, 55.4 between them. They touch in millimeters. At `--dot 0.125 --spread 0`, row 461 is blank, so the bottom is cut off from both sides. Rounding can also close the gap of a double rule. Both follow from the ticket's rounding.
3. **Empty columns take a lot of memory.** 10,000 records for the example at 300 dpi take 14 MB, and the ticket for runs asked for under 100 MB. With 250 empty columns they take 124 MB, with 1,018 they take 478 MB, and with 16,378 (a spreadsheet's full width, in a 164 MB file) they take 7.5 GB. Does that limit cover such tables?
4. **`-o` refuses a device,** though it takes /dev/null and a terminal. `-o /dev/zero` exits with 3 and `access is denied`, where `> /dev/zero` works. A printer's device would probably be refused too, but there was none to try.
5. **A divider can reject a label though it's far from the code.** On a 50 x 25 label, put a square `4820` in the box 0, 0, 50, 20, and a divider at 0, 0, 0.3, 25. At `--dot 0.125 --spread 0` it exits with 1, though the divider is about 15 mm from the code's margin. This is the open question in NOTES.md.
6. **A table that comes through a pipe can be overwritten.** With `cat day.csv | dotlabel … --table - --rejects day.csv`, the table is replaced by its failed records. It exits with 4 and no warning, since the program can't tell where a pipe's bytes came from.
7. **A run that's stopped leaves a large hidden file.** Ctrl-C during `-o labels.pbm` left 385 MB in `.labels.pbm.….saving~`, until the next run to that name removed it. The labels were still the old ones, beside the new rejects.

Bars that are one dot tall still pass, even with a `min_module`. The owner has already accepted that.

## 2027-01-07, at dbf4504

**No bug was found.** This review looked where the one above didn't, whose questions are still open.

### What was tried
- About 1,500 runs with odd paths for `-o` and `--rejects`: `..` after a link or a missing folder, trailing slashes, dangling links, /proc, and names that are very long or aren't UTF-8. No input was changed, and neither output replaced the other.
- 2,500 random tables, with mixed line endings, blank lines, and control characters in cells. The labels and the reasons matched each record's when given alone. The line numbers were right, and another CSV reader got the failed records back unchanged.
- Pipes that stall for over 5 minutes in either direction, non-blocking pipes, a socket, and a raw terminal in place of a serial printer. Also inputs emptied during a run, eight runs writing one file at once, and limits on file size and open files.
- Odd ways to write numbers in options and in JSON, and the example at every dpi from 72 to 1200. For 500 codes, the box that `needs W x H dots` asks for was just the least that fits.
- Labels 10,000,000 dots long, a bar code of 700,000 bytes, the largest label in a run, and a table with 200,000 named columns. None took over about 2 seconds.

### For the owner to decide
None of these breaks a rule in SPEC.md, README.md or NOTES.md, but each could hurt a user. The worst is first. The first three use examples/parcel.json at `--dpi 300 --spread 0.03`.

1. **A table that's cut short can print a wrong code.** Under the header `name,address,postcode,weight,note,tracking`, end the file at `Tom,9 Mill Lane,LS6 2AB,0.8kg,,PX482001`, which has lost four digits and its newline. It exits with 0, and prints the short number. RFC 4180 lets the last newline be left out. Should the report mention it?
2. **Two stray quotes can swallow records.** Take four rows that end with their notes, where the first note is `"ring twice` and the third is `screen 27"`. That's valid CSV, so it exits with 0 and `2 of 2 records printed`. The second and third parcels get no label, and their rows are printed in the first one's note.
3. **A record that's all blank can be printed.** Under the header of item 1, the row `,,,,, ` has just a space as its tracking number. It exits with 0, and the label has two codes but no text. An empty code is refused but one of spaces isn't, and a design has no way to require a name or an address.
4. **A second `--table` silently replaces the first.** `--table mon.csv --table tue.csv` prints just Tuesday's labels, and exits with 0. A second `DATA` is refused.
5. **Letters of two texts can join.** On a 12 x 3 label, put `10` at the right of the box 0, 0, 6, 3, and `KG` in the box 6, 0, 6, 3, each with a `size` of 1.75. At `--dot 0.125 --spread 0` it exits with 0, and the 0 and the K are one shape. It's like item 1 above, but needs no divider.
6. **A `min_size` near its `size` can fail every record.** At `--dot 0.125`, a `size` of 3 gives capitals of 2.625 mm at most, since they come in steps of 7 dots. So a `min_size` of 2.7 rejects even `Hi` in a 50 x 10 box. The message doesn't say that shorter data or a larger box won't help.

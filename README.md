# dotlabel

Lays out a label on a printer's own dot grid, so that its codes aren't spoiled by scaling. It sizes a bar code and a square code in whole dots, trims them for spreading ink, fits text around them, draws dividers and writes packed one-bit rows. First it simulates the printed page and scans it, and it rejects the label unless every code reads back. It also rejects text that would blot or would run into a divider or another text, and anything under the least size that the design gives it.

    stet build -o dotlabel
    ./dotlabel examples/parcel.json examples/parcel-data.json --dpi 300 --spread 0.03 -o label.pbm

That reports this on standard error:

    1181 x 709 dots, 148 bytes a row
    code 1 reads back at 13 dots a module, trimmed by 1
    code 2 reads back at 8 dots a module, trimmed by 1

A *module* is a code's unit: its narrowest bar, or one cell.

| Argument | Meaning |
|-|-|
| `DESIGN` | The design, as below |
| `DATA` | A JSON object of strings, or `-` for standard input. Optional |
| `--table FILE` | A CSV table with a record for each label, or `-` for standard input. It takes the place of `DATA` |
| `--dot MM` | The width of a dot |
| `--dpi N` | The dots in an inch, a whole number from 1 to 25400. A dot is then exactly 25.4/N mm |
| `--spread MM` | How far ink creeps past each edge of a dot |
| `--turn DEGREES` | 0 (the default), 90, 180 or 270, clockwise |
| `--format NAME` | `raw` is the rows alone. `pbm` (the default) adds a header, for image viewers |
| `-o FILE` | Where to write, if not to standard output |
| `--rejects FILE` | With `--table`, where to set aside the records that fail, so that the rest are printed |

No option can be given twice, even with the same value, and `-o` is short for `--out`. Give just one of `--dot` and `--dpi`. A printer that's sold as 203 dpi often has 8 dots a millimeter, which is `--dot 0.125`.

Rows run from the top, each padded with zeros to a whole byte. The leftmost dot is the highest bit, and 1 is black.

It exits with 1 if the label is rejected for this printer or a failed record stops a run, 2 for bad input, 3 if an output can't be written, and 4 if records were set aside. If standard output is a pipe that its reader closes, it ends quietly with 141.

## A run of labels

    ./dotlabel examples/parcel.json --table examples/day.csv --rejects rejects.csv --dpi 300 --spread 0.03 -o labels.pbm

That writes two labels, exits with 4, and reports:

    record 3 (line 5): code 2 has no data
    1181 x 709 dots, 148 bytes a row
    2 of 3 records printed

- The table is UTF-8 CSV, as in RFC 4180, with LF or CRLF. Its first row names the columns, and each later row is a record, whose cells are used untrimmed. A byte-order mark and empty lines are skipped.
- Any number of columns may have an empty name. They stay in the rejects, unchanged, and are otherwise ignored, so `{}` never has a column.
- The labels come in the table's order with nothing between them, so each `pbm` has its own header.
- A record fails if it would be rejected, or be bad input, when given alone as `DATA`. Without `--rejects`, no label is then written, and the exit is 1.
- With `--rejects`, that file gets the header and the failed records, before any label is written. Mend it and give it back as `--table`, with another name for `--rejects`. Both outputs are written even if one has no records, and neither may be an input or the other.
- These exit with 2: broken CSV, a row with the wrong number of cells, a repeated column name, no records, a `{name}` with no column, and a design that would be bad input whatever its data.

## Designs

    {
      "width": 50, "height": 25,
      "codes": [
        {"kind": "bar", "data": "{tracking}", "min_module": 0.25, "box": {"x": 0, "y": 2, "width": 50, "height": 12}}
      ],
      "texts": [
        {"text": "For {name}", "size": 3, "min_size": 2, "align": "center", "box": {"x": 2, "y": 15, "width": 46, "height": 9}}
      ],
      "dividers": [{"x": 2, "y": 14.4, "width": 46, "height": 0.3}]
    }

- Lengths are in millimeters, from the top left corner, with up to six decimal places.
- `{name}` stands for a value in the data. Double a brace to print it.
- A code's `kind` is `bar` or `square`, and its data is any text that isn't blank. Data with only spaces, tabs, CRs and LFs is bad input, with `code N has no data`, and other data isn't trimmed. A code is centered in its box, as large as fits there with its blank margins and its spread ink. The margins are 10 modules at each end of a bar code, and 2 all around a square one.
- A text's box may overlap those of codes, and its words wrap around them. It's as large as fits, up to a capital height of `size` if that's given. `align` is `left` (the default), `center` or `right`. The font has printable ASCII only.
- A *letter* is the smallest rectangle around a character's dots. Two rectangles *meet* if they overlap or touch, even at a corner, once each has grown by the spread on all sides. So a gap of twice the spread is too little. If letters of two texts meet, the label is rejected with `text N runs into text M`, where M is the first earlier text that N meets. Nothing moves or shrinks to pass, and the letters of one text aren't compared.
- A text *would blot* if its strokes, trimmed and then spread, are off by half a cell of the font or more. A cell is a seventh of a capital's height. No text is enlarged to pass, so give it a larger `size` or box.
- Long data makes a code or a text smaller. To reject the label if that goes too far, give a code a `min_module`, or a text a `min_size` for its capitals, which can't be above its `size`. They're compared with the size before the trim, and never change it. A text with nothing to print always passes.

Both codes are invented, so ordinary scanners don't know them. They detect damage but don't repair it. Their formats are at the top of src/bar_code.stet and src/square_code.stet.

## Dividers

Each of a design's `dividers` is printed as a solid black rectangle. They turn with the label, and are on every label of a run. They change nothing about the codes, the text or the report.

- A divider's four numbers are each rounded to the nearest dot, and a half goes up. Its width and height are at least one dot. If the rounding takes it past the label's right or bottom edge, it moves back just far enough. It isn't trimmed for the spread.
- Dividers may touch or cross each other, so four make a frame.
- One with a width or height of 0, or that runs off the label in millimeters, exits with 2, in a run too. The message has `divider N` for the first such, counting from 1. So does the message for one whose numbers can't be read, which may come before other mistakes.
- The label is rejected if a divider's ink would get into a code's box, even a part that the code leaves free. So leave room between them for the spread, and for the rounding.
- A divider may cross a text's box, but words don't wrap around it. The label is rejected if it meets a letter, with `divider N runs into a letter of text M`. In a run, this fails just the records whose text reaches it.

## Limits

- A box is its whole dots, for margins too, and the room for the spread is rounded up to whole dots. So a code can be a size smaller than its millimeters alone would allow.
- The simulated scanner forgives anything under half a module, and sets no least height for bars. A real one may be stricter.
- Dividers that only touch in millimeters can round apart, so a frame's corners should overlap.
- A table that's cut short in its last cell, or whose stray quotes pair up, is still valid CSV. So it can print a shortened value, or lose the records between the quotes, with no warning.
- `-o` may refuse a device, where `>` works.

## What's proved, checked and tested

**Proved,** for every design, dot size or dpi, spread and turn, as long as the command doesn't crash. The proofs begin once the input has been read, and they don't follow bytes into a file. A box here means the dots that are wholly inside it.

The label:
- It has the design's size, to the nearest dot. Its only black dots are those of its codes, text and dividers, and none of those is missing.
- With `--dpi N`, every rule here holds for a dot of exactly 25.4/N mm. Where that can be written as a `--dot`, both options describe the very same printer.
- A turned label has just the upright one's dots, if both are accepted.
- A design that's accepted has every box and divider on the label, a width and a height for each divider, and data that isn't blank for each code. No two of its codes overlap, and nor do two texts. Its text is only printable ASCII and line breaks.

Codes:
- Within a code, bars of the same nominal width have the same number of dots.
- Each code is centered in its box, and no larger module would fit there. A bar code couldn't be a dot taller. A code is refused for lack of room only if no module would fit.
- A code's margins are inside its box, even when its ink has spread. No ink from text, a divider or another code gets into that box.
- A code gets the trim that cancels the spread best while leaving the narrowest bar a dot. A tie goes to the smaller trim. Text is trimmed by the same rule.

Text:
- Every character but spaces and line breaks is put on a line, once and in reading order, or the label is rejected. Lines don't overlap.
- A text's dots are inside its box, aligned as the design says in the gaps between codes.
- No letter meets a letter of another text, so their ink never joins.
- A text's capitals are no taller than `size` rounded to a dot, or than 7 dots if that's more.

Dividers:
- Each is rounded and moved back as described above.
- Those of the same thickness are the same number of dots thick, wherever they lie and whichever way they run. None is rounded away.
- No divider meets a letter, so none covers a dot of text or joins its ink.

Blots and least sizes:
- No label is written with text that would blot, or with a code or a text under its least size.
- A text is only said to blot if no trim would save it at the size that it got. A code or a text is only said to be too small if it is.
- The first such is the one that's named, with codes before texts. A least size is the last reason to reject a label, and a blot comes just before it.

Output:
- No label is written unless it has passed the scan below.
- Without `-o`, a single label that succeeds prints just the rows that were scanned, after the header for `pbm`.
- Without `-o`, a run that exits with 0 or 4 prints the label of each record that passes, once and in order, and no other. Each is made from its own record alone, in the same way as a single label.
- The failed records are all passed on to be written to `--rejects`, once each and in order. That write succeeds before any label is written. Without `--rejects`, labels are only written if every record passes.
- Nothing is written if a label is rejected, a failed record stops a run, or the input is bad.

Most of that is stated in src/label.stet, src/label_rules.stet, src/lettering.stet, src/placement.stet, src/batch.stet and src/main.stet.

**Checked for every label:** the finished rows are scanned through the simulated ink, and each code has to give back its data and have blank margins.

**Only tested,** since the proofs stop there:
- Reading the options, the JSON and the CSV, refusing an option that's given twice, keeping a record's cells, ignoring columns with empty names, and filling in `{names}`.
- That a valid design is accepted as it's written, and that a bad one is refused, and not altered to pass. That includes a `min_size` above `size`, and a design that no data could mend.
- Which cells are dark: the two encodings, their decoding and the font. The proofs begin with the cells.
- The ink simulation and the scanner. So it's only tested that a bad code fails the scan, and that a good one passes it however it's turned.
- That text is as large as fits, and is only refused if it doesn't fit. Its spaces, where its lines break, and that they keep no further from a code than they need to.
- That a blank text never blots and is never too small, and that a least size never changes a size.
- That a letter's rectangle is no larger than it has to be, and so that a divider or a text only rejects a label if it's in the way. Also which of them is named.
- The bytes that end up in the file for `-o` or `--rejects`, that it's written whole or not at all, and that it's never an input or the other output. An input that comes through a pipe can't be traced to its file, so that file isn't protected.
- The report, the messages and the exit codes, and that the program doesn't crash.

Whole labels, and the files that the command writes, are compared on generated designs, for both `--dot` and `--dpi`, with a plain version that goes one dot at a time, in src/plain_label.tests. Runs of generated records are compared with the command's answer for each record alone. Nothing has been tried on a real printer.

The example takes a few milliseconds at 600 dpi. A label of 65,536 by 65,536 dots, which is as many as are allowed, takes about 2 seconds and 512 MiB, or 20 seconds if it's packed with small text. A design with very many boxes can take longer, since each is compared with the others: 10,000 codes with a text each take under a second, and 40,000 take 9. So can a text that's tried at thousands of sizes before one fits, which giving it a `size` avoids. Dividers take time by their area: 100 that each cover the whole of that largest label take about 6 seconds.

A run holds its table in memory, but only one label at a time, so it makes each label twice: once to try it, and once to write it. 10,000 of the example at 300 dpi make 1 GB, and take about 4 seconds and under 10 MB. A wide table takes about three times its own size: with 1,018 empty columns that one is 11 MB, and takes up to 35 MB. slow/memory.sh measures that, and is run by hand, with the built program's path in `PROGRAM`.

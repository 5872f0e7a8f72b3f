# dotlabel

dotlabel makes barcode labels for a printer with a known dot size, such as a thermal printer for parcels. Barcodes often stop scanning when a finished label is scaled to suit another printer. So dotlabel takes a design in millimeters, and lays it out on the printer's own grid, with every bar a whole number of dots wide and trimmed to allow for spreading ink. It then simulates the printed page and scans it, and only writes a label whose codes read back.

A label can have bar codes, square codes, text and ruled lines. Both kinds of code are invented, so ordinary scanners don't know them.

## Printing one label

Build the program, and give it a design, the data for one parcel and a description of the printer:

    stet build -o dotlabel
    ./dotlabel examples/parcel.json examples/parcel-data.json --dpi 300 --spread 0.03 -o label.pbm

This printer has 300 dots to an inch, and its ink creeps 0.03 mm past each edge of a dot. The label goes to label.pbm, which an image viewer can open, and this report goes to standard error:

    1181 x 709 dots, 148 bytes a row
    code 1 reads back at 13 dots a module, trimmed by 1
    code 2 reads back at 8 dots a module, trimmed by 1

A *module* is a code's unit, which is its narrowest bar or one of its cells. If the label wouldn't print well on this printer, dotlabel rejects it, says why and writes nothing.

## Printing a day's table

To print many labels in one *run*, give a CSV table in place of the data. Its first row names the columns, and each later row is a *record*, which gets one label.

    ./dotlabel examples/parcel.json --table examples/day.csv --rejects rejects.csv --dpi 300 --spread 0.03 -o labels.pbm

The third parcel in this table has no tracking number. So the command writes two labels to labels.pbm, sets the third record aside in rejects.csv, exits with 4 and reports:

    record 3 (line 5): code 2 has no data
    1181 x 709 dots, 148 bytes a row
    2 of 3 records printed

Mend the records in rejects.csv, and give that file back as `--table`, with another name for `--rejects`. If you leave out `--rejects`, one failed record stops the run, and no label is written.

## Writing a design

A design is a JSON file. Its lengths are in millimeters, from the label's top left corner.

    {
      "width": 50, "height": 25,
      "codes": [
        {"kind": "bar", "data": "{tracking}", "min_module": 0.25, "box": {"x": 0, "y": 2, "width": 50, "height": 12}}
      ],
      "texts": [
        {"text": "For {name}", "size": 3, "min_size": 2, "align": "center", "box": {"x": 2, "y": 15, "width": 46, "height": 9}}
      ],
      "dividers": [{"x": 2, "y": 14.4, "width": 46, "height": 0.3}]
    }

In a code or a text, `{name}` stands for a value in the data, or a column of the table. Double a brace to print it. Everything has to be on the label. Two codes' boxes can't overlap, and nor can two texts'.

**A code** has a `kind`, which is `bar` or `square`, and its `data` is any text that isn't blank. It's centered in its box, as large as fits there with its blank margins and its spread ink.

**A text** is as large as fits its box, up to a capital height of `size` if you give one. Its box may overlap those of codes, and its words then wrap around them. `align` is `left` (the default), `center` or `right`. The font has printable ASCII only. A label is rejected if a text doesn't fit, if its letters run into another text's, or if it *would blot*, which means that its strokes are too thin for the spread. To mend a blot, give the text a larger `size` or box.

**A divider** is a solid black rectangle, and four of them make a frame. Words don't wrap around one. A label is rejected if a divider runs into a letter, or if its ink would get into a code's box, so leave some room around it.

Long data makes a code or a text smaller. To reject a label on which that goes too far, give the code a `min_module`, or the text a `min_size` for its capitals.

NOTES.md has the exact rules for all of this.

## Options and output

| Argument | Meaning |
|-|-|
| `DESIGN` | The design's file |
| `DATA` | A JSON object of strings, or `-` for standard input. Optional |
| `--table FILE` | A CSV table, or `-` for standard input. It takes the place of `DATA` |
| `--dot MM` | The width of a dot |
| `--dpi N` | The dots in an inch, a whole number from 1 to 25400 |
| `--spread MM` | How far ink creeps past each edge of a dot |
| `--turn DEGREES` | 0 (the default), 90, 180 or 270, clockwise |
| `--format NAME` | `raw` is the rows alone. `pbm` (the default) adds a header, for image viewers |
| `-o FILE`, `--out FILE` | Where to write, if not to standard output |
| `--rejects FILE` | With `--table`, where to set aside the records that fail |

Give `--spread`, and just one of `--dot` and `--dpi`. A printer that's sold as 203 dpi often has 8 dots a millimeter, which is `--dot 0.125`.

A label is written as rows of dots from the top, each padded with zeros to a whole byte. The leftmost dot is the highest bit, and 1 is black. A run's labels come in the table's order with nothing between them, so each `pbm` has its own header.

The command exits with 0 if all is printed, 1 if the label is rejected or a failed record stops a run, 2 for bad input, 3 if an output can't be written, and 4 if records were set aside.

## Limits

- Nothing has been tried on a real printer. The simulated scanner forgives anything under half a module, and sets no least height for bars, so a real one may be stricter.
- A box is only its whole dots, and the room for the spread is rounded up to whole dots. So a code can be a size smaller than its millimeters alone would allow.
- Capitals come in steps of 7 dots, so a `min_size` just under `size` can fail every record. At `--dot 0.125`, a `size` of 3 gives capitals of 2.625 mm at most, which a `min_size` of 2.7 always rejects.
- Dividers that only touch in millimeters can round apart, so a frame's corners should overlap.
- A table that's cut short in its last cell, or whose stray quotes pair up, is still valid CSV. So it can print a shortened value, or lose the records between the quotes, with no warning.
- A run that's stopped, as by Ctrl-C, can leave a large hidden file beside its output. The next run that writes that output removes it.
- dotlabel refuses to overwrite an input, but it can't protect a file that comes to it through a pipe.
- `-o` may refuse a device, where `>` works.

On a small server, the example takes about 2 milliseconds at 600 dpi. A run of 10,000 at 300 dpi writes 1 GB, in under 3 seconds and 10 MB of memory. The largest label, of 65,536 by 65,536 dots, needs about 512 MiB, and takes about a second, or 20 if it's packed with small text. A design with tens of thousands of boxes is slow too, since each is compared with the others: 40,000 codes with a text each take about 8 seconds.

## What's proved and what's only tested

The proofs hold for every design, printer and turn, as long as the command doesn't crash. They begin once the input has been read, and they don't follow bytes into a file. A box here means the dots that are wholly inside it.

**It's proved that:**

- A label has the design's size to the nearest dot, and its black dots are just those of its codes, text and dividers. Turning it only moves them. `--dpi N` means a dot of exactly 25.4/N mm.
- Within a code, bars of the same nominal width have the same number of dots, with the trim that best cancels the spread while leaving every bar a dot. Each code is centered and as large as fits, its margins stay blank, and no other ink gets into its box.
- Every character of a text but its spaces and line breaks is printed once, in reading order, inside its box and aligned as the design says. Its ink never joins that of a divider or another text.
- Dividers of the same thickness are the same number of dots thick, and none is rounded away.
- No label is written with a blank code, with text that would blot, or with anything under its least size. A label is only rejected for a blot or a least size if it has that fault.
- A run prints each record that passes, once and in order, and makes its label from that record alone, in the same way as a single label. The others are all passed on to `--rejects` first, and without that option they stop the run. Nothing is written for a rejected label or bad input.

**That the codes read back is checked for every label,** by scanning its finished rows through the simulated ink. It's proved that no label is written without passing that scan.

**The rest is only tested:**

- The tests alone cover reading the options, the JSON and the CSV, filling in `{names}`, and accepting a valid design as it's written.
- They alone cover the two encodings, the font, the ink simulation and the scanner.
- It's only tested that text is as large as fits, that its lines break in the right places, and that it's never rejected needlessly for lack of room or for running into something.
- It's only tested that an output file gets the right bytes, is written whole or not at all, and is never an input. The same goes for the messages and exit codes, and that the program doesn't crash.

The tests also compare whole labels, on generated designs, with a plain version that goes one dot at a time.

## Working on it

`stet prove` checks the proofs, and `stet test --scripts` runs the tests. slow/memory.sh measures a wide table's memory, and is run by hand, with the built program's path in `PROGRAM`.

Start reading at src/main.stet, which is the command. src/form.stet reads a design and fills it in, src/label.stet lays it out, and src/label_rules.stet states most of what's proved about the result. The codes' formats are at the top of src/bar_code.stet and src/square_code.stet. The command's own tests are in src/command, by subject. The spec functions and src/plain_label.tests look like copies of the code on purpose, so never merge them with it.

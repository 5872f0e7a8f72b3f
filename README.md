# dotlabel

Lays out a label on a printer's own dot grid, so that its codes aren't spoiled by scaling. It sizes a bar code and a square code in whole dots, trims them for spreading ink, fits text around them and writes packed one-bit rows. First it simulates the printed page and scans it, and it rejects the label unless every code reads back.

    stet build -o dotlabel
    ./dotlabel examples/parcel.json examples/parcel-data.json --dot 0.084667 --spread 0.03 -o label.pbm

That's for a 300 dpi printer, and reports this on standard error:

    1181 x 709 dots, 148 bytes a row
    code 1 reads back at 13 dots a module, trimmed by 1
    code 2 reads back at 8 dots a module, trimmed by 1

A *module* is a code's unit: its narrowest bar, or one cell.

| Argument | Meaning |
|-|-|
| `DESIGN` | The design, as below |
| `DATA` | A JSON object of strings, or `-` for standard input. Optional |
| `--dot MM` | The width of a dot, which is 25.4 divided by the dpi |
| `--spread MM` | How far ink creeps past each edge of a dot |
| `--turn DEGREES` | 0 (the default), 90, 180 or 270, clockwise |
| `--format NAME` | `raw` is the rows alone. `pbm` (the default) adds a header, for image viewers |
| `-o FILE` | Where to write, if not to standard output |

Rows run from the top, each padded with zeros to a whole byte. The leftmost dot is the highest bit, and 1 is black.

It exits with 1 if the label is rejected for this printer, 2 for bad input, and 3 if the output can't be written.

## Designs

    {
      "width": 50, "height": 25,
      "codes": [
        {"kind": "bar", "data": "{tracking}", "box": {"x": 0, "y": 2, "width": 50, "height": 12}}
      ],
      "texts": [
        {"text": "For {name}", "size": 3, "align": "center", "box": {"x": 2, "y": 15, "width": 46, "height": 9}}
      ]
    }

- Lengths are in millimeters, from the top left corner, with up to six decimal places.
- `{name}` stands for a value in the data. Double a brace to print it.
- A code's `kind` is `bar` or `square`, and its data is any text. It's centered in its box, as large as fits there with its blank margins and its spread ink. The margins are 10 modules at each end of a bar code, and 2 all around a square one.
- A text's box may overlap those of codes, and its words wrap around them. It's as large as fits, up to a capital height of `size` if that's given. `align` is `left` (the default), `center` or `right`. The font has printable ASCII only.

Both codes are invented, so ordinary scanners don't know them. They detect damage but don't repair it. Their formats are at the top of src/bar_code.stet and src/square_code.stet.

## What's proved, checked and tested

**Proved,** for every dot size and spread:
- The dots that are worked out for a bar depend only on its nominal width, and not on where it stands.
- The trim leaves the narrowest bar at least one dot, and no other trim that does so would cancel the spread better.
- The rectangle that's chosen for a code leaves its margins inside its box, even when it has grown by the spread.
- No larger module would do that in the box's whole dots, and a code is refused for lack of room only if no module would.

**Checked on every run:** the finished rows are scanned through the simulated ink, and each code has to give back its data and have blank margins. It's proved that no label is written unless that scan has passed.

**Only tested:** that each code is sized for the right box, that the dots are drawn where they were worked out to be, and that the codes are encoded and decoded correctly. So are the ink simulation, the scanner, the text and the four orientations. Drawing, ink and turning are compared with plain versions that go one dot at a time. Nothing has been tried on a real printer.

The example takes a few milliseconds at 600 dpi. A label of 65,536 by 65,536 dots, which is as many as are allowed, takes about 2 seconds and 512 MiB, or 20 seconds if it's packed with small text.

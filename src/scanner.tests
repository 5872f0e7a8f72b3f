import ./bitmap { Bitmap }
import ./geometry { Turn, is_sideways, turns }
import ./pictures { bitmap_of, cells_of }
import ./printer { Dot, Length, Printer }
import ./stamp { Stamp }

const module = 4
const message = "Lot 1207"

fn encoded(kind: Kind) -> Cells {
  match kind {
    :bar => bar_code.to_cells(bar_code.encode(message))
    :square => square_code.encode(message)
  }
}

// Draws a code with no trim, at 4 dots a module, with this many blank dots around it.
fn printed(kind: Kind, border: Int, turn: Turn = 0) -> Bitmap {
  stamp = Stamp {
    cells: encoded(kind).turned(turn),
    left: border,
    top: border,
    cell_width: module,
    cell_height: module,
    trim: 0,
  }

  var bitmap = Bitmap.blank(stamp.bounds().x.end + border, stamp.bounds().y.end + border)
  stamp.draw(edit bitmap)
  bitmap
}

fn blot(edit bitmap: Bitmap, left: Int, top: Int, width: Int, height: Int) {
  stamp = Stamp {
    cells: cells_of(["#"]),
    left,
    top,
    cell_width: width,
    cell_height: height,
    trim: 0,
  }

  stamp.draw(edit bitmap)
}

fn scanned(bitmap: Bitmap, kind: Kind, spread: Length = 0) -> List<u8>? {
  scan_code(Page { bitmap, printer: Printer { dot: Dot(0.1), spread } }, kind, bitmap.bounds())
}

test "a code reads until its bars have gained half a module, however it's turned" {
  kind = each(Kind.all)
  bitmap = printed(kind, 50, each(turns))
  expect scanned(bitmap, kind) == message.bytes
  expect scanned(bitmap, kind, 0.099) == message.bytes
  too_much: List<Length> = [0.1, 0.101, 0.15, 0.2, 0.3, 0.4]
  for spread in too_much { expect scanned(bitmap, kind, spread) is none }
}

test "a margin has to be whole, after the ink has spread" {
  (kind, modules) = each((Kind.bar, 10), (Kind.square, 2))
  turn = each(turns)
  expect scanned(printed(kind, modules * module, turn), kind) == message.bytes
  expect scanned(printed(kind, modules * module - 1, turn), kind) is none
  expect scanned(printed(kind, modules * module, turn), kind, 0.000001) is none
}

test "a bar code's ink can't leave its box at the ends of the bars" {
  turn = each(turns)
  bitmap = printed(:bar, 50, turn)
  (across, down) = if is_sideways(turn) { (50, 0) } else { (0, 50) }
  box = Rect(across, down, bitmap.width - 2 * across, bitmap.height - 2 * down)
  expect scan_code(Page { bitmap, printer: Printer { dot: Dot(0.1) } }, :bar, box) == message.bytes
  spreading = Printer { dot: Dot(0.1), spread: 0.000001 }
  expect scan_code(Page { bitmap, printer: spreading }, :bar, box) is none
}

test "a speck in the margin spoils a code" {
  kind = each(Kind.all)
  var bitmap = printed(kind, 50)
  blot(edit bitmap, 44, 51, 1, 1)
  expect scanned(bitmap, kind) is none
}

test "a blot on only some scan lines spoils a bar code" {
  var bitmap = printed(:bar, 50)
  blot(edit bitmap, 62, 53, 4, 1)
  expect scanned(bitmap, :bar) is none
}

test "a bar code is scanned through the middle of each tenth of its height" {
  cells = encoded(:bar)
  var bitmap = Bitmap.blank(cells.columns * module + 100, 100)
  Stamp { cells, left: 50, top: 0, cell_width: module, cell_height: 100, trim: 0 }.draw(edit bitmap)
  expect scanned(bitmap, :bar) == message.bytes

  blot(edit bitmap, 62, 10 * each(0..10) + 5, 4, 1)
  expect scanned(bitmap, :bar) is none
}

test "a width is read if it's less than half a module off, either way" {
  for size in 1..12 {
    for measured in 0..6 * size {
      expected = [1, 2, 3, 4].first_where(width => 2 * (measured - width * size).abs() < size)
      expect nominal_width(measured, size) == expected
    }
  }
}

test "a cell is read if ink covers its middle or misses it, and doesn't end on it" {
  // The middles of the two cells are from 2 to 6, and from 10 to 14.
  for start in -1..17 {
    for end in start + 1..18 {
      is_unclear = [start, end].any(edge => 2 <= edge <= 6 or 10 <= edge <= 14)
      dark: List<Bool> = [start < 4 < end, start < 12 < end]
      expect read_cells([Span { start, end }], Span { start: 2, end: 6 }, 8, 2)
        == if is_unclear { none } else { some(dark) }
    }
  }
}

test "a blot on half of a cell spoils a square code" {
  var bitmap = printed(:square, 50)
  blot(edit bitmap, 50, 56, 4, 2)
  expect scanned(bitmap, :square) is none
}

test "a blank box, or the other kind of code, doesn't read" {
  expect scanned(Bitmap.blank(90, 90), each(Kind.all)) is none
  expect scanned(printed(:bar, 50), :square) is none
  expect scanned(printed(:square, 50), :bar) is none
}

type Place = Int where 0 <= it < 150
type Extent = Int where 1 <= it <= 6

test "a blotted code reads as its own data or not at all" (
  kind: Kind,
  blots: List<(Place, Place, Extent, Extent)>,
) {
  var bitmap = printed(kind, 78)
  for (left, top, width, height) in blots { blot(edit bitmap, left, top, width, height) }
  if scanned(bitmap, kind, 0.02) is some(data) { expect data == message.bytes }
}

test "the limit is exact even if a quarter of a module isn't a whole nanometer" {
  kind = each(Kind.all)
  bitmap = bitmap_of(encoded(kind))
  box = bitmap.bounds().grown(11)
  printer = Printer { dot: Dot(0.084667), spread: 0.021166 }
  expect scan_code(Page { bitmap, printer }, kind, box) == message.bytes
  expect scan_code(Page { bitmap, printer: Printer { ..printer, spread: 0.021167 } }, kind, box)
    is none
}

test "the limit is exact for a dot that isn't a whole number of nanometers" {
  // A quarter of three dots is 0.0635 mm at 300 dpi.
  kind = each(Kind.all)
  stamp = Stamp { cells: encoded(kind), left: 0, top: 0, cell_width: 3, cell_height: 3, trim: 0 }
  var bitmap = Bitmap.blank(stamp.bounds().x.end, stamp.bounds().y.end)
  stamp.draw(edit bitmap)

  box = bitmap.bounds().grown(31)
  printer = Printer { dot: Dot.at_dpi(300), spread: 0.063499 }
  expect scan_code(Page { bitmap, printer }, kind, box) == message.bytes
  expect scan_code(Page { bitmap, printer: Printer { ..printer, spread: 0.0635 } }, kind, box)
    is none
}

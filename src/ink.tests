import ./cells { Cells }
import ./pictures { bitmap_of, cells_of, is_black }
import ./printer { Dot, Length }

// A dot is 1000 nanometers.
fn printer_with(spread: Int) -> Printer {
  Printer { dot: Dot(0.001), spread: Length.units(spread) }
}

fn span(start: Int, end: Int) -> Span { Span { start, end } }

test "ink spreads on every side, and fills narrow gaps" {
  bitmap = bitmap_of(cells_of(["#.#..#", "......"]))
  page = Page { bitmap, printer: printer_with(500) }
  expect page.scan(:across, 1499, span(0, 6000)) == [span(-500, 3500), span(4500, 6500)]
  expect page.scan(:across, 1500, span(0, 6000)).is_empty()
  expect page.scan(:down, 4500, span(0, 2000)) == [span(-500, 1500)]
  expect page.scan(:down, 4499, span(0, 2000)).is_empty()
}

test "ink that spreads into a window from outside is seen" {
  bitmap = bitmap_of(cells_of(["#...", "...."]))
  window = Rect(2000, 0, 2000, 2000)
  expect Page { bitmap, printer: printer_with(1000) }.ink_bounds(window) is none
  expect Page { bitmap, printer: printer_with(1001) }.ink_bounds(window)
    == Rect(-1001, -1001, 3002, 3002)
}

// The plain version asks each dot whether its ink covers the point.
fn is_inked(page: Page, x: Int, y: Int) -> Bool {
  spread = page.printer.spread.units
  for row in 0..page.bitmap.height {
    if not (row * 1000 - spread <= y < row * 1000 + 1000 + spread) { continue }
    for column in 0..page.bitmap.width {
      covers = column * 1000 - spread <= x < column * 1000 + 1000 + spread
      if covers and is_black(page.bitmap, column, row) { return true }
    }
  }

  false
}

type Quarters = Int where 0 <= it <= 9
type Column = Int where 0 <= it < 136
type Row = Int where 0 <= it < 3

test "a scan agrees with asking each dot" (
  runs: List<(Column, Row, Quarters)>,
  spread: Quarters,
  offset: Quarters,
  from: Column,
  axis: Axis,
) {
  var cells = Cells.light(136, 3)
  for (start, row, size) in runs {
    for column in start..min(start + size, 136) { cells.set(column, row, true) }
  }

  bitmap = bitmap_of(cells.turned(if axis is :across { 0 } else { 90 }))
  page = Page { bitmap, printer: printer_with(spread * 250) }
  line = offset * 500 - 500
  stretch = span(from * 750, 136_000)
  inked = page.scan(axis, line, stretch)
  for at in stretch.start..stretch.end by 250 {
    expected = if axis is :across { is_inked(page, at, line) } else { is_inked(page, line, at) }
    expect inked.any(run => run.start <= at < run.end) == expected
  }

  for i in 1..inked.size { expect inked[i - 1].end < inked[i].start }
}

// Cells with a place and a size on the dot grid. Bars, squares and text are all drawn this way.
part proofs/stamp

import ./bitmap { Bitmap, Strip }
import ./cells { Cells }
import ./geometry { Rect, Sheet, Span, is_sideways }

// Every dark area is drawn `trim` dots narrower and shorter than its cells, and every light gap
// that much larger, so that spreading ink brings both back to size. `left` and `top` are those of
// the trimmed picture.
pub data Stamp { cells: Cells, left: Int, top: Int, cell_width: Int, cell_height: Int, trim: Int }
  where 0 <= trim < cell_width and trim < cell_height

spec fn Stamp.column_of(self, x: Int) -> Int { (x - @left).floor_div(@cell_width) }

spec fn Stamp.row_of(self, y: Int) -> Int { (y - @top).floor_div(@cell_height) }

// Whether a dot would be black if there were no trim.
spec fn Stamp.is_on_dark_cell(self, x: Int, y: Int) -> Bool {
  @cells.has_dark(@column_of(x), @row_of(y))
}

// Whether the stamp blackens a dot. The square that reaches `trim` dots to its right and below it
// has to be all dark.
pub spec fn Stamp.covers(self, x: Int, y: Int) -> Bool {
  @is_on_dark_cell(x, y)
    and @is_on_dark_cell(x + @trim, y)
    and @is_on_dark_cell(x, y + @trim)
    and @is_on_dark_cell(x + @trim, y + @trim)
}

pub fn Stamp.bounds(self) -> Rect {
  Rect(@left, @top, @cells.columns * @cell_width - @trim, @cells.rows * @cell_height - @trim)
}

// Trimming looks the same from every side, so turning the cells gives just the dots that turning
// the finished picture would, for far less work.
pub fn Stamp.turned(take self, sheet: Sheet) -> Stamp {
  claim every x: Int {
    every y: Int {
      (from_x, from_y) = sheet.upright(x, y)
      result.covers(x, y) == (old self).covers(from_x, from_y)
    }
  }

  spec upright = self
  bounds = sheet.turned(@bounds())
  Stamp { cells, cell_width, cell_height, trim, .. } = take self
  turned = Stamp {
    cells: cells.turned(sheet.turn),
    left: bounds.x.start,
    top: bounds.y.start,
    cell_width: if is_sideways(sheet.turn) { cell_height } else { cell_width },
    cell_height: if is_sideways(sheet.turn) { cell_width } else { cell_height },
    trim,
  }

  prove every x: Int {
    every y: Int {
      (from_x, from_y) = sheet.upright(x, y)
      turned.covers(x, y) == upright.covers(from_x, from_y)
    }
  } by {
    (from_x, from_y) = sheet.upright(x, y)
    cells_count_back(upright, from_x, from_y)
    cells_count_back(upright, from_x + trim, from_y + trim)
  }

  turned
}

// Returns the columns of dots for a run of `count` dark cells that starts at cell `first`.
fn Stamp.run_columns(self, first: Int, count: Int) -> Span {
  // Wherever a bar stands, its dots depend only on its nominal width.
  claim result.end - result.start == count * @cell_width - @trim

  start = @left + first * @cell_width
  Span { start, end: start + count * @cell_width - @trim }
}

pub fn Stamp.draw(self, edit bitmap: Bitmap) {
  require bitmap.bounds().contains(@bounds())

  claim every x: Int {
    every y: Int {
      bitmap.is_black(x, y) == ((old bitmap).is_black(x, y) or @covers(x, y))
    }
  }

  var strip = Strip(@bounds().x)
  for row in 0..@cells.rows {
    invariant strip.fits(bitmap.width)
    invariant every x: Int {
      every y: Int {
        bitmap.is_black(x, y)
          == ((old bitmap).is_black(x, y) or (y < @top + row * @cell_height and @covers(x, y)))
      }
    }

    cells = @cells.row(row)
    top = @top + row * @cell_height
    seam = top + @cell_height - @trim
    @set_runs(edit strip, column => cells[column])
    bitmap.paint(strip, Span { start: top, end: seam })

    // The trimmed rows of dots are filled in wherever the dark area goes on below.
    if @trim > 0 and row + 1 < @cells.rows {
      below = @cells.row(row + 1)
      @set_runs(edit strip, column => cells[column] & below[column])
      bitmap.paint(strip, Span { start: seam, end: seam + @trim })
    }
  }
}

// Whether column x is black in a run of dark cells, among the first `count` of a row.
spec fn Stamp.is_in_run(self, x: Int, count: Int, is_dark: fn(Int) -> Bool) -> Bool {
  (near, far) = (@column_of(x), @column_of(x + @trim))
  0 <= near and far < count and is_dark(near) and is_dark(far)
}

fn Stamp.set_runs(self, edit strip: Strip, is_dark: fn(Int) -> Bool) {
  claim every x: Int { strip.is_black(x) == @is_in_run(x, @cells.columns, is_dark) }

  strip.clear()
  var column = 0
  while column < @cells.columns {
    invariant column == 0 or column > @cells.columns or not is_dark(column - 1)
    invariant every x: Int {
      strip.is_black(x) == @is_in_run(x, min(column, @cells.columns), is_dark)
    }

    first = column
    while column < @cells.columns and is_dark(column) { column += 1 }
    if column > first { strip.blacken(@run_columns(first, column - first)) }
    column += 1
  }
}

// Wherever a bar stands, it has `count * cell_width - trim` black dots in a row. The dots beside
// them are blank, through the cell on each side.
pub proof fn bars_of_one_width_are_alike(stamp: Stamp, first: Int, count: Int, x: Int, y: Int) {
  require stamp.cells.rows == 1 and stamp.top <= y < stamp.top + stamp.cell_height - stamp.trim
  require count >= 1 and every column in first..first + count { stamp.cells.has_dark(column, 0) }
  require not stamp.cells.has_dark(first - 1, 0) and not stamp.cells.has_dark(first + count, 0)
  require first - 1 <= stamp.column_of(x) <= first + count

  spec start = stamp.left + first * stamp.cell_width
  claim stamp.covers(x, y) == (start <= x < start + count * stamp.cell_width - stamp.trim)
}

pub proof fn stays_in_bounds(stamp: Stamp, x: Int, y: Int) {
  claim if stamp.covers(x, y) {
    stamp.left <= x < stamp.left + stamp.cells.columns * stamp.cell_width - stamp.trim
      and stamp.top <= y < stamp.top + stamp.cells.rows * stamp.cell_height - stamp.trim
  }
}

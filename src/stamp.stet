// Cells with a place and a size on the dot grid. Bars, squares and text are all drawn this way.
import ./bitmap { Bitmap, Strip }
import ./cells { Cells }
import ./geometry { Rect, Sheet, Span, is_sideways }

// Every dark area is drawn `trim` dots narrower and shorter than its cells, and every light gap
// that much larger, so that spreading ink brings both back to size. `left` and `top` are those of
// the trimmed picture.
pub data Stamp { cells: Cells, left: Int, top: Int, cell_width: Int, cell_height: Int, trim: Int }
  where 0 <= trim < cell_width and trim < cell_height

pub fn Stamp.bounds(self) -> Rect {
  Rect(@left, @top, @cells.columns * @cell_width - @trim, @cells.rows * @cell_height - @trim)
}

// Trimming looks the same from every side, so turning the cells gives just the dots that turning
// the finished picture would, for far less work.
pub fn Stamp.turned(take self, sheet: Sheet) -> Stamp {
  bounds = sheet.turned(@bounds())
  Stamp { cells, cell_width, cell_height, trim, .. } = take self
  Stamp {
    cells: cells.turned(sheet.turn),
    left: bounds.x.start,
    top: bounds.y.start,
    cell_width: if is_sideways(sheet.turn) { cell_height } else { cell_width },
    cell_height: if is_sideways(sheet.turn) { cell_width } else { cell_height },
    trim,
  }
}

// Returns the columns of dots for a run of `count` dark cells that starts at cell `first`.
fn Stamp.run_columns(self, first: Int, count: Int) -> Span {
  // Wherever a bar stands, its dots depend only on its nominal width.
  claim result.size() == count * @cell_width - @trim

  start = @left + first * @cell_width
  Span { start, end: start + count * @cell_width - @trim }
}

pub fn Stamp.draw(self, edit bitmap: Bitmap) {
  require bitmap.bounds().contains(@bounds())

  var strip = Strip(@bounds().x)
  for row in 0..@cells.rows {
    cells = @cells.row(row)
    top = @top + row * @cell_height
    seam = top + @cell_height - @trim
    @set_runs(edit strip, column => cells[column])
    bitmap.paint(strip, Span { start: top, end: seam })

    // The trimmed rows of dots are filled in wherever the dark area goes on below.
    if @trim > 0 and row + 1 < @cells.rows {
      below = @cells.row(row + 1)
      @set_runs(edit strip, column => cells[column] & below[column])
      bitmap.paint(strip, Span { start: seam, end: seam + @trim })
    }
  }
}

fn Stamp.set_runs(self, edit strip: Strip, is_dark: fn(Int) -> Bool) {
  strip.clear()
  var column = 0
  while column < @cells.columns {
    first = column
    while column < @cells.columns and is_dark(column) { column += 1 }
    if column > first { strip.blacken(@run_columns(first, column - first)) }
    column += 1
  }
}

// A grid of dark and light cells: the shape of a code or a line of text, before it has a size.
import ./geometry { Sheet, Turn, is_sideways }

pub type Cells { pub readonly columns: Size, pub readonly rows: Size, dark: List<Bool> }
  claim @dark.size == @columns * @rows

// Like `is_dark`, but everything outside the grid is light.
pub spec fn Cells.has_dark(self, column: Int, row: Int) -> Bool {
  0 <= column < @columns and 0 <= row < @rows and @dark[row * @columns + column]
}

pub fn Cells.light(columns: Size, rows: Size) -> Cells {
  Cells { columns, rows, dark: List.filled(columns * rows, false) }
}

pub fn Cells.row(self, row: Int) -> [Bool] { @dark[row * @columns..(row + 1) * @columns] }

pub fn Cells.is_dark(self, column: Int, row: Int) -> Bool {
  claim result == @has_dark(column, row)

  @row(row)[column]
}

pub fn Cells.set(edit self, column: Int, row: Int, is_dark: Bool) {
  require 0 <= column < @columns

  @dark[row * @columns + column] = is_dark
}

pub fn Cells.turned(take self, turn: Turn) -> Cells {
  spec grid = old self
  claim (result.columns, result.rows)
    == if is_sideways(turn) { (grid.rows, grid.columns) } else { (grid.columns, grid.rows) }
  claim every x: Int {
    every y: Int {
      (column, row) = Sheet { width: grid.columns, height: grid.rows, turn }.upright(x, y)
      result.has_dark(x, y) == grid.has_dark(column, row)
    }
  }

  if turn == 0 { return self }
  if turn == 180 {
    @dark.reverse()
    return self
  }

  var dark = List<Bool>()
  dark.reserve(@dark.size)
  for column in 0..@columns {
    invariant dark.size == column * @rows

    // Each column that's done has become a row, read from the bottom up.
    invariant every y in 0..column {
      every x in 0..@rows { dark[y * @rows + x] == @has_dark(y, @rows - 1 - x) }
    }

    for row in reverse 0..@rows {
      invariant every y in 0..column {
        every x in 0..@rows { dark[y * @rows + x] == @has_dark(y, @rows - 1 - x) }
      }

      invariant every x in 0..@rows - row {
        dark[column * @rows + x] == @has_dark(column, @rows - 1 - x)
      }

      dark.push(@is_dark(column, row))
    }
  }

  // Reversing the cells adds half a turn.
  if turn == 270 { dark.reverse() }
  Cells { columns: @rows, rows: @columns, dark }
}

// A grid of dark and light cells: the shape of a code or a line of text, before it has a size.
import ./geometry { Turn }

pub type Cells { pub readonly columns: Size, pub readonly rows: Size, dark: List<Bool> }
  claim @dark.size == @columns * @rows

// Like `is_dark`, but everything outside the grid is light.
pub spec fn Cells.has_dark(self, column: Int, row: Int) -> Bool {
  0 <= column < @columns and 0 <= row < @rows and @dark[row * @columns + column]
}

pub fn Cells.light(columns: Size, rows: Size) -> Cells {
  Cells { columns, rows, dark: List.filled(columns * rows, false) }
}

pub fn Cells.row(self, row: Int) -> [Bool] { @dark[row * @columns..(row + 1) * @columns] }

pub fn Cells.is_dark(self, column: Int, row: Int) -> Bool { @row(row)[column] }

pub fn Cells.set(edit self, column: Int, row: Int, is_dark: Bool) {
  require 0 <= column < @columns

  @dark[row * @columns + column] = is_dark
}

pub fn Cells.turned(take self, turn: Turn) -> Cells {
  if turn == 0 { return self }
  if turn == 180 {
    @dark.reverse()
    return self
  }

  var dark = List<Bool>()
  dark.reserve(@dark.size)
  for column in 0..@columns {
    for row in reverse 0..@rows { dark.push(@is_dark(column, row)) }
  }

  // Reversing the cells adds half a turn.
  if turn == 270 { dark.reverse() }
  Cells { columns: @rows, rows: @columns, dark }
}

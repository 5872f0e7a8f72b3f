import ./pictures { cells_of, draw, picture_of }

test "trimming thins dark areas, and leaves no seams inside them" {
  cells = cells_of(["##.#", "#.#."])
  var bitmap = Bitmap.blank(12, 5)
  Stamp { cells, left: 1, top: 0, cell_width: 3, cell_height: 3, trim: 1 }.draw(edit bitmap)
  expect picture_of(bitmap) == [
    ".#####....##",
    ".#####....##",
    ".##.........",
    ".##....##...",
    ".##....##...",
  ]
}

test "a stamp leaves alone the dots of a neighbor in the same byte" {
  var bitmap = Bitmap.blank(9, 2)
  cells = cells_of(["#"])
  Stamp { cells, left: 0, top: 0, cell_width: 2, cell_height: 1, trim: 0 }.draw(edit bitmap)
  Stamp { cells, left: 3, top: 0, cell_width: 6, cell_height: 2, trim: 0 }.draw(edit bitmap)
  expect bitmap.bytes == [0b1101_1111, 0b1000_0000, 0b0001_1111, 0b1000_0000]
}

type Few = Int where 0 <= it <= 9

data Sample { dark: [Bool; 12], left: Few, top: Few, width: Few, height: Few, trim: Few }

fn Sample.stamp(self) -> Stamp {
  var cells = Cells.light(4, 3)
  for i, is_dark in @dark { cells.set(i % 4, i / 4, is_dark) }
  (cell_width, cell_height) = (@trim + 1 + @width, @trim + 1 + @height)
  Stamp { cells, left: @left, top: @top, cell_width, cell_height, trim: @trim }
}

// The plain version: a dot is black if it's dark in the untrimmed picture, and so is all of the
// square that reaches `trim` dots to its right and below it.
fn is_black_after_trimming(stamp: Stamp, x: Int, y: Int) -> Bool {
  if x < stamp.left or y < stamp.top { return false }
  for across in [0, stamp.trim] {
    for down in [0, stamp.trim] {
      column = (x + across - stamp.left) / stamp.cell_width
      row = (y + down - stamp.top) / stamp.cell_height
      if column >= stamp.cells.columns or row >= stamp.cells.rows { return false }
      if not stamp.cells.is_dark(column, row) { return false }
    }
  }

  true
}

test "drawing agrees with a version that decides each dot" (sample: Sample) {
  stamp = sample.stamp()
  var bitmap = Bitmap.blank(85, 66)
  stamp.draw(edit bitmap)
  expect picture_of(bitmap) == draw(85, 66, (x, y) => is_black_after_trimming(stamp, x, y))
}

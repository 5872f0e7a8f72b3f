import ./pictures { cells_of }

test "turns go clockwise" {
  cells = cells_of(["##.", "#.."])
  expect cells.turned(0) == cells
  expect cells.turned(90) == cells_of(["##", ".#", ".."])
  expect cells.turned(180) == cells_of(["..#", ".##"])
  expect cells.turned(270) == cells_of(["..", "#.", "##"])
}

import ./printer { Dot }

fn dots_of(x: Length, y: Length, width: Length, height: Length, dot: Dot = Dot(1)) -> Rect {
  Divider { x, y, width, height }.dots(Printer { dot, spread: 1 }, 8, 12)
}

test "each number is rounded by itself, with a half going up, and nothing is trimmed" {
  expect dots_of(1.5, 3.499999, 5.499999, 1.5) == Rect(2, 3, 5, 2)
  expect dots_of(0.127, 0.126999, 0.381, 0.380999, Dot.at_dpi(300)) == Rect(2, 1, 5, 4)
}

test "a divider is at least a dot each way" {
  expect dots_of(1, 2, 0.000001, 0.4) == Rect(1, 2, 1, 1)
}

test "one that's rounded past an edge moves back, and keeps its size" {
  expect dots_of(6.5, 11.9, 1.5, 0.1) == Rect(6, 11, 2, 1)
  expect dots_of(0.5, 0.5, 7.5, 11.5) == Rect(0, 0, 8, 12)
}

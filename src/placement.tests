import ./printer { Dot }

const spreading = Printer { dot: Dot(0.1), spread: 0.05 }

// "42" is 36 modules, or 56 with its margins. At 3 dots each, less 1 of trim and with 1 at each end
// for the ink to spread into, that's 169 dots.
test "a bar code grows as soon as there's room" {
  expect place(:bar, "42", Rect(5, 7, 169, 20), spreading).bounds() == Rect(36, 8, 107, 18)
  expect place(:bar, "42", Rect(5, 7, 168, 20), spreading).bounds() == Rect(53, 8, 71, 18)
}

// "42" is 11 cells across, or 15 with its margins.
test "a square code goes by its box's shorter side" {
  expect place(:square, "42", Rect(0, 0, 100, 46), spreading).bounds() == Rect(34, 7, 32, 32)
  expect place(:square, "42", Rect(0, 0, 45, 100), spreading).bounds() == Rect(12, 39, 21, 21)
}

test "a box that's too small is refused, with the size that would do" {
  expect place(:bar, "42", Rect(0, 0, 58, 3), spreading).cell_width == 1
  expect place(:bar, "42", Rect(0, 0, 57, 3), spreading) fails NoRoom { width: 58, height: 3 }
  expect place(:bar, "42", Rect(0, 0, 58, 2), spreading) fails NoRoom { width: 58, height: 3 }
  expect place(:square, "42", Rect(0, 0, 17, 17), spreading).cell_width == 1
  expect place(:square, "42", Rect(0, 0, 17, 16), spreading) fails NoRoom { width: 17, height: 17 }
}

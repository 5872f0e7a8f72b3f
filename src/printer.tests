test "a label's size is rounded to the nearest dot" {
  expect Printer { dot: Dot(0.084667) }.nearest_dots(101.6) == 1200
  expect Printer { dot: Dot(0.125) }.nearest_dots(1.06) == 8
}

test "a box keeps only its whole dots" {
  printer = Printer { dot: Dot(0.125) }
  expect printer.dots_within(1, 2) == Span { start: 8, end: 24 }
  expect printer.dots_within(1.01, 2) == Span { start: 9, end: 24 }
  expect printer.dots_within(1.01, 0.01).size() == 0
}

test "the trim cancels the spread as nearly as it can, and leaves a dot" {
  expect Printer { dot: Dot(0.1), spread: 0.025 }.trim(9) == 0
  expect Printer { dot: Dot(0.1), spread: 0.025001 }.trim(9) == 1
  expect Printer { dot: Dot(0.1), spread: 0.15 }.trim(9) == 3
  expect Printer { dot: Dot(0.1), spread: 0.15 }.trim(2) == 1
  expect Printer { dot: Dot(0.1), spread: 0.15 }.trim(1) == 0
}

test "edges and ties are exact, though the dot isn't a whole number of nanometers" {
  // Three of these are 0.254 mm.
  dot = Dot { ticks: 254_000, ticks_per_nanometer: 3 }
  expect Printer { dot }.nearest_dots(0.126999) == 1
  expect Printer { dot }.nearest_dots(0.127) == 2
  expect Printer { dot }.dots_within(0.254, 25.4) == Span { start: 3, end: 303 }
  expect Printer { dot }.dots_within(0.254001, 25.399998) == Span { start: 4, end: 302 }
  expect Printer { dot, spread: 0.254 }.reach() == 3
  expect Printer { dot, spread: 0.254001 }.reach() == 4
  expect Printer { dot, spread: 0.0635 }.trim(9) == 1
  expect Printer { dot, spread: 0.063501 }.trim(9) == 2
}

test "the largest module is the one that a search finds" {
  for hundredths in 0..40 {
    printer = Printer { dot: Dot(0.1), spread: Millimeters.units(hundredths * 10_000) }
    for modules in [2, 3, 15, 56] {
      for room in 0..200 {
        var best: Int? = none
        for module in 1..=room {
          needed = modules * module - printer.trim(module) + 2 * printer.reach()
          if needed <= room { best = module }
        }

        expect printer.largest_module(modules, room) == best
      }
    }
  }
}

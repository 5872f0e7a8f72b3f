import ./pictures { cells_of }

test "characters stand side by side, with a blank column between them" {
  expect to_cells("F y~") == cells_of([
    "#####..................",
    "#......................",
    "#...........#...#..#...",
    "####........#...#.#.#.#",
    "#...........#...#....#.",
    "#...........#...#......",
    "#............####......",
    "................#......",
    ".............###.......",
  ])
}

test "no two characters look alike" {
  for i, glyph in glyphs { expect not glyphs[..i].has(glyph) }
}

test "a line fits just the cells that it needs" {
  for count in 1..5 {
    expect characters_in(columns_for(count)) == count
    expect characters_in(columns_for(count) - 1) == count - 1
  }
}

import ./pictures { cells_of }

test "characters stand side by side, with a blank column between them" {
  expect to_cells("F y~") == cells_of([
    "#####..................",
    "#......................",
    "#...........#...#..#...",
    "####........#...#.#.#.#",
    "#...........#...#....#.",
    "#...........#...#......",
    "#............####......",
    "................#......",
    ".............###.......",
  ])
}

test "the font has just printable ASCII, and each character is drawn as font.txt has it" {
  for code in 0..300 {
    expect has(Char.of(u32(code)) else continue) == (32 <= code <= 126)
  }

  lines = drawing.utf8_lossy()
  for band in 0..6 {
    var characters = ""
    for code in 32 + 16 * band..min(48 + 16 * band, 127) { characters.push(u8(code)) }
    rows = lines.lines()[10 * band..10 * band + 9].map(line => line[..6 * characters.size - 1])
    expect to_cells(characters) == cells_of(rows)
  }
}

test "no two characters look alike" {
  for i, glyph in glyphs { expect not glyphs[..i].has(glyph) }
}

test "a line fits just the cells that it needs" {
  for count in 1..5 {
    expect characters_in(columns_for(count)) == count
    expect characters_in(columns_for(count) - 1) == count - 1
  }
}

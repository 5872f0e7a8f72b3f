import ./pictures { cells_of }

// This picture was made from the description of the format, by a separate program.
test "the format" {
  expect encode("Hi") == cells_of([
    "#.#.#.#.#.#",
    ".##.#.#....",
    "#####...#.#",
    ".###..#....",
    "#.......###",
    ".##..#.###.",
    "##.###..###",
    "......#.#..",
    "##.#....#.#",
    "..#........",
    "#.#.#.#.#.#",
  ])
}

test "decoding undoes encoding, however the code is turned" (data: List<u8>) {
  for turn in turns { expect decode(encode(data).turned(turn)) == data }
}

test "data that looks like padding reads back, at every size" {
  for size in 0..70 {
    for byte in [0, end_mark] {
      data = List.filled(size, u8(byte))
      expect decode(encode(data)) == data
    }
  }
}

test "the code is the smallest that holds the data" {
  expect [0, 1, 4, 5, 9, 10].map(size => side_for(size)) == [9, 11, 11, 13, 13, 15]

  // Inside the frame, each byte takes eight cells, and the corners take four.
  for size in 1..400 {
    side = encode(List.filled(size, u8(0))).columns
    needed = 8 * (size + 5) + 4
    expect side % 2 == 1 and (side - 4) * (side - 4) < needed <= (side - 2) * (side - 2)
  }
}

test "any one wrong cell is noticed" {
  good = encode("parcel 42")
  for row in 0..good.rows {
    for column in 0..good.columns {
      var cells = copy good
      cells.set(column, row, not good.is_dark(column, row))
      expect decode(cells) is none
    }
  }
}

test "a grid of the wrong shape doesn't read" {
  for (columns, rows) in [(0, 0), (1, 1), (9, 9), (10, 10), (9, 11)] {
    expect decode(Cells.light(columns, rows)) is none
  }
}

test "a code with the right CRC and no end mark doesn't read" {
  // The exclusive or of three codes has the right frame and CRC. Here its bytes are 1 and 0x83.
  codes = [encode([1, 1]), encode([1, 2]), encode([1])]
  var cells = Cells.light(11, 11)
  for row in 0..11 {
    for column in 0..11 {
      cells.set(column, row, codes.count(code => code.is_dark(column, row)) % 2 == 1)
    }
  }

  expect decode(cells) is none
}

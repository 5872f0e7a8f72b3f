import ./pictures { cells_of }

test "the format, worked by hand" {
  // Byte 0 is the first symbol. The check is 1 * 7 + 0, which is the eighth.
  expect encode([0]).map(width => "{width}").join("") == "3111" + "11111134" + "11112142" + "112"
  expect symbols.size == 364
  expect to_cells([3, 1, 1, 2, 2]) == cells_of(["###.#..##"])
}

// These were worked out by a separate program. Encoding and decoding share the symbols and the
// check, so a round trip wouldn't notice a change in them.
test "the format, for digits, other bytes and a check that wraps" {
  data = ["11232211", "23221111", "41112211", "21231112", "11211322", "13321111", "13111132"]
  expect encode("P4899007é").map(width => "{width}").join("")
    == "3111" + data.join("") + "22113121" + "112"
}

test "a pair of digits takes one symbol" {
  expect encode("1234").size == encode("ab").size
  expect encode("123a4").size == encode("abcd").size
}

test "decoding undoes encoding" (data: List<u8>, number: u64) {
  expect decode(encode(data)) == data
  mixed = concat([data, "{number}", data])
  expect decode(encode(mixed)) == mixed
}

test "every byte and every pair of digits reads back" {
  for byte in 0..256 { expect decode(encode([u8(byte)])) == [u8(byte)] }
  for pair in 0..100 {
    expect decode(encode(pair.zero_pad(2))) == pair.zero_pad(2).bytes
  }
}

test "a code doesn't read backward" (data: List<u8>) {
  expect decode(encode(data).reversed()) is none
}

test "any one wrong symbol is noticed" {
  good = encode("A42z")
  for at in start_guard.size..good.size - stop_guard.size by 8 {
    for symbol in symbols {
      var widths = copy good
      widths[at..at + 8].copy_from(symbol)
      expect widths == good or decode(widths) is none
    }
  }
}

test "any one edge that's moved by a module is noticed" {
  good = encode("A42z")
  for at in 1..good.size {
    for shift in [-1, 1] {
      var widths = copy good
      widths[at - 1] = Width.of(good[at - 1] + shift) else continue
      widths[at] = Width.of(good[at] - shift) else continue
      expect decode(widths) is none
    }
  }
}

test "a code that's cut short doesn't read" {
  good = encode("A42z")
  for size in 0..good.size { expect decode(good[..size]) is none }
}

test "a symbol that stands for no data doesn't read, even with the right check" {
  value = each(356..364)
  expect decode(
    [start_guard[..], symbols[value][..], symbols[check_value([value])][..], stop_guard[..]].join(
      []
    )
  ) is none
}

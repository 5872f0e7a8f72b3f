// The bar code, as the widths in modules of its bars and spaces. They alternate, from a bar:
//
//   start    3 1 1 1
//   data     a symbol for each pair of digits, and for each other byte
//   check    one symbol
//   stop     1 1 2
//
// A symbol is four bars and four spaces, each 1 to 4 modules wide. They add up to 13, and the bars
// to an even number, so a symbol that has one edge out of place by a module is no symbol at all.
// In dictionary order, the first 256 stand for bytes and the next 100 for the pairs 00 to 99.
import ./cells { Cells }

// The blank margin to the left and to the right, in modules.
pub const margin = 10

pub type Width = Int where 1 <= it <= 4

const start_guard: [Width; 4] = [3, 1, 1, 1]
const stop_guard: [Width; 3] = [1, 1, 2]
const first_pair = 256

type Symbol = [Width; 8]

const symbols = all_symbols()

fn all_symbols() -> List<Symbol> {
  var found = List<Symbol>()
  for number in 0..1 << 16 {
    var symbol: Symbol = [1; 8]
    for i in 0..8 { symbol[i] = ((number >> (14 - 2 * i)) & 3) + 1 }
    bars = symbol[0] + symbol[2] + symbol[4] + symbol[6]
    if symbol.sum() == 13 and bars % 2 == 0 { found.push(symbol) }
  }

  found
}

// The modulus is a prime above every data value, so the check changes if any one value does, or if
// two neighbors trade places.
fn check_value(values: [Int]) -> Int {
  var check = 1
  for value in values { check = (check * 7 + value) % 359 }
  check
}

pub fn encode(data: [u8]) -> List<Width> {
  var values = List<Int>(), at = 0
  while at < data.size {
    if at + 1 < data.size and data[at].is_digit() and data[at + 1].is_digit() {
      values.push(first_pair + Int(data[at] - '0') * 10 + Int(data[at + 1] - '0'))
      at += 2
    } else {
      values.push(data[at])
      at += 1
    }
  }

  values.push(check_value(values))
  var widths = List<Width>()
  widths.extend(start_guard)
  for value in values { widths.extend(symbols[value]) }
  widths.extend(stop_guard)
  widths
}

// Returns the modules from the first bar's start to the last bar's start, in a code that has this
// many bars and spaces. Spreading ink doesn't change that distance, so a scanner measures by it.
pub fn modules_before_last_bar(width_count: Int) -> Int? {
  in_symbols = width_count - start_guard.size - stop_guard.size
  if in_symbols < 8 or in_symbols % 8 != 0 { return none }
  start_guard.sum() + in_symbols / 8 * 13 + stop_guard[..stop_guard.size - 1].sum()
}

// Returns none unless the widths are a whole code, read from its start.
pub fn decode(widths: [Width]) -> List<u8>? {
  if modules_before_last_bar(widths.size) is none { return none }
  stop_at = widths.size - stop_guard.size
  if widths[..start_guard.size] != start_guard or widths[stop_at..] != stop_guard { return none }

  var values = List<Int>()
  for symbol in widths[start_guard.size..stop_at].chunks(8) { values.push(try value_of(symbol)) }
  check = try values.pop()
  if check != check_value(values) { return none }

  var data = List<u8>()
  for value in values {
    match value {
      0..=255 => data.push(u8(value))
      256..=355 => data.extend((value - first_pair).zero_pad(2))
      else => return none
    }
  }

  data
}

fn value_of(widths: [Width]) -> Int? {
  value = symbols.partition_point(symbol => symbol[..] < widths)
  if value < symbols.size and symbols[value] == widths { value } else { none }
}

// Returns one row, with a cell for each module.
pub fn to_cells(widths: [Width]) -> Cells {
  var cells = Cells.light(widths.sum(), 1), start = 0
  for i, width in widths {
    for column in start..start + width { cells.set(column, 0, i % 2 == 0) }
    start += width
  }

  cells
}

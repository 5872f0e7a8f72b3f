// The square code. Its side is an odd number of cells:
//
//   #.#.#.#.#    The frame alternates all the way around, so any edge gives the size of a cell.
//   .#ddddd..    Of the four corners inside it, only the top left is dark.
//   #ddddddd#    The d cells hold bytes, row by row and highest bit first, and dark is 1.
//   .ddddddd.    The last five are always left over, and are light.
//   #ddddddd#
//   .ddddddd.    The bytes are the data, 0x80, as many zeros as there's room for, and then the
//   #ddddddd#    CRC-32 of all those, high byte first. They're scrambled, so that even dull data
//   ..ddddd..    makes an even mix of dark and light.
//   #.#.#.#.#
import crc
import ./cells { Cells }
import ./geometry { turns }

// The blank margin on each side, in modules. A module is one cell.
pub const margin = 2

const smallest_side = 9
const end_mark = 0x80
const crc_size = 4

fn byte_count(side: Int) -> Int { ((side - 2) * (side - 2) - 4) / 8 }

// Returns the side of the smallest code that holds this much data.
pub fn side_for(data_size: Size) -> Size {
  var side = smallest_side
  while byte_count(side) < data_size + 1 + crc_size { side += 2 }
  side
}

// Returns whether a cell of the frame or an inner corner is dark, or none for a data cell.
fn fixed_cell(side: Int, column: Int, row: Int) -> Bool? {
  last = side - 1
  if column == 0 or column == last or row == 0 or row == last { return (column + row) % 2 == 0 }
  is_corner = (column == 1 or column == last - 1) and (row == 1 or row == last - 1)
  if is_corner { column == 1 and row == 1 } else { none }
}

// Scrambling twice gives the bytes back. The pattern is the top byte of each step of xorshift32.
fn scramble(edit bytes: [u8]) {
  var state: u32 = 0x2545_f491
  for edit byte in bytes {
    state ^= state <<% 13
    state ^= state >> 17
    state ^= state <<% 5
    byte ^= u8(state >> 24)
  }
}

pub fn encode(data: [u8]) -> Cells {
  side = side_for(data.size)
  var bytes = copy data
  bytes.push(end_mark)
  bytes.grow_to(byte_count(side) - crc_size, 0)
  bytes.put_be32(crc.crc32(0, bytes))
  scramble(edit bytes)
  bytes.push(0)  // This fills the cells that are left over.

  var cells = Cells.light(side, side), bit = 0
  for row in 0..side {
    for column in 0..side {
      if fixed_cell(side, column, row) is some(is_dark) {
        cells.set(column, row, is_dark)
      } else {
        cells.set(column, row, (bytes[bit / 8] >> (7 - bit % 8)) & 1 == 1)
        bit += 1
      }
    }
  }

  cells
}

// Reads a code that may have been turned. Returns none if it's damaged.
pub fn decode(take cells: Cells) -> List<u8>? {
  side = cells.columns
  if cells.rows != side or side < smallest_side or side % 2 == 0 { return none }

  // The dark corner is in each of these places when the code needs the matching turn.
  corners = [(1, 1), (1, side - 2), (side - 2, side - 2), (side - 2, 1)]
  quarters = try corners.find_where(((column, row)) => cells.is_dark(column, row))
  var bytes = try read_bytes(cells.turned(turns[quarters]))
  scramble(edit bytes)

  body = bytes[..bytes.size - crc_size]
  if bytes.be32(body.size) != crc.crc32(0, body) { return none }
  data_size = try body.find_last_where(byte => byte != 0)
  if body[data_size] != end_mark { return none }
  copy body[..data_size]
}

// Returns none if any cell that holds no data is wrong.
fn read_bytes(cells: Cells) -> List<u8>? {
  side = cells.columns
  var bytes = List.filled(byte_count(side) + 1, u8(0)), bit = 0
  for row in 0..side {
    for column, is_dark in cells.row(row) {
      if fixed_cell(side, column, row) is some(should_be_dark) {
        if is_dark != should_be_dark { return none }
      } else {
        bytes[bit / 8] |= u8(Int(is_dark)) << (7 - bit % 8)
        bit += 1
      }
    }
  }

  left_over = try bytes.pop()
  if left_over == 0 { bytes } else { none }
}

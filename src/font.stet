// A fixed-width font for printable ASCII, measured in cells. font.txt draws the characters in
// order, sixteen to a band.
import ./cells { Cells }
import ./geometry { Rect }

pub const capital_height = 7
pub const height = 9  // This includes the tails below the baseline.
pub const line_pitch = 10

const width = 5
pub const pitch = width + 1

// A row of five bits for each row of cells, with the leftmost as the highest.
type Glyph = [u8; height]

const drawing: [u8] = embed "font.txt"
const glyphs = read_glyphs()

fn read_glyphs() -> List<Glyph> {
  lines = drawing.split('\n').list()
  List.filled_by(95, index => {
    var glyph: Glyph = [0; height]
    for row in 0..height {
      line = lines[index / 16 * (height + 1) + row]
      left = index % 16 * pitch
      for mark in line[left..left + width] { glyph[row] = glyph[row] * 2 + u8(Int(mark == '#')) }
    }

    glyph
  })
}

pub fn has(character: Char) -> Bool { character is ' '..='~' }

// Returns the cells across a line of this many characters.
pub fn columns_for(count: Int) -> Int { count * pitch - 1 }

// Returns how many characters fit in this many cells.
pub fn characters_in(columns: Int) -> Int { (columns + 1) / pitch }

// Whether a cell of a character is dark. Everything outside its 5 by 9 is light.
pub spec fn has_dark(character: u8, column: Int, row: Int) -> Bool {
  32 <= character < 127
    and 0 <= column < 5
    and 0 <= row < 9
    and is_set(glyphs[character - 32][row], column)
}

fn is_set(bits: u8, column: Int) -> Bool { (bits >> (width - 1 - column)) & 1 == 1 }

// Returns the smallest rectangle of cells around a character's dark ones, if it has any.
pub fn dark_bounds(character: u8) -> Rect? {
  require 32 <= character < 127

  claim never panics
  claim terminates
  claim every x: Int {
    every y: Int {
      if has_dark(character, x, y) { result is some(bounds) and bounds.has(x, y) }
    }
  }

  claim if result is some(bounds) {
    0 <= bounds.x.start < bounds.x.end <= 5 and 0 <= bounds.y.start < bounds.y.end <= 9
  }

  var left = width, right = 0, top = height, bottom = 0
  for row, bits in glyphs[character - ' '] {
    for column in 0..width {
      if not is_set(bits, column) { continue }
      left = min(left, column)
      right = max(right, column + 1)
      top = min(top, row)
      bottom = max(bottom, row + 1)
    }
  }

  if left < right { Rect(left, top, right - left, bottom - top) } else { none }
}

// The line can't be empty, and the font has to have all of its characters.
pub fn to_cells(line: Str) -> Cells {
  claim result.columns == 6 * line.size - 1 and result.rows == 9
  claim every x: Int {
    every y: Int {
      if result.has_dark(x, y) { has_dark(line[x / 6], x % 6, y) }
    }
  }

  var cells = Cells.light(columns_for(line.size), height)
  for i, byte in line.bytes {
    for row, bits in glyphs[byte - ' '] {
      for column in 0..width { cells.set(i * pitch + column, row, is_set(bits, column)) }
    }
  }

  cells
}

// A fixed-width font for printable ASCII, measured in cells. font.txt draws the characters in
// order, sixteen to a band.
import ./cells { Cells }

pub const capital_height = 7
pub const height = 9  // This includes the tails below the baseline.
pub const line_pitch = 10

const width = 5
pub const pitch = width + 1

// A row of five bits for each row of cells, with the leftmost as the highest.
type Glyph = [u8; height]

const drawing: [u8] = embed "font.txt"
const glyphs = read_glyphs()

fn read_glyphs() -> List<Glyph> {
  lines = drawing.split('\n').list()
  List.filled_by(95, index => {
    var glyph: Glyph = [0; height]
    for row in 0..height {
      line = lines[index / 16 * (height + 1) + row]
      left = index % 16 * pitch
      for mark in line[left..left + width] { glyph[row] = glyph[row] * 2 + u8(Int(mark == '#')) }
    }

    glyph
  })
}

pub fn has(character: Char) -> Bool { character is ' '..='~' }

// Returns the cells across a line of this many characters.
pub fn columns_for(count: Int) -> Int { count * pitch - 1 }

// Returns how many characters fit in this many cells.
pub fn characters_in(columns: Int) -> Int { (columns + 1) / pitch }

// Whether the column after each character is light.
pub spec fn has_gaps(cells: Cells) -> Bool {
  every column: Int {
    every row: Int {
      if cells.has_dark(column, row) { column % 6 != 5 }
    }
  }
}

// The line can't be empty, and the font has to have all of its characters.
pub fn to_cells(line: Str) -> Cells {
  claim result.columns == 6 * line.size - 1 and result.rows == 9
  claim has_gaps(result)

  var cells = Cells.light(columns_for(line.size), height)
  for i, byte in line.bytes {
    for row, bits in glyphs[byte - ' '] {
      for column in 0..width {
        cells.set(i * pitch + column, row, (bits >> (width - 1 - column)) & 1 == 1)
      }
    }
  }

  cells
}

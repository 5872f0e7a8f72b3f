// Lets tests write and read grids as pictures, with # for dark and . for light.
import ./bitmap { Bitmap }
import ./cells { Cells }
import ./stamp { Stamp }

pub fn cells_of(picture: [Str]) -> Cells {
  var cells = Cells.light(picture[0].size, picture.size)
  for row, line in picture {
    for column, mark in line.bytes { cells.set(column, row, mark == '#') }
  }

  cells
}

// Returns a bitmap with a dot for each cell.
pub fn bitmap_of(cells: Cells) -> Bitmap {
  var bitmap = Bitmap.blank(cells.columns, cells.rows)
  Stamp { cells, left: 0, top: 0, cell_width: 1, cell_height: 1, trim: 0 }.draw(edit bitmap)
  bitmap
}

pub fn is_black(bitmap: Bitmap, x: Int, y: Int) -> Bool {
  (bitmap.bytes[y * ((bitmap.width + 7) / 8) + x / 8] >> (7 - x % 8)) & 1 == 1
}

pub fn picture_of(bitmap: Bitmap) -> List<Text> {
  draw(bitmap.width, bitmap.height, (x, y) => is_black(bitmap, x, y))
}

pub fn draw(width: Int, height: Int, is_dark: fn(Int, Int) -> Bool) -> List<Text> {
  var lines = List<Text>()
  for y in 0..height {
    var line = ""
    for x in 0..width {
      line.push(if is_dark(x, y) { '#' } else { '.' })
    }

    lines.push(line)
  }

  lines
}

// Returns the rows as README.md says that they're written.
pub fn packed(picture: [Text]) -> List<u8> {
  var bytes = List<u8>()
  for line in picture {
    for x, mark in line.bytes {
      if x % 8 == 0 { bytes.push(0) }
      if mark == '#' { bytes[bytes.size - 1] |= u8(0x80) >> (x % 8) }
    }
  }

  bytes
}

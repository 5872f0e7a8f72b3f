// A one-bit image, held exactly as it's written out: rows from the top, each padded with zeros to a
// whole byte. The leftmost dot is a byte's highest bit, and a 1 is black.
import ./geometry { Rect, Span }
import ./printer { Dots }

pub type Bitmap {
  pub readonly width: Dots,
  pub readonly height: Dots,
  pub readonly bytes: List<u8>,
}
  claim @bytes.size == (@width + 7) / 8 * @height

// Whether column x is black, given the byte that holds it.
spec fn is_set(byte: u8, x: Int) -> Bool { (byte >> (7 - x.floor_mod(8))) & 1 == 1 }

// This covers a row's padding too.
pub spec fn Bitmap.is_black(self, x: Int, y: Int) -> Bool {
  stride = (@width + 7) / 8
  0 <= x < 8 * stride and 0 <= y < @height and is_set(@bytes[y * stride + x / 8], x)
}

pub fn Bitmap.blank(width: Dots, height: Dots) -> Bitmap {
  claim result.width == width and result.height == height
  claim every x: Int {
    every y: Int { not result.is_black(x, y) }
  }

  Bitmap { width, height, bytes: List.filled(width.ceil_div(8) * height, u8(0)) }
}

pub fn Bitmap.bytes_per_row(self) -> Int { @width.ceil_div(8) }

pub fn Bitmap.size_in_words(self) -> Text {
  "{@width} x {@height} dots, {@bytes_per_row().with_noun("byte", "bytes")} a row"
}

// With this in front, the rows are a PBM file.
pub fn Bitmap.pbm_header(self) -> Text { "P4\n{@width} {@height}\n" }

pub fn Bitmap.bounds(self) -> Rect { Rect(0, 0, @width, @height) }

// Part of one row, packed as in a bitmap. A pattern that repeats down the label is set here once,
// and then copied to each row a whole byte at a time.
pub type Strip { first_byte: Int, bytes: List<u8> }

pub spec fn Strip.is_black(self, x: Int) -> Bool {
  x >= 0 and 0 <= x / 8 - @first_byte < @bytes.size and is_set(@bytes[x / 8 - @first_byte], x)
}

// Whether the strip lies within a row that's this many dots wide.
pub spec fn Strip.fits(self, width: Int) -> Bool {
  0 <= @first_byte and @first_byte + @bytes.size <= (width + 7) / 8
}

// Returns a blank strip that can hold these columns.
pub fn Strip.new(columns: Span) -> Strip {
  claim every width: Int {
    if columns.start >= 0 and columns.end <= width { result.fits(width) }
  }

  first_byte = columns.start / 8
  Strip { first_byte, bytes: List.filled(columns.end.ceil_div(8) - first_byte, u8(0)) }
}

pub fn Strip.clear(edit self) {
  claim every x: Int { not @is_black(x) }

  @bytes.fill(0)
}

pub fn Strip.blacken(edit self, columns: Span) {
  require 0 <= columns.start < columns.end

  claim every x: Int {
    @is_black(x) == ((old self).is_black(x) or columns.start <= x < columns.end)
  }

  first = columns.start / 8 - @first_byte
  last = (columns.end - 1) / 8 - @first_byte
  head = u8(0xff) >> (columns.start % 8)
  tail = u8(0xff) <<% (7 - (columns.end - 1) % 8)
  if first == last {
    @bytes[first] |= head & tail
  } else {
    @bytes[first] |= head
    @bytes[first + 1..last].fill(0xff)
    @bytes[last] |= tail
  }
}

// Adds the strip's black dots to each of these rows.
pub fn Bitmap.paint(edit self, strip: Strip, rows: Span) {
  proved require strip.fits(@width) and 0 <= rows.start and rows.end <= @height

  claim every x: Int {
    every y: Int {
      @is_black(x, y)
        == ((old self).is_black(x, y) or (rows.start <= y < rows.end and strip.is_black(x)))
    }
  }

  stride = @bytes_per_row()
  for row in rows.start..rows.end {
    invariant every x: Int {
      every y: Int {
        @is_black(x, y)
          == ((old self).is_black(x, y) or (rows.start <= y < row and strip.is_black(x)))
      }
    }

    at = row * stride + strip.first_byte
    merge(edit @bytes[at..at + strip.bytes.size], strip.bytes)
  }
}

pub fn Bitmap.blacken(edit self, rect: Rect) {
  require @bounds().contains(rect)

  claim every x: Int {
    every y: Int {
      @is_black(x, y) == ((old self).is_black(x, y) or rect.has(x, y))
    }
  }

  @paint(Strip.filled(rect.x), rect.y)
}

fn merge(edit target: [u8], source: [u8]) {
  require target.size == source.size

  claim every i in 0..source.size { target[i] == (old target)[i] | source[i] }

  for i in 0..source.size { target[i] |= source[i] }
}

// Returns the runs of columns in which the region has a black dot.
pub fn Bitmap.black_columns(self, region: Rect) -> List<Span> {
  require @bounds().contains(region), region.x.size() > 0

  mask = Strip.filled(region.x)
  var strip = Strip(region.x)
  for row in region.y.start..region.y.end { merge(edit strip.bytes, @under(mask, row)) }
  for i, edit byte in strip.bytes { byte &= mask.bytes[i] }
  strip.runs()
}

// Returns the runs of rows in which the region has a black dot.
pub fn Bitmap.black_rows(self, region: Rect) -> List<Span> {
  require @bounds().contains(region), region.x.size() > 0

  mask = Strip.filled(region.x)
  var runs = List<Span>()
  for row in region.y.start..region.y.end {
    if not share_a_bit(@under(mask, row), mask.bytes) { continue }
    if edit runs.last() is some(run) and run.end == row {
      run.end += 1
    } else {
      runs.push(Span { start: row, end: row + 1 })
    }
  }

  runs
}

fn Bitmap.under(self, strip: Strip, row: Int) -> [u8] {
  from self

  at = row * @bytes_per_row() + strip.first_byte
  @bytes[at..at + strip.bytes.size]
}

fn share_a_bit(a: [u8], b: [u8]) -> Bool {
  require a.size == b.size

  var shared_bits = u8(0)
  for i in 0..a.size { shared_bits |= a[i] & b[i] }
  shared_bits != 0
}

fn Strip.filled(columns: Span) -> Strip {
  var strip = Strip(columns)
  strip.blacken(columns)
  strip
}

// Finds the edges of the black runs 64 dots at a time.
fn Strip.runs(take self) -> List<Span> {
  // At least one blank byte is added, so that the last run ends.
  @bytes.grow_to((@bytes.size + 1).round_up(8), 0)
  var runs = List<Span>(), start = 0, previous = u64(0)
  for at in 0..@bytes.size by 8 {
    word = @bytes.load_be64(at)
    var edges = word ^ ((word >> 1) | (previous <<% 63))
    while edges != 0 {
      offset = edges.leading_zeros()
      bit = u64(1) << (63 - offset)
      column = (@first_byte + at) * 8 + offset
      if word & bit != 0 { start = column } else { runs.push(Span { start, end: column }) }
      edges ^= bit
    }

    previous = word
  }

  runs
}

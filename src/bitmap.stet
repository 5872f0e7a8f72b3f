// A one-bit image, held exactly as it's written out: rows from the top, each padded with zeros to a
// whole byte. The leftmost dot is a byte's highest bit, and a 1 is black.
import ./geometry { Rect, Span }
import ./printer { Dots }

pub type Bitmap {
  pub readonly width: Dots,
  pub readonly height: Dots,
  pub readonly bytes: List<u8>,
}

pub fn Bitmap.blank(width: Dots, height: Dots) -> Bitmap {
  Bitmap { width, height, bytes: List.filled(width.ceil_div(8) * height, u8(0)) }
}

pub fn Bitmap.bytes_per_row(self) -> Int { @width.ceil_div(8) }

// With this in front, the rows are a PBM file.
pub fn Bitmap.pbm_header(self) -> Text { "P4\n{@width} {@height}\n" }

pub fn Bitmap.bounds(self) -> Rect { Rect(0, 0, @width, @height) }

// Part of one row, packed as in a bitmap. A pattern that repeats down the label is set here once,
// and then copied to each row a whole byte at a time.
pub type Strip { first_byte: Int, bytes: List<u8> }

// Returns a blank strip that can hold these columns.
pub fn Strip.new(columns: Span) -> Strip {
  first_byte = columns.start / 8
  Strip { first_byte, bytes: List.filled(columns.end.ceil_div(8) - first_byte, u8(0)) }
}

pub fn Strip.clear(edit self) { @bytes.fill(0) }

pub fn Strip.blacken(edit self, columns: Span) {
  require 0 <= columns.start < columns.end

  first = columns.start / 8 - @first_byte
  last = (columns.end - 1) / 8 - @first_byte
  head = u8(0xff) >> (columns.start % 8)
  tail = u8(0xff) <<% (7 - (columns.end - 1) % 8)
  if first == last {
    @bytes[first] |= head & tail
  } else {
    @bytes[first] |= head
    @bytes[first + 1..last].fill(0xff)
    @bytes[last] |= tail
  }
}

// Adds the strip's black dots to each of these rows.
pub fn Bitmap.paint(edit self, strip: Strip, rows: Span) {
  stride = @bytes_per_row()
  for row in rows.start..rows.end {
    at = row * stride + strip.first_byte
    merge(edit @bytes[at..at + strip.bytes.size], strip.bytes)
  }
}

fn merge(edit target: [u8], source: [u8]) {
  require target.size == source.size

  for i in 0..source.size { target[i] |= source[i] }
}

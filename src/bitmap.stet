// A one-bit image, held exactly as it's written out: rows from the top, each padded with zeros to a
// whole byte. The leftmost dot is a byte's highest bit, and a 1 is black.
import ./printer { Dots }

pub type Bitmap {
  pub readonly width: Dots,
  pub readonly height: Dots,
  pub readonly bytes: List<u8>,
}

pub fn Bitmap.blank(width: Dots, height: Dots) -> Bitmap {
  Bitmap { width, height, bytes: List.filled(width.ceil_div(8) * height, u8(0)) }
}

pub fn Bitmap.bytes_per_row(self) -> Int { @width.ceil_div(8) }

// With this in front, the rows are a PBM file.
pub fn Bitmap.pbm_header(self) -> Text { "P4\n{@width} {@height}\n" }

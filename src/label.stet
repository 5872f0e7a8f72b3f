// Turns a design into the dots for one printer.
import ./bitmap { Bitmap }
import ./design { Design }
import ./printer { Printer }

// The whole label is held in memory, where this many dots take 512 MiB.
const max_dots = 1 << 32

// Why a label can't be printed on this printer.
pub type Rejection = smaller_than_a_dot | too_many_dots

pub Rejection is Shown {
  fn text(self) -> Text {
    match self {
      :smaller_than_a_dot => "the label is less than one dot across"
      :too_many_dots => "the label has more than {max_dots.with_commas()} dots"
    }
  }
}

pub fn render(design: Design, printer: Printer) -> Bitmap {
  width = printer.nearest_dots(design.width)
  height = printer.nearest_dots(design.height)
  if width == 0 or height == 0 { fail Rejection.smaller_than_a_dot }
  if width * height > max_dots { fail Rejection.too_many_dots }
  Bitmap.blank(width, height)
}

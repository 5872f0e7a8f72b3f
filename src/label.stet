// Turns a design into the dots for one printer.
import ./bitmap { Bitmap }
import ./design { Design }
import ./geometry { Rect }
import ./placement { NoRoom, place }
import ./printer { Printer }

// The whole label is held in memory, where this many dots take 512 MiB.
const max_dots = 1 << 32

// The dots in a code's module, and the dots that are taken off each of its bars.
pub data Sizing { module: Int, trim: Int }

pub data Label { bitmap: Bitmap, sizings: List<Sizing> }

// Why a label can't be printed on this printer. Codes are numbered from 1.
pub type Rejection =
  | smaller_than_a_dot
  | too_many_dots
  | no_room_for_code(number: Int, needed: NoRoom, box: Rect)

pub Rejection is Shown {
  fn text(self) -> Text {
    match self {
      :smaller_than_a_dot => "the label is less than one dot across"
      :too_many_dots => "the label has more than {max_dots.with_commas()} dots"
      :no_room_for_code(number, needed, box) =>
        "code {number} needs {needed.width} x {needed.height} dots with its margins, "
          + "and its box has {box.x.size()} x {box.y.size()}"
    }
  }
}

pub fn render(design: Design, printer: Printer) -> Label {
  width = printer.nearest_dots(design.width)
  height = printer.nearest_dots(design.height)
  if width == 0 or height == 0 { fail Rejection.smaller_than_a_dot }
  if width * height > max_dots { fail Rejection.too_many_dots }

  var bitmap = Bitmap.blank(width, height), sizings = List<Sizing>()
  for i, code in design.codes {
    box = code.box.dots(printer)
    stamp = place(code.kind, code.data, box, printer) catch needed {
      fail Rejection.no_room_for_code(i + 1, needed, box)
    }

    sizings.push(Sizing { module: stamp.cell_width, trim: stamp.trim })
    stamp.draw(edit bitmap)
  }

  Label { bitmap, sizings }
}

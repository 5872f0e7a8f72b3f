// Turns a design into the dots for one printer.
import ./bitmap { Bitmap }
import ./design { Code, Design }
import ./geometry { Rect }
import ./ink { Page }
import ./placement { NoRoom, place }
import ./printer { Printer }
import ./scanner { scan_code }

// The whole label is held in memory, where this many dots take 512 MiB.
const max_dots = 1 << 32

// The dots in a code's module, and the dots that are taken off each of its bars.
pub data Sizing { module: Int, trim: Int }

pub Sizing is Shown {
  fn text(self) -> Text {
    "{@module.with_noun("dot", "dots")} a module, trimmed by {@trim}"
  }
}

pub data Label { bitmap: Bitmap, sizings: List<Sizing> }

// Why a label can't be printed on this printer. Codes are numbered from 1.
pub type Rejection =
  | smaller_than_a_dot
  | too_many_dots
  | no_room_for_code(number: Int, needed: NoRoom, box: Rect)
  | unreadable(number: Int, sizing: Sizing)

pub Rejection is Shown {
  fn text(self) -> Text {
    match self {
      :smaller_than_a_dot => "the label is less than one dot across"
      :too_many_dots => "the label has more than {max_dots.with_commas()} dots"
      :no_room_for_code(number, needed, box) =>
        "code {number} needs {needed.width} x {needed.height} dots with its margins, "
          + "and its box has {box.x.size()} x {box.y.size()}"
      :unreadable(number, sizing) =>
        "code {number} doesn't read back once the ink has spread, at {sizing}"
    }
  }
}

pub fn render(design: Design, printer: Printer) -> Label {
  label = lay_out(design, printer)
  for i, code in design.codes {
    if not reads_back(label.bitmap, code, printer) {
      fail Rejection.unreadable(i + 1, label.sizings[i])
    }
  }

  label
}

// This reads the very bytes that will be written, with everything else on the label in place.
pub fn reads_back(bitmap: Bitmap, code: Code, printer: Printer) -> Bool {
  scan_code(Page { bitmap, printer }, code.kind, code.box.dots(printer)) == code.data.bytes
}

fn lay_out(design: Design, printer: Printer) -> Label {
  width = printer.nearest_dots(design.width)
  height = printer.nearest_dots(design.height)
  if width == 0 or height == 0 { fail Rejection.smaller_than_a_dot }
  if width * height > max_dots { fail Rejection.too_many_dots }

  var bitmap = Bitmap.blank(width, height), sizings = List<Sizing>()
  for i, code in design.codes {
    box = code.box.dots(printer)
    stamp = place(code.kind, code.data, box, printer) catch needed {
      fail Rejection.no_room_for_code(i + 1, needed, box)
    }

    sizings.push(Sizing { module: stamp.cell_width, trim: stamp.trim })
    stamp.draw(edit bitmap)
  }

  Label { bitmap, sizings }
}

// Turns a design into the dots for one printer.
import ./bitmap { Bitmap }
import ./design { Code, Design, TextBlock }
import ./font
import ./geometry { Rect, Sheet, Turn, is_sideways }
import ./ink { Page }
import ./placement { NoRoom, place }
import ./printer { Printer }
import ./scanner { scan_code }
import ./text_flow { Flow }

// The whole label is held in memory, where this many dots take 512 MiB.
const max_dots = 1 << 32

// The dots in a code's module, and the dots that are taken off each of its bars.
pub data Sizing { module: Int, trim: Int }

pub Sizing is Shown {
  fn text(self) -> Text {
    "{@module.with_noun("dot", "dots")} a module, trimmed by {@trim}"
  }
}

pub data Label { bitmap: Bitmap, sheet: Sheet, sizings: List<Sizing> }

// Why a label can't be printed on this printer. Codes and texts are numbered from 1.
pub type Rejection =
  | smaller_than_a_dot
  | too_many_dots
  | no_room_for_code(number: Int, needed: NoRoom, box: Rect)
  | no_room_for_text(number: Int)
  | unreadable(number: Int, sizing: Sizing)

pub Rejection is Shown {
  fn text(self) -> Text {
    match self {
      :smaller_than_a_dot => "the label is less than one dot across"
      :too_many_dots => "the label has more than {max_dots.with_commas()} dots"
      :no_room_for_code(number, needed, box) =>
        "code {number} needs {needed.width} x {needed.height} dots with its margins, "
          + "and its box has {box.x.size()} x {box.y.size()}"
      :no_room_for_text(number) => "text {number} doesn't fit its box, even at the smallest size"
      :unreadable(number, sizing) =>
        "code {number} doesn't read back once the ink has spread, at {sizing}"
    }
  }
}

pub fn render(design: Design, printer: Printer, turn: Turn = 0) -> Label {
  claim if succeeds {
    every code in design.codes { reads_back(result, code, printer) }
  }

  label = lay_out(design, printer, turn)
  for i, code in design.codes {
    if not reads_back(label, code, printer) { fail Rejection.unreadable(i + 1, label.sizings[i]) }
  }

  label
}

// This reads the very bytes that will be written, with everything else on the label in place.
pub fn reads_back(label: Label, code: Code, printer: Printer) -> Bool {
  box = label.sheet.turned(code.box.dots(printer))
  scan_code(Page { bitmap: label.bitmap, printer }, code.kind, box) == code.data.bytes
}

// Sizes and places are chosen on the upright label, and each stamp is turned as it's drawn.
fn lay_out(design: Design, printer: Printer, turn: Turn = 0) -> Label {
  width = printer.nearest_dots(design.width)
  height = printer.nearest_dots(design.height)
  if width == 0 or height == 0 { fail Rejection.smaller_than_a_dot }
  if width * height > max_dots { fail Rejection.too_many_dots }

  sheet = Sheet { width, height, turn }
  var bitmap = if is_sideways(turn) {
    Bitmap.blank(height, width)
  } else {
    Bitmap.blank(width, height)
  }

  var sizings = List<Sizing>()
  for i, code in design.codes {
    box = code.box.dots(printer)
    stamp = place(code.kind, code.data, box, printer) catch needed {
      fail Rejection.no_room_for_code(i + 1, needed, box)
    }

    sizings.push(Sizing { module: stamp.cell_width, trim: stamp.trim })
    stamp.turned(sheet).draw(edit bitmap)
  }

  // Text stays far enough from a code's box that its ink can't spread in.
  obstacles = design.codes.map(code => code.box.dots(printer).grown(printer.reach()))
  for i, block in design.texts {
    flow = fit_text(block, obstacles, printer) else fail Rejection.no_room_for_text(i + 1)
    for piece in flow.pieces {
      piece.stamp(flow.scale, block.align, printer).turned(sheet).draw(edit bitmap)
    }
  }

  Label { bitmap, sheet, sizings }
}

fn fit_text(block: TextBlock, obstacles: [Rect], printer: Printer) -> Flow? {
  capital = printer.nearest_dots(block.size else block.box.height)

  // If the printer can't make letters as small as were asked for, it uses its smallest.
  max_scale = max(capital / font.capital_height, 1)
  text_flow.fit(block.text, block.box.dots(printer), obstacles, max_scale)
}

// Turns a design into the dots for one printer.
part label_rules, proofs/label

import ./bitmap { Bitmap }
import ./design { Area, Code, Design, Kind, TextBlock, share_space }
import ./font
import ./geometry { Rect, Sheet, Span, Turn, is_sideways }
import ./ink { Page }
import ./placement { NoRoom, is_placed, place }
import ./printer { Length, Printer }
import ./scanner { scan_code }
import ./stamp { Stamp, stays_in_bounds }
import ./text_flow { Align, Flow, Piece }

// The whole label is held in memory, where this many dots take 512 MiB.
const max_dots = 1 << 32

// The dots in a code's module, and the dots that are taken off each of its bars.
pub data Sizing { module: Int, trim: Int }

pub Sizing is Shown {
  fn text(self) -> Text {
    "{@module.with_noun("dot", "dots")} a module, trimmed by {@trim}"
  }
}

// `first_blot` is the index of the first text that would blot.
pub data Label { bitmap: Bitmap, sheet: Sheet, sizings: List<Sizing>, first_blot: Int? }

// Why a label can't be printed on this printer. Codes and texts are numbered from 1.
pub type Rejection =
  | smaller_than_a_dot
  | too_many_dots
  | no_room_for_code(number: Int, needed: NoRoom, box: Rect)
  | no_room_for_text(number: Int)
  | unreadable(number: Int, sizing: Sizing)
  | would_blot(number: Int)

pub Rejection is Shown {
  fn text(self) -> Text {
    match self {
      :smaller_than_a_dot => "the label is less than one dot across"
      :too_many_dots => "the label has more than {max_dots.with_commas()} dots"
      :no_room_for_code(number, needed, box) =>
        "code {number} needs {needed.width} x {needed.height} dots with its margins, "
          + "and its box has {box.x.size()} x {box.y.size()}"
      :no_room_for_text(number) => "text {number} doesn't fit its box, even at the smallest size"
      :unreadable(number, sizing) =>
        "code {number} doesn't read back once the ink has spread, at {sizing}"
      :would_blot(number) => "text {number} would blot, with strokes off by half a cell or more"
    }
  }
}

pub fn render(design: Design, printer: Printer, turn: Turn = 0) -> Label {
  claim if succeeds {
    every code in design.codes { reads_back(result, code, printer) }
  }

  claim if succeeds { result.shows(design, printer, turn) }
  claim if succeeds { none_blots(design.texts, design.codes, printer) }

  // A label that can be laid out, and whose codes read back, is rejected just if a text blots.
  claim if lay_out(design, printer, turn) returns label
      and every code in design.codes { reads_back(label, code, printer) } {
    succeeds == none_blots(design.texts, design.codes, printer)
  }

  // Every other reason comes before a blot.
  claim if fails Rejection.would_blot(number) {
    is_first_blot(number - 1, design.texts, design.codes, printer)
      and lay_out(design, printer, turn) returns label
      and every code in design.codes { reads_back(label, code, printer) }
  }

  label = lay_out(design, printer, turn)
  for i, code in design.codes {
    if not reads_back(label, code, printer) { fail Rejection.unreadable(i + 1, label.sizings[i]) }
  }

  if label.first_blot is some(i) { fail Rejection.would_blot(i + 1) }
  label
}

// This reads the very bytes that will be written, with everything else on the label in place.
pub fn reads_back(label: Label, code: Code, printer: Printer) -> Bool {
  // The claims of `render` rest on this, so it can't be allowed a shortcut around the scan.
  spec page = Page { bitmap: label.bitmap, printer }
  spec scanned = scan_code(page, code.kind, label.sheet.turned(code.box.dots(printer)))
  claim result == (scanned == code.data.bytes)

  box = label.sheet.turned(code.box.dots(printer))
  scan_code(Page { bitmap: label.bitmap, printer }, code.kind, box) == code.data.bytes
}

// Sizes and places are chosen on the upright label, and each stamp is turned as it's drawn.
fn lay_out(design: Design, printer: Printer, turn: Turn = 0) -> Label {
  claim if succeeds { result.shows(design, printer, turn) }
  claim if succeeds {
    is_first_blot(result.first_blot, design.texts, design.codes, printer)
  }

  spec dots = printer.nearest_dots(design.width) * printer.nearest_dots(design.height)
  claim succeeds
    == (1 <= dots <= 1 << 32
      and codes_have_room(design.codes, printer)
      and texts_have_room(design.texts, design.codes, printer))

  width = printer.nearest_dots(design.width)
  height = printer.nearest_dots(design.height)
  if width == 0 or height == 0 { fail Rejection.smaller_than_a_dot }
  if width * height > max_dots { fail Rejection.too_many_dots }

  sheet = Sheet { width, height, turn }
  var bitmap = if is_sideways(turn) {
    Bitmap.blank(height, width)
  } else {
    Bitmap.blank(width, height)
  }

  sizings = draw_codes(design.codes, printer, sheet, edit bitmap)
  first_blot = draw_texts(design.texts, design.codes, printer, sheet, edit bitmap)
  Label { bitmap, sheet, sizings, first_blot }
}

fn draw_codes(codes: [Code], printer: Printer, sheet: Sheet, edit bitmap: Bitmap) -> List<Sizing> {
  claim succeeds == codes_have_room(codes, printer)
  claim if fails { fails Rejection.no_room_for_code(_, _, _) }
  claim if succeeds {
    adds_dots(old bitmap, bitmap, sheet, (x, y) => codes_cover(codes, printer, x, y))
  }

  var sizings = List<Sizing>()
  for i, code in codes {
    invariant adds_dots(old bitmap, bitmap, sheet, (x, y) => codes_cover(codes[..i], printer, x, y))

    box = code.box.dots(printer)
    stamp = place(code.kind, code.data, box, printer) catch needed {
      fail Rejection.no_room_for_code(i + 1, needed, box)
    }

    sizings.push(Sizing { module: stamp.cell_width, trim: stamp.trim })
    stamp.turned(sheet).draw(edit bitmap)
  }

  sizings
}

// Returns the index of the first text that would blot.
fn draw_texts(
  blocks: [TextBlock],
  codes: [Code],
  printer: Printer,
  sheet: Sheet,
  edit bitmap: Bitmap,
) -> Int? {
  claim succeeds == texts_have_room(blocks, codes, printer)
  claim if fails { fails Rejection.no_room_for_text(_) }
  claim if succeeds { is_first_blot(result, blocks, codes, printer) }
  claim if succeeds {
    adds_dots(old bitmap, bitmap, sheet, (x, y) => texts_cover(blocks, codes, printer, x, y))
  }

  obstacles = obstacles_of(codes, printer)
  var first_blot: Int? = none
  for i, block in blocks {
    invariant adds_dots(
      old bitmap,
      bitmap,
      sheet,
      (x, y) => texts_cover(blocks[..i], codes, printer, x, y),
    )

    flow = fit_text(block, obstacles, printer) else fail Rejection.no_room_for_text(i + 1)
    if first_blot is none and not flow.pieces.is_empty() and printer.blots(flow.scale) {
      first_blot = i
    }

    spec before = bitmap
    for j, piece in flow.pieces {
      invariant adds_dots(
        before,
        bitmap,
        sheet,
        (x, y) => pieces_cover(flow.pieces[..j], flow.scale, block.align, printer, x, y),
      )

      piece.stamp(flow.scale, block.align, printer).turned(sheet).draw(edit bitmap)
    }

    prove every x: Int {
      every y: Int {
        texts_cover(blocks[..i + 1], codes, printer, x, y)
          == (texts_cover(blocks[..i], codes, printer, x, y)
            or pieces_cover(flow.pieces, flow.scale, block.align, printer, x, y))
      }
    }
  }

  first_blot
}

// Text stays far enough from a code's box that its ink can't spread in.
fn obstacles_of(codes: [Code], printer: Printer) -> List<Rect> {
  codes.map(code => code.box.dots(printer).grown(printer.reach()))
}

fn fit_text(block: TextBlock, obstacles: [Rect], printer: Printer) -> Flow? {
  claim if result is some(flow) {
    text_flow.letters_of(flow.pieces) == text_flow.letters(block.text)
      and text_flow.read_in_order(flow.pieces, flow.scale)
      and flow.scale >= 1
      and every piece in flow.pieces { piece.fits(flow.scale, block.box.dots(printer), obstacles) }
  }

  claim if result is some(flow) and block.size is some(size) {
    flow.scale == 1 or 7 * flow.scale <= printer.nearest_dots(size)
  }

  capital = printer.nearest_dots(block.size else block.box.height)

  // If the printer can't make letters as small as were asked for, it uses its smallest.
  max_scale = max(capital / font.capital_height, 1)
  text_flow.fit(block.text, block.box.dots(printer), obstacles, max_scale)
}

// Turns a design into the dots for one printer.
part label_rules, proofs/label

import ./bitmap { Bitmap }
import ./design { Area, Code, Design, Kind, TextBlock, share_space }
import ./font
import ./geometry { Rect, Sheet, Span, Turn, is_sideways }
import ./ink { Page }
import ./lettering { Lettering, Line }
import ./placement { NoRoom, is_placed, place }
import ./printer { Length, Millimeters, Printer }
import ./scanner { scan_code }
import ./stamp { Stamp, stays_in_bounds }
import ./text_flow

// The whole label is held in memory, where this many dots take 512 MiB.
const max_dots = 1 << 32

// The dots in a code's module, and the dots that are taken off each of its bars.
pub data Sizing { module: Int, trim: Int }

pub Sizing is Shown {
  fn text(self) -> Text {
    "{@module.with_noun("dot", "dots")} a module, trimmed by {@trim}"
  }
}

// `scales` has the dots in a cell of each text's font, or none if it has nothing to print.
pub data Label { bitmap: Bitmap, sheet: Sheet, sizings: List<Sizing>, scales: List<Int?> }

// Why a label can't be printed on this printer. Codes, texts and dividers are numbered from 1.
pub type Rejection =
  | smaller_than_a_dot
  | too_many_dots
  | no_room_for_code(number: Int, needed: NoRoom, box: Rect)
  | no_room_for_text(number: Int)
  | divider_on_code(divider: Int, code: Int)
  | divider_on_text(divider: Int, text: Int)
  | text_on_text(number: Int, earlier: Int)
  | unreadable(number: Int, sizing: Sizing)
  | would_blot(number: Int)
  | code_too_small(number: Int, module: Millimeters)
  | text_too_small(number: Int, capital: Millimeters)

pub Rejection is Shown {
  fn text(self) -> Text {
    match self {
      :smaller_than_a_dot => "the label is less than one dot across"
      :too_many_dots => "the label has more than {max_dots.with_commas()} dots"
      :no_room_for_code(number, needed, box) =>
        "code {number} needs {needed.width} x {needed.height} dots with its margins, "
          + "and its box has {box.x.size()} x {box.y.size()}"
      :no_room_for_text(number) => "text {number} doesn't fit its box, even at the smallest size"
      :divider_on_code(divider, code) => "divider {divider} would put ink in the box of code {code}"
      :divider_on_text(divider, text) => "divider {divider} runs into a letter of text {text}"
      :text_on_text(number, earlier) => "text {number} runs into text {earlier}"
      :unreadable(number, sizing) =>
        "code {number} doesn't read back once the ink has spread, at {sizing}"
      :would_blot(number) => "text {number} would blot, with strokes off by half a cell or more"
      :code_too_small(number, module) =>
        "code {number} is too small, at {module.text().without_trailing_zeros()} mm a module"
      :text_too_small(number, capital) =>
        "text {number} is too small, with capitals of {capital.text().without_trailing_zeros()} mm"
    }
  }
}

pub fn render(design: Design, printer: Printer, turn: Turn = 0) -> Label {
  claim if succeeds {
    every code in design.codes { reads_back(result, code, printer) }
  }

  claim if succeeds { result.shows(design, printer, turn) }
  claim if succeeds { none_blots(design.texts, design.codes, printer) }
  claim if succeeds { has_least_sizes(design, printer) }

  // A label that can be laid out, and whose codes read back, is rejected just if a text blots or
  // something is too small.
  claim if lay_out(design, printer, turn) returns label
      and every code in design.codes { reads_back(label, code, printer) } {
    succeeds
      == (none_blots(design.texts, design.codes, printer) and has_least_sizes(design, printer))
  }

  // Every reason but a least size comes before a blot.
  claim if fails Rejection.would_blot(number) {
    is_first_blot(number - 1, design.texts, design.codes, printer)
      and lay_out(design, printer, turn) returns label
      and every code in design.codes { reads_back(label, code, printer) }
  }

  // The least sizes come last, with the codes before the texts.
  claim if fails Rejection.code_too_small(_, _) or fails Rejection.text_too_small(_, _) {
    none_blots(design.texts, design.codes, printer)
      and lay_out(design, printer, turn) returns label
      and every code in design.codes { reads_back(label, code, printer) }
  }

  claim if fails Rejection.code_too_small(number, _) {
    1 <= number <= design.codes.size
      and code_is_small(design.codes[number - 1], printer)
      and no_code_is_small(design.codes[..number - 1], printer)
  }

  claim if fails Rejection.text_too_small(number, _) {
    1 <= number <= design.texts.size
      and text_is_small(design.texts[number - 1], design.codes, printer)
      and no_text_is_small(design.texts[..number - 1], design.codes, printer)
      and no_code_is_small(design.codes, printer)
  }

  label = lay_out(design, printer, turn)
  for i, code in design.codes {
    if not reads_back(label, code, printer) { fail Rejection.unreadable(i + 1, label.sizings[i]) }
  }

  for i, scale in label.scales {
    if scale is some(cell) and printer.blots(cell) { fail Rejection.would_blot(i + 1) }
  }

  for i, code in design.codes {
    module = label.sizings[i].module
    if printer.is_under(module, code.min_module) {
      fail Rejection.code_too_small(i + 1, printer.millimeters_in(module))
    }
  }

  for i, block in design.texts {
    cell = label.scales[i] else continue
    capital = font.capital_height * cell
    if printer.is_under(capital, block.min_size) {
      fail Rejection.text_too_small(i + 1, printer.millimeters_in(capital))
    }
  }

  label
}

// This reads the very bytes that will be written, with everything else on the label in place.
pub fn reads_back(label: Label, code: Code, printer: Printer) -> Bool {
  // The claims of `render` rest on this, so it can't be allowed a shortcut around the scan.
  spec page = Page { bitmap: label.bitmap, printer }
  spec scanned = scan_code(page, code.kind, label.sheet.turned(code.box.dots(printer)))
  claim result == (scanned == code.data.bytes)

  box = label.sheet.turned(code.box.dots(printer))
  scan_code(Page { bitmap: label.bitmap, printer }, code.kind, box) == code.data.bytes
}

// Sizes and places are chosen on the upright label, and each stamp is turned as it's drawn.
fn lay_out(design: Design, printer: Printer, turn: Turn = 0) -> Label {
  claim if succeeds { result.shows(design, printer, turn) }
  claim if succeeds { are_modules_of(result.sizings, design.codes, printer) }
  claim if succeeds {
    are_scales_of(result.scales, design.texts, design.codes, printer)
  }

  spec dots = printer.nearest_dots(design.width) * printer.nearest_dots(design.height)
  claim succeeds
    == (1 <= dots <= 1 << 32
      and codes_have_room(design.codes, printer)
      and texts_have_room(design.texts, design.codes, printer)
      and no_divider_is_in_the_way(design, printer)
      and texts_are_apart(design.texts, design.codes, printer))

  width = printer.nearest_dots(design.width)
  height = printer.nearest_dots(design.height)
  if width == 0 or height == 0 { fail Rejection.smaller_than_a_dot }
  if width * height > max_dots { fail Rejection.too_many_dots }

  sheet = Sheet { width, height, turn }
  var bitmap = if is_sideways(turn) {
    Bitmap.blank(height, width)
  } else {
    Bitmap.blank(width, height)
  }

  dividers = dividers_of(design, printer)
  sizings = draw_codes(design.codes, dividers, printer, sheet, edit bitmap)
  texts = set_texts(design.texts, design.codes, dividers, printer)
  draw_texts(texts, sheet, edit bitmap)
  draw_dividers(dividers, sheet, edit bitmap)
  Label { bitmap, sheet, sizings, scales: texts.map(text => text.scale()) }
}

fn dividers_of(design: Design, printer: Printer) -> List<Rect> {
  // The other claims find the dividers by this, so they couldn't see a slip in it.
  claim result.size == design.dividers.size and every i, divider in design.dividers {
    result[i] == divider.dots(
      printer,
      printer.nearest_dots(design.width),
      printer.nearest_dots(design.height),
    )
  }

  (width, height) = (printer.nearest_dots(design.width), printer.nearest_dots(design.height))
  design.dividers.map(divider => divider.dots(printer, width, height))
}

fn draw_dividers(dividers: [Rect], sheet: Sheet, edit bitmap: Bitmap) {
  claim adds_dots(old bitmap, bitmap, sheet, (x, y) => dividers_cover(dividers, x, y))

  for divider in dividers { bitmap.blacken(sheet.turned(divider)) }
}

fn draw_codes(
  codes: [Code],
  dividers: [Rect],
  printer: Printer,
  sheet: Sheet,
  edit bitmap: Bitmap,
) -> List<Sizing> {
  claim succeeds
    == (codes_have_room(codes, printer) and codes_avoid_dividers(codes, dividers, printer))
  claim if fails {
    fails Rejection.no_room_for_code(_, _, _) or fails Rejection.divider_on_code(_, _)
  }

  claim if fails Rejection.no_room_for_code(_, _, _) { not codes_have_room(codes, printer) }
  claim if fails Rejection.divider_on_code(_, _) {
    not codes_avoid_dividers(codes, dividers, printer)
  }

  claim if succeeds { are_modules_of(result, codes, printer) }
  claim if succeeds {
    adds_dots(old bitmap, bitmap, sheet, (x, y) => codes_cover(codes, printer, x, y))
  }

  var sizings = List<Sizing>()
  for i, code in codes {
    invariant adds_dots(old bitmap, bitmap, sheet, (x, y) => codes_cover(codes[..i], printer, x, y))

    box = code.box.dots(printer)
    stamp = place(code.kind, code.data, box, printer) catch needed {
      fail Rejection.no_room_for_code(i + 1, needed, box)
    }

    // The scan can't be left to find this, since it misses ink that lies between its lines.
    if dividers.find_where(divider => divider.grown(printer.reach()).overlaps(box)) is some(k) {
      fail Rejection.divider_on_code(k + 1, i + 1)
    }

    sizings.push(Sizing { module: stamp.cell_width, trim: stamp.trim })
    stamp.turned(sheet).draw(edit bitmap)
  }

  sizings
}

// Each text is checked before the next is fitted, since the first that fails is the one to name.
fn set_texts(
  blocks: [TextBlock],
  codes: [Code],
  dividers: [Rect],
  printer: Printer,
) -> List<Lettering> {
  from blocks

  claim succeeds
    == (texts_have_room(blocks, codes, printer)
      and texts_avoid_dividers(blocks, codes, dividers, printer)
      and texts_are_apart(blocks, codes, printer))
  claim if fails {
    fails Rejection.no_room_for_text(_)
      or fails Rejection.divider_on_text(_, _)
      or fails Rejection.text_on_text(_, _)
  }

  claim if fails Rejection.no_room_for_text(_) { not texts_have_room(blocks, codes, printer) }
  claim if fails Rejection.divider_on_text(_, _) {
    not texts_avoid_dividers(blocks, codes, dividers, printer)
  }

  claim if fails Rejection.text_on_text(_, _) { not texts_are_apart(blocks, codes, printer) }
  claim if succeeds { are_letterings_of(result, blocks, codes, printer) }

  obstacles = obstacles_of(codes, printer)
  var texts = List<Lettering>()
  for i, block in blocks {
    invariant are_letterings_of(texts, blocks[..i], codes, printer)
    invariant texts_are_apart(blocks[..i], codes, printer)

    text = fit_text(block, obstacles, printer) else fail Rejection.no_room_for_text(i + 1)
    check_letters(text, i + 1, dividers, texts, printer)
    texts.push(text)
  }

  texts
}

// Fails if a letter of a text meets a divider, or a letter of one of the texts before it.
fn check_letters(
  text: Lettering,
  number: Int,
  dividers: [Rect],
  earlier: [Lettering],
  printer: Printer,
) {
  spec is_apart = every other in earlier { not text.meets_spec(other, printer.clearance()) }
  claim succeeds == (avoids_dividers(text, dividers, printer) and is_apart)
  claim if fails {
    fails Rejection.divider_on_text(_, _) or fails Rejection.text_on_text(_, _)
  }

  claim if fails Rejection.divider_on_text(_, _) { not avoids_dividers(text, dividers, printer) }

  // A divider comes first, and then the first text that's met.
  claim if fails Rejection.text_on_text(_, other) {
    avoids_dividers(text, dividers, printer)
      and 1 <= other <= earlier.size
      and text.meets_spec(earlier[other - 1], printer.clearance())
      and every j in 0..other - 1 { not text.meets_spec(earlier[j], printer.clearance()) }
  }

  clearance = printer.clearance()
  for line in text.lines {
    if dividers.find_where(divider => line.meets_rect(divider, clearance)) is some(k) {
      fail Rejection.divider_on_text(k + 1, number)
    }
  }

  if earlier.find_where(other => text.meets(other, clearance)) is some(k) {
    fail Rejection.text_on_text(number, k + 1)
  }
}

// Text stays far enough from a code's box that its ink can't spread in.
fn obstacles_of(codes: [Code], printer: Printer) -> List<Rect> {
  codes.map(code => code.box.dots(printer).grown(printer.reach()))
}

fn fit_text(block: TextBlock, obstacles: [Rect], printer: Printer) -> Lettering? {
  from block

  claim if result is some(text) {
    text_flow.letters_of(text.lines) == text_flow.letters(block.text)
      and text_flow.read_in_order(text.lines)
      and every line in text.lines {
        text_flow.is_set_in_a_gap(line, block.box.dots(printer), obstacles, block.align, printer)
      }
  }

  claim if result is some(text) and block.size is some(size) {
    every line in text.lines {
      line.scale == 1 or 7 * line.scale <= printer.nearest_dots(size)
    }
  }

  capital = printer.nearest_dots(block.size else block.box.height)

  // If the printer can't make letters as small as were asked for, it uses its smallest.
  max_scale = max(capital / font.capital_height, 1)
  text_flow.fit(block.text, block.box.dots(printer), obstacles, max_scale, block.align, printer)
}

fn draw_texts(texts: [Lettering], sheet: Sheet, edit bitmap: Bitmap) {
  claim adds_dots(old bitmap, bitmap, sheet, (x, y) => letterings_cover(texts, x, y))

  for i, text in texts {
    invariant adds_dots(old bitmap, bitmap, sheet, (x, y) => letterings_cover(texts[..i], x, y))

    spec before = bitmap
    for j, line in text.lines {
      invariant adds_dots(before, bitmap, sheet, (x, y) => lines_cover(text.lines[..j], x, y))

      line.stamp().turned(sheet).draw(edit bitmap)
    }
  }
}

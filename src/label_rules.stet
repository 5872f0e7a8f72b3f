// What a finished label is proved to hold, dot by dot.
part of label

// Returns the code as it's placed in its own box, if it fits. Only claims call this, but it can't
// be a spec function, since they rely on its being none for a call that doesn't return.
fn stamp_of(code: Code, printer: Printer) -> Stamp? {
  place(code.kind, code.data, code.box.dots(printer), printer) catch _ { return none }
}

// Returns the text as it's set around the codes, if it fits. Every claim finds a text by this.
spec fn lettering_of(block: TextBlock, codes: [Code], printer: Printer) -> Lettering? {
  fit_text(block, obstacles_of(codes, printer), printer)
}

// Whether the code blackens this dot of the upright label.
spec fn code_covers(code: Code, printer: Printer, x: Int, y: Int) -> Bool {
  stamp_of(code, printer) is some(stamp) and stamp.covers(x, y)
}

spec fn codes_cover(codes: [Code], printer: Printer, x: Int, y: Int) -> Bool {
  any code in codes { code_covers(code, printer, x, y) }
}

// The same for a text, when it's fitted around the codes.
spec fn text_covers(block: TextBlock, codes: [Code], printer: Printer, x: Int, y: Int) -> Bool {
  lettering_of(block, codes, printer) is some(text) and lines_cover(text.lines, x, y)
}

spec fn texts_cover(blocks: [TextBlock], codes: [Code], printer: Printer, x: Int, y: Int) -> Bool {
  any block in blocks { text_covers(block, codes, printer, x, y) }
}

spec fn lines_cover(lines: [Line], x: Int, y: Int) -> Bool {
  any line in lines { line.covers(x, y) }
}

spec fn letterings_cover(texts: [Lettering], x: Int, y: Int) -> Bool {
  any text in texts { lines_cover(text.lines, x, y) }
}

spec fn dividers_cover(dividers: [Rect], x: Int, y: Int) -> Bool {
  any divider in dividers { divider.has(x, y) }
}

// Whether the dividers are far enough from the codes' boxes that their ink can't spread in.
spec fn codes_avoid_dividers(codes: [Code], dividers: [Rect], printer: Printer) -> Bool {
  every code in codes {
    every divider in dividers {
      not is_within_reach(divider, code.box.dots(printer), printer.reach())
    }
  }
}

spec fn is_within_reach(divider: Rect, box: Rect, reach: Int) -> Bool {
  max(divider.x.start - reach, box.x.start) < min(divider.x.end + reach, box.x.end)
    and max(divider.y.start - reach, box.y.start) < min(divider.y.end + reach, box.y.end)
}

// Whether no divider meets a letter.
spec fn texts_avoid_dividers(
  blocks: [TextBlock],
  codes: [Code],
  dividers: [Rect],
  printer: Printer,
) -> Bool {
  every block in blocks {
    if lettering_of(block, codes, printer) is some(text) {
      avoids_dividers(text, dividers, printer)
    }
  }
}

spec fn avoids_dividers(text: Lettering, dividers: [Rect], printer: Printer) -> Bool {
  every line in text.lines {
    every divider in dividers { not line.meets_rect_spec(divider, printer.clearance()) }
  }
}

// Whether no letter meets one of another text.
spec fn texts_are_apart(blocks: [TextBlock], codes: [Code], printer: Printer) -> Bool {
  every i, block in blocks {
    every j in 0..i {
      if lettering_of(block, codes, printer) is some(text)
          and lettering_of(blocks[j], codes, printer) is some(other) {
        not text.meets_spec(other, printer.clearance())
      }
    }
  }
}

spec fn no_divider_is_in_the_way(design: Design, printer: Printer) -> Bool {
  dividers_of(design, printer) returns _
    and codes_avoid_dividers(design.codes, dividers_of(design, printer), printer)
    and texts_avoid_dividers(design.texts, design.codes, dividers_of(design, printer), printer)
}

spec fn codes_have_room(codes: [Code], printer: Printer) -> Bool {
  every code in codes { stamp_of(code, printer) is not none }
}

spec fn texts_have_room(blocks: [TextBlock], codes: [Code], printer: Printer) -> Bool {
  every block in blocks { lettering_of(block, codes, printer) is not none }
}

// Whether these have the modules that the codes are drawn at.
spec fn are_modules_of(sizings: [Sizing], codes: [Code], printer: Printer) -> Bool {
  sizings.size == codes.size and every i, code in codes {
    stamp_of(code, printer) is some(stamp) and sizings[i].module == stamp.cell_width
  }
}

spec fn are_letterings_of(
  texts: [Lettering],
  blocks: [TextBlock],
  codes: [Code],
  printer: Printer,
) -> Bool {
  texts.size == blocks.size
    and every i, block in blocks { lettering_of(block, codes, printer) == texts[i] }
}

// Whether these are the scales that the texts are drawn at, with none for those that are blank.
spec fn are_scales_of(
  scales: [Int?],
  blocks: [TextBlock],
  codes: [Code],
  printer: Printer,
) -> Bool {
  scales.size == blocks.size and every i, block in blocks {
    lettering_of(block, codes, printer) is some(text)
      and (scales[i] is none) == (text.lines.size == 0)
      and every line in text.lines { scales[i] == line.scale }
  }
}

// Whether a text has something to print, at a size at which no trim saves its strokes.
spec fn text_blots(block: TextBlock, codes: [Code], printer: Printer) -> Bool {
  lettering_of(block, codes, printer) is some(text)
    and any line in text.lines { printer.is_always_half_off(line.scale) }
}

spec fn none_blots(blocks: [TextBlock], codes: [Code], printer: Printer) -> Bool {
  every block in blocks { not text_blots(block, codes, printer) }
}

spec fn is_first_blot(i: Int, blocks: [TextBlock], codes: [Code], printer: Printer) -> Bool {
  0 <= i < blocks.size
    and text_blots(blocks[i], codes, printer)
    and none_blots(blocks[..i], codes, printer)
}

// Whether a code is drawn with a module, before the trim, that's under its least.
spec fn code_is_small(code: Code, printer: Printer) -> Bool {
  code.min_module is some(least)
    and stamp_of(code, printer) is some(stamp)
    and stamp.cell_width * printer.dot.ticks < printer.ticks_in(least)
}

// Whether a text has something to print, with capitals of 7 cells that are under its least.
spec fn text_is_small(block: TextBlock, codes: [Code], printer: Printer) -> Bool {
  block.min_size is some(least)
    and lettering_of(block, codes, printer) is some(text)
    and any line in text.lines { 7 * line.scale * printer.dot.ticks < printer.ticks_in(least) }
}

spec fn no_code_is_small(codes: [Code], printer: Printer) -> Bool {
  every code in codes { not code_is_small(code, printer) }
}

spec fn no_text_is_small(blocks: [TextBlock], codes: [Code], printer: Printer) -> Bool {
  every block in blocks { not text_is_small(block, codes, printer) }
}

spec fn has_least_sizes(design: Design, printer: Printer) -> Bool {
  no_code_is_small(design.codes, printer) and no_text_is_small(design.texts, design.codes, printer)
}

// Whether the label has the design's size, and its codes, text and dividers, and no other black
// dot.
pub spec fn Label.shows(self, design: Design, printer: Printer, turn: Turn) -> Bool {
  (width, height) = (printer.nearest_dots(design.width), printer.nearest_dots(design.height))
  @sheet == Sheet { width, height, turn }
    and codes_have_room(design.codes, printer)
    and texts_have_room(design.texts, design.codes, printer)
    and no_divider_is_in_the_way(design, printer)
    and texts_are_apart(design.texts, design.codes, printer)
    and (@bitmap.width, @bitmap.height)
      == (if turn % 180 == 0 { (width, height) } else { (height, width) })
    and every x: Int {
      every y: Int {
        (from_x, from_y) = @sheet.upright(x, y)
        @bitmap.is_black(x, y)
          == (codes_cover(design.codes, printer, from_x, from_y)
            or texts_cover(design.texts, design.codes, printer, from_x, from_y)
            or dividers_cover(dividers_of(design, printer), from_x, from_y))
      }
    }
}

// Whether `after` is `before` with just these dots of the upright label blackened.
spec fn adds_dots(
  before: Bitmap,
  after: Bitmap,
  sheet: Sheet,
  is_added: fn(Int, Int) -> Bool,
) -> Bool {
  every x: Int {
    every y: Int {
      (from_x, from_y) = sheet.upright(x, y)
      after.is_black(x, y) == (before.is_black(x, y) or is_added(from_x, from_y))
    }
  }
}

// The rest are the harms that must never happen, stated of the finished rows.

// Whether the ink of this dot gets into any of these dots.
spec fn inks(dot: Int, dots: Span, printer: Printer) -> Bool {
  (size, spread) = (printer.dot.ticks, printer.spread_ticks())
  max(dot * size - spread, dots.start * size) < min((dot + 1) * size + spread, dots.end * size)
}

// No ink gets into a code's box but its own, from another code, a text or a divider. `is_placed`
// says that its own stays out of its margins.
pub proof fn a_codes_box_has_no_other_ink(
  design: Design,
  printer: Printer,
  turn: Turn,
  label: Label,
  i: Int,
  x: Int,
  y: Int,
) {
  require label.shows(design, printer, turn) and design.codes_are_apart()
  require 0 <= i < design.codes.size and label.bitmap.is_black(x, y)

  spec box = design.codes[i].box.dots(printer)
  spec at = label.sheet.upright(x, y)
  claim if inks(at.0, box.x, printer) and inks(at.1, box.y, printer) {
    code_covers(design.codes[i], printer, at.0, at.1)
  }

  (from_x, from_y) = at
  if inks(from_x, box.x, printer) and inks(from_y, box.y, printer) {
    ink_is_within_reach(from_x, box.x, printer)
    ink_is_within_reach(from_y, box.y, printer)
    prove every block in design.texts {
      not text_covers(block, design.codes, printer, from_x, from_y)
    } by {
      text_stays_in_its_gaps(block, design.codes, printer, from_x, from_y)
    }

    prove every j in 0..design.codes.size {
      j == i or not code_covers(design.codes[j], printer, from_x, from_y)
    } by {
      if j != i {
        other_code_keeps_its_ink_out(design.codes[i], design.codes[j], printer, from_x, from_y)
      }
    }
  }
}

// This is about the black dots. Their ink may spread past the box.
pub proof fn text_stays_in_its_box(
  block: TextBlock,
  codes: [Code],
  printer: Printer,
  x: Int,
  y: Int,
) {
  claim if text_covers(block, codes, printer, x, y) { block.box.dots(printer).has(x, y) }

  if text_covers(block, codes, printer, x, y) {
    text_stays_in_its_gaps(block, codes, printer, x, y)
  }
}

// Whether the ink of two dots overlaps or touches, even at a corner.
spec fn run_together(one: (Int, Int), other: (Int, Int), printer: Printer) -> Bool {
  blank_dots = max((one.0 - other.0).abs(), (one.1 - other.1).abs()) - 1
  blank_dots * printer.dot.ticks <= 2 * printer.spread_ticks()
}

// A text's ink never joins that of a divider. The two dots may be the same one, so no divider hides
// a dot of text either.
pub proof fn no_divider_joins_text(
  design: Design,
  printer: Printer,
  turn: Turn,
  label: Label,
  one: (Int, Int),
  other: (Int, Int),
) {
  require label.shows(design, printer, turn)
  require texts_cover(design.texts, design.codes, printer, one.0, one.1)

  claim if dividers_of(design, printer) returns dividers
      and dividers_cover(dividers, other.0, other.1) {
    not run_together(one, other, printer)
  }

  joined_dots_are_near(one, other, printer)
  prove every block in design.texts {
    if text_covers(block, design.codes, printer, one.0, one.1) {
      lettering_of(block, design.codes, printer) is some(text)
        and any line in text.lines { line.has_letter_at(one.0, one.1) }
    }
  } by {
    text_is_all_letters(block, design.codes, printer, one.0, one.1)
  }
}

// Nor does it join that of another text.
pub proof fn no_two_texts_join(
  design: Design,
  printer: Printer,
  turn: Turn,
  label: Label,
  i: Int,
  j: Int,
  one: (Int, Int),
  other: (Int, Int),
) {
  require label.shows(design, printer, turn) and 0 <= j < i < design.texts.size
  require text_covers(design.texts[i], design.codes, printer, one.0, one.1)
  require text_covers(design.texts[j], design.codes, printer, other.0, other.1)

  claim not run_together(one, other, printer)

  joined_dots_are_near(one, other, printer)
  text_is_all_letters(design.texts[i], design.codes, printer, one.0, one.1)
  text_is_all_letters(design.texts[j], design.codes, printer, other.0, other.1)
  if lettering_of(design.texts[i], design.codes, printer) is some(later)
      and lettering_of(design.texts[j], design.codes, printer) is some(earlier) {
    prove not later.meets_spec(earlier, printer.clearance())
    prove every line in later.lines {
      every other_line in earlier.lines {
        if line.has_letter_at(one.0, one.1)
            and other_line.has_letter_at(other.0, other.1)
            and run_together(one, other, printer) {
          line.meets_line_spec(other_line, printer.clearance())
        }
      }
    }
  }
}

// Whether a stroke of one cell, with its ink, is over half a cell wide and under one and a half.
spec fn is_unblotted(stamp: Stamp, printer: Printer) -> Bool {
  cell = stamp.cell_width * printer.dot.ticks
  inked = (stamp.cell_width - stamp.trim) * printer.dot.ticks + 2 * printer.spread_ticks()
  cell < 2 * inked < 3 * cell
}

// `Label.shows` says that these stamps are all the text that's on the label.
pub proof fn accepted_text_is_unblotted(
  design: Design,
  printer: Printer,
  turn: Turn,
  block: TextBlock,
  line: Line,
) {
  require design.texts.has(block)

  claim if render(design, printer, turn) returns _
      and lettering_of(block, design.codes, printer) is some(text)
      and text.lines.has(line)
      and line.stamp() returns stamp {
    is_unblotted(stamp, printer)
  }

  if render(design, printer, turn) returns _
      and lettering_of(block, design.codes, printer) is some(text)
      and text.lines.has(line)
      and line.stamp() returns stamp {
    best_trim_leaves_it_unblotted(stamp, printer)
  }
}

pub proof fn turning_only_moves_dots(design: Design, printer: Printer, turn: Turn, x: Int, y: Int) {
  claim if render(design, printer, 0) returns upright
      and render(design, printer, turn) returns turned {
    (from_x, from_y) =
      Sheet { width: upright.bitmap.width, height: upright.bitmap.height, turn }.upright(x, y)
    turned.bitmap.is_black(x, y) == upright.bitmap.is_black(from_x, from_y)
  }
}

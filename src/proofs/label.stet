// Steps toward the claims in label_rules.stet.
part of label

proof fn text_stays_in_its_gaps(block: TextBlock, codes: [Code], printer: Printer, x: Int, y: Int) {
  require text_covers(block, codes, printer, x, y)
  claim block.box.dots(printer).has(x, y)
  claim every other in obstacles_of(codes, printer) { not other.has(x, y) }

  (box, obstacles) = (block.box.dots(printer), obstacles_of(codes, printer))
  if lettering_of(block, codes, printer) is some(text) {
    prove every line in text.lines {
      if line.covers(x, y) {
        box.has(x, y) and every other in obstacles { not other.has(x, y) }
      }
    } by {
      if line.covers(x, y) {
        text_flow.line_stays_in_its_gap(line, box, obstacles, block.align, printer, x, y)
      }
    }
  }
}

proof fn text_is_all_letters(block: TextBlock, codes: [Code], printer: Printer, x: Int, y: Int) {
  require text_covers(block, codes, printer, x, y)
  claim lettering_of(block, codes, printer) is some(text)
    and any line in text.lines { line.has_letter_at(x, y) }

  if lettering_of(block, codes, printer) is some(text) {
    prove every k, line in text.lines {
      if line.covers(x, y) { line.has_letter_at(x, y) }
    } by {
      if line.covers(x, y) {
        lettering.dot_is_in_a_letter(text, k, (x - line.left) / (6 * line.scale), x, y)
      }
    }
  }
}

proof fn joined_dots_are_near(one: (Int, Int), other: (Int, Int), printer: Printer) {
  claim if run_together(one, other, printer) {
    (one.0 - other.0).abs() <= printer.clearance()
      and (one.1 - other.1).abs() <= printer.clearance()
  }
}

spec fn dot_is_within_reach(dot: Int, dots: Span, reach: Int) -> Bool {
  dots.start < dots.end and dots.start - reach <= dot < dots.end + reach
}

proof fn ink_is_within_reach(dot: Int, dots: Span, printer: Printer) {
  claim if inks(dot, dots, printer) { dot_is_within_reach(dot, dots, printer.reach()) }
}

proof fn code_keeps_its_ink(stamp: Stamp, kind: Kind, box: Rect, printer: Printer, x: Int, y: Int) {
  require is_placed(stamp, kind, box, printer) and stamp.covers(x, y)
  claim box.x.start + printer.reach() <= x < box.x.end - printer.reach()
  claim box.y.start + printer.reach() <= y < box.y.end - printer.reach()

  stays_in_bounds(stamp, x, y)
}

proof fn order_holds_in_ticks(from: Length, size: Length, next: Length, printer: Printer) {
  claim if from.units + size.units <= next.units {
    printer.ticks_in(from) + printer.ticks_in(size) <= printer.ticks_in(next)
  }
}

proof fn whole_dots_are_apart(a: Area, b: Area, printer: Printer) {
  require not share_space(a, b)

  spec one = a.dots(printer)
  spec other = b.dots(printer)
  claim max(one.x.start, other.x.start) >= min(one.x.end, other.x.end)
    or max(one.y.start, other.y.start) >= min(one.y.end, other.y.end)

  (x, y) = (max(one.x.start, other.x.start), max(one.y.start, other.y.start))
  order_holds_in_ticks(a.x, a.width, b.x, printer)
  order_holds_in_ticks(b.x, b.width, a.x, printer)
  order_holds_in_ticks(a.y, a.height, b.y, printer)
  order_holds_in_ticks(b.y, b.height, a.y, printer)
  prove not (one.has(x, y) and other.has(x, y))
}

proof fn other_code_keeps_its_ink_out(code: Code, other: Code, printer: Printer, x: Int, y: Int) {
  require not share_space(code.box, other.box)
  require code_covers(other, printer, x, y)

  spec box = code.box.dots(printer)
  claim not (inks(x, box.x, printer) and inks(y, box.y, printer))

  (own, reach) = (other.box.dots(printer), printer.reach())
  if stamp_of(other, printer) is some(stamp) {
    code_keeps_its_ink(stamp, other.kind, own, printer, x, y)
  }

  // The dot is at least `reach` inside its own box, so its ink can't get to any other.
  prove own.x.start + reach <= x < own.x.end - reach
    and own.y.start + reach <= y < own.y.end - reach
  whole_dots_are_apart(code.box, other.box, printer)
}

proof fn best_trim_leaves_it_unblotted(stamp: Stamp, printer: Printer) {
  require printer.is_best_trim(stamp.trim, stamp.cell_width)
  require not printer.is_always_half_off(stamp.cell_width)
  claim is_unblotted(stamp, printer)
}

// What a finished label is proved to hold, dot by dot.
part of label

// Whether one of the codes blackens this dot of the upright label, when it's placed in its own box.
spec fn codes_cover(codes: [Code], printer: Printer, x: Int, y: Int) -> Bool {
  any code in codes {
    place(code.kind, code.data, code.box.dots(printer), printer) returns stamp
      and stamp.covers(x, y)
  }
}

// The same for texts, when they're fitted around the codes.
spec fn texts_cover(blocks: [TextBlock], codes: [Code], printer: Printer, x: Int, y: Int) -> Bool {
  any block in blocks {
    fit_text(block, obstacles_of(codes, printer), printer) is some(flow)
      and pieces_cover(flow.pieces, flow.scale, block.align, printer, x, y)
  }
}

spec fn pieces_cover(
  pieces: [Piece],
  scale: Int,
  align: Align,
  printer: Printer,
  x: Int,
  y: Int,
) -> Bool {
  any piece in pieces {
    piece.stamp(scale, align, printer) returns _ and piece.stamp(scale, align, printer).covers(x, y)
  }
}

spec fn codes_have_room(codes: [Code], printer: Printer) -> Bool {
  every code in codes {
    place(code.kind, code.data, code.box.dots(printer), printer) succeeds
  }
}

spec fn texts_have_room(blocks: [TextBlock], codes: [Code], printer: Printer) -> Bool {
  every block in blocks {
    fit_text(block, obstacles_of(codes, printer), printer) is not none
  }
}

// Whether the label has the design's size, and its codes and text, and no other black dot.
pub spec fn Label.shows(self, design: Design, printer: Printer, turn: Turn) -> Bool {
  (width, height) = (printer.nearest_dots(design.width), printer.nearest_dots(design.height))
  @sheet == Sheet { width, height, turn }
    and codes_have_room(design.codes, printer)
    and texts_have_room(design.texts, design.codes, printer)
    and (@bitmap.width, @bitmap.height)
      == (if turn % 180 == 0 { (width, height) } else { (height, width) })
    and every x: Int {
      every y: Int {
        (from_x, from_y) = @sheet.upright(x, y)
        @bitmap.is_black(x, y)
          == (codes_cover(design.codes, printer, from_x, from_y)
            or texts_cover(design.texts, design.codes, printer, from_x, from_y))
      }
    }
}

// Whether `after` is `before` with just these dots of the upright label blackened.
spec fn adds_dots(
  before: Bitmap,
  after: Bitmap,
  sheet: Sheet,
  is_added: fn(Int, Int) -> Bool,
) -> Bool {
  every x: Int {
    every y: Int {
      (from_x, from_y) = sheet.upright(x, y)
      after.is_black(x, y) == (before.is_black(x, y) or is_added(from_x, from_y))
    }
  }
}

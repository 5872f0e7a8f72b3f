// Gives a code its size and its place in its box.
import ./bar_code
import ./cells { Cells }
import ./design { Kind }
import ./geometry { Rect, Span }
import ./printer { Printer }
import ./square_code
import ./stamp { Stamp }

// The smallest box that would do, in dots.
pub data NoRoom { width: Int, height: Int }

// Whether the `size` dots from `start` are in the middle of `room`, and leave `blank` dots at both
// of its ends once their ink has spread.
spec fn is_centered(start: Int, size: Int, blank: Int, room: Span, printer: Printer) -> Bool {
  (before, after) = (start - room.start, room.end - start - size)
  printer.stops_within(before - blank)
    and printer.stops_within(after - blank)
    and (after - before).abs() <= 1
}

// Whether a code that's this many cells across would fit the box at this size, with its margins.
pub spec fn would_fit(kind: Kind, columns: Int, module: Int, box: Rect, printer: Printer) -> Bool {
  (width, height) = (box.x.end - box.x.start, box.y.end - box.y.start)
  match kind {
    :bar => printer.fits(columns + 20, module, width) and printer.has_room(1, height)
    :square => printer.fits(columns + 4, module, min(width, height))
  }
}

// Whether a code has the best trim and the largest size, and margins that survive the ink.
pub spec fn is_placed(stamp: Stamp, kind: Kind, box: Rect, printer: Printer) -> Bool {
  module = stamp.cell_width
  width = stamp.cells.columns * module - stamp.trim
  height = stamp.cells.rows * stamp.cell_height - stamp.trim
  keeps_its_kinds_rules = match kind {
    :bar => is_centered(stamp.left, width, 10 * module, box.x, printer)
      and is_centered(stamp.top, height, 0, box.y, printer)
      and stamp.cells.rows == 1
      and not printer.has_room(height + 1, box.y.end - box.y.start)
    :square => is_centered(stamp.left, width, 2 * module, box.x, printer)
      and is_centered(stamp.top, height, 2 * module, box.y, printer)
      and stamp.cell_height == module
  }

  keeps_its_kinds_rules and printer.is_best_trim(stamp.trim, module) and every other: Int {
    if would_fit(kind, stamp.cells.columns, other, box, printer) { other <= module }
  }
}

pub fn place(kind: Kind, data: [u8], box: Rect, printer: Printer) -> Stamp {
  claim if succeeds {
    result.cells == encode(kind, data) and is_placed(result, kind, box, printer)
  }

  // A code is only refused if no size would fit.
  claim every module: Int {
    if would_fit(kind, encode(kind, data).columns, module, box, printer) { succeeds }
  }

  cells = encode(kind, data)
  match kind {
    :bar => place_bars(cells, box, printer)
    :square => place_square(cells, box, printer)
  }
}

pub fn encode(kind: Kind, data: [u8]) -> Cells {
  match kind {
    :bar => bar_code.to_cells(bar_code.encode(data))
    :square => square_code.encode(data)
  }
}

// The bars are as tall as they can be without their ink leaving the box.
fn place_bars(take cells: Cells, box: Rect, printer: Printer) -> Stamp {
  require cells.rows == 1

  claim if succeeds {
    result.cells == old cells and is_placed(result, :bar, box, printer)
  }

  claim every module: Int {
    if would_fit(:bar, (old cells).columns, module, box, printer) { succeeds }
  }

  modules = cells.columns + 2 * bar_code.margin
  room_for_ink = 2 * printer.reach()
  no_room = NoRoom { width: modules + room_for_ink, height: 1 + room_for_ink }
  module = printer.largest_module(modules, box.x.size()) else fail no_room
  height = box.y.size() - room_for_ink
  if height < 1 { fail no_room }

  trim = printer.trim(module)
  left = box.x.centered_start(cells.columns * module - trim)
  top = box.y.centered_start(height)
  Stamp { cells, left, top, cell_width: module, cell_height: height + trim, trim }
}

fn place_square(take cells: Cells, box: Rect, printer: Printer) -> Stamp {
  require cells.rows == cells.columns

  claim if succeeds {
    result.cells == old cells and is_placed(result, :square, box, printer)
  }

  claim every module: Int {
    if would_fit(:square, (old cells).columns, module, box, printer) { succeeds }
  }

  modules = cells.columns + 2 * square_code.margin
  least = modules + 2 * printer.reach()
  module = printer.largest_module(modules, min(box.x.size(), box.y.size()))
    else fail NoRoom { width: least, height: least }

  trim = printer.trim(module)
  side = cells.columns * module - trim
  (left, top) = (box.x.centered_start(side), box.y.centered_start(side))
  Stamp { cells, left, top, cell_width: module, cell_height: module, trim }
}

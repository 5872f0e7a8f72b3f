// Gives a code its size and its place in its box.
import ./bar_code
import ./cells { Cells }
import ./design { Kind }
import ./geometry { Rect, Span }
import ./printer { Printer, room_in_dots }
import ./square_code
import ./stamp { Stamp }

// The smallest box that would do, in dots.
pub data NoRoom { width: Int, height: Int }

// Whether this many blank dots are left at both ends of `room`, once the ink of `black` has spread.
spec fn leaves_blank(black: Span, blank: Int, room: Span, printer: Printer) -> Bool {
  printer.stops_within(black.start - room.start - blank)
    and printer.stops_within(room.end - black.end - blank)
}

pub fn place(kind: Kind, data: [u8], box: Rect, printer: Printer) -> Stamp {
  match kind {
    :bar => place_bars(bar_code.to_cells(bar_code.encode(data)), box, printer)
    :square => place_square(square_code.encode(data), box, printer)
  }
}

// The bars are as tall as they can be without their ink leaving the box.
fn place_bars(take cells: Cells, box: Rect, printer: Printer) -> Stamp {
  require cells.rows == 1

  // The margins are ten modules, and they survive the ink.
  claim if succeeds {
    leaves_blank(result.bounds().x, 10 * result.cell_width, box.x, printer)
      and leaves_blank(result.bounds().y, 0, box.y, printer)
  }

  // No larger size would fit, and the code is only refused if no size would.
  claim every module: Int {
    if printer.fits((old cells).columns + 20, module, box.x.size())
        and printer.has_room(1, box.y.size()) {
      succeeds and module <= result.cell_width
    }
  }

  // The bars couldn't be a dot taller.
  claim if succeeds {
    not printer.has_room(result.bounds().y.size() + 1, box.y.size())
  }

  claim if succeeds {
    result.cells == old cells and printer.is_best_trim(result.trim, result.cell_width)
  }

  modules = cells.columns + 2 * bar_code.margin
  clearance = 2 * printer.reach()
  no_room = NoRoom { width: modules + clearance, height: 1 + clearance }
  module = printer.largest_module(modules, box.x.size()) else fail no_room
  height = box.y.size() - clearance
  proof room_in_dots(printer, 1, box.y.size())
  if height < 1 { fail no_room }
  proof room_in_dots(printer, height + 1, box.y.size())

  trim = printer.trim(module)
  left = box.x.centered_start(cells.columns * module - trim)
  top = box.y.centered_start(height)
  Stamp { cells, left, top, cell_width: module, cell_height: height + trim, trim }
}

fn place_square(take cells: Cells, box: Rect, printer: Printer) -> Stamp {
  require cells.rows == cells.columns

  // The margins are two modules, and they survive the ink.
  claim if succeeds {
    leaves_blank(result.bounds().x, 2 * result.cell_width, box.x, printer)
      and leaves_blank(result.bounds().y, 2 * result.cell_width, box.y, printer)
  }

  // No larger size would fit, and the code is only refused if no size would.
  claim every module: Int {
    if printer.fits((old cells).columns + 4, module, min(box.x.size(), box.y.size())) {
      succeeds and module <= result.cell_width
    }
  }

  claim if succeeds {
    result.cells == old cells
      and result.cell_height == result.cell_width
      and printer.is_best_trim(result.trim, result.cell_width)
  }

  modules = cells.columns + 2 * square_code.margin
  least = modules + 2 * printer.reach()
  module = printer.largest_module(modules, min(box.x.size(), box.y.size()))
    else fail NoRoom { width: least, height: least }

  trim = printer.trim(module)
  side = cells.columns * module - trim
  (left, top) = (box.x.centered_start(side), box.y.centered_start(side))
  Stamp { cells, left, top, cell_width: module, cell_height: module, trim }
}

// Gives a code its size and its place in its box.
import ./bar_code
import ./cells { Cells }
import ./design { Kind }
import ./geometry { Rect }
import ./printer { Printer }
import ./square_code
import ./stamp { Stamp }

// The smallest box that would do, in dots.
pub data NoRoom { width: Int, height: Int }

pub fn place(kind: Kind, data: [u8], box: Rect, printer: Printer) -> Stamp {
  match kind {
    :bar => place_bars(bar_code.to_cells(bar_code.encode(data)), box, printer)
    :square => place_square(square_code.encode(data), box, printer)
  }
}

// The bars are as tall as they can be without their ink leaving the box.
fn place_bars(take cells: Cells, box: Rect, printer: Printer) -> Stamp {
  require cells.rows == 1

  modules = cells.columns + 2 * bar_code.margin
  clearance = 2 * printer.reach()
  no_room = NoRoom { width: modules + clearance, height: 1 + clearance }
  module = printer.largest_module(modules, box.x.size()) else fail no_room
  height = box.y.size() - clearance
  if height < 1 { fail no_room }

  trim = printer.trim(module)
  left = box.x.centered_start(cells.columns * module - trim)
  top = box.y.centered_start(height)
  Stamp { cells, left, top, cell_width: module, cell_height: height + trim, trim }
}

fn place_square(take cells: Cells, box: Rect, printer: Printer) -> Stamp {
  require cells.rows == cells.columns

  modules = cells.columns + 2 * square_code.margin
  least = modules + 2 * printer.reach()
  module = printer.largest_module(modules, min(box.x.size(), box.y.size()))
    else fail NoRoom { width: least, height: least }

  trim = printer.trim(module)
  side = cells.columns * module - trim
  (left, top) = (box.x.centered_start(side), box.y.centered_start(side))
  Stamp { cells, left, top, cell_width: module, cell_height: module, trim }
}

// A ruled line, which is printed as a solid black rectangle.
import ./geometry { Rect, Span }
import ./printer { Dots, Length, Millimeters, Printer }

// These aren't Lengths, so that one that's negative or huge gets past the reader, and is refused as
// having no size or running off the label.
pub data Divider { x: Millimeters, y: Millimeters, width: Millimeters, height: Millimeters }

// Whether these are a stretch's dots: rounded, at least one, and moved back no further than needed.
spec fn is_rounded(dots: Span, from: Length, size: Length, room: Int, printer: Printer) -> Bool {
  nearest = printer.nearest_dots(from)
  dots.end - dots.start == max(printer.nearest_dots(size), 1)
    and dots.end <= room
    and (dots.start == nearest or (dots.start < nearest and dots.end == room))
}

// Returns its dots on an upright label of this size. `Form.parse` has checked that it's on it.
pub fn Divider.dots(self, printer: Printer, columns: Dots, rows: Dots) -> Rect {
  claim is_rounded(result.x, @x, @width, columns, printer)
  claim is_rounded(result.y, @y, @height, rows, printer)

  Rect { x: rounded(@x, @width, columns, printer), y: rounded(@y, @height, rows, printer) }
}

// The size is rounded, and not the far edge, so that it doesn't depend on the place.
fn rounded(from: Length, size: Length, room: Int, printer: Printer) -> Span {
  dots = max(printer.nearest_dots(size), 1)
  start = min(printer.nearest_dots(from), room - dots)
  Span { start, end: start + dots }
}

// This holds wherever they lie, and whichever way each of them runs. None is rounded away.
pub proof fn dividers_of_one_thickness_are_alike(
  a: Divider,
  b: Divider,
  printer: Printer,
  columns: Dots,
  rows: Dots,
) {
  claim if a.dots(printer, columns, rows) returns one
      and b.dots(printer, columns, rows) returns other {
    one.x.size() >= 1
      and one.y.size() >= 1
      and (a.width != b.width or one.x.size() == other.x.size())
      and (a.height != b.height or one.y.size() == other.y.size())
      and (a.width != b.height or one.x.size() == other.y.size())
  }
}

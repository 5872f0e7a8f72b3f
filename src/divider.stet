// A ruled line, which is printed as a solid black rectangle.
import ./geometry { Rect, Sheet, Span }
import ./printer { Length, Millimeters, Printer }

// These aren't Lengths, so that one that's negative or huge is refused with its divider's number.
pub data Divider { x: Millimeters, y: Millimeters, width: Millimeters, height: Millimeters }

// Returns its dots on the upright label. `Design.parse` has checked that it's on that label.
pub fn Divider.dots(self, printer: Printer, sheet: Sheet) -> Rect {
  Rect {
    x: rounded(@x, @width, sheet.width, printer),
    y: rounded(@y, @height, sheet.height, printer),
  }
}

// The size is rounded, and not the far edge, so that it doesn't depend on the place.
fn rounded(from: Length, size: Length, room: Int, printer: Printer) -> Span {
  dots = max(printer.nearest_dots(size), 1)
  start = min(printer.nearest_dots(from), room - dots)
  Span { start, end: start + dots }
}

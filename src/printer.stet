// A printer's dot grid, and how lengths in millimeters land on it.
part proofs/printer

import ./geometry { Span }

// Six places make the unit a nanometer, so all arithmetic on lengths is exact.
pub type Millimeters = Decimal(6)
pub type Length = Millimeters where 0 <= it <= 10_000, "has to be from 0 to 10000 mm"
pub type DotSize = Millimeters where 0.001 <= it <= 10_000, "has to be from 0.001 to 10000 mm"

// The longest length, on the finest grid.
pub type Dots = Int where 0 <= it <= 10_000_000

// Ink creeps `spread` past each edge of a dot.
pub data Printer { dot: DotSize, spread: Length = 0 }

// Rounds to the nearest dot, so that 101.6 mm is 1200 dots at 300 dpi, even though that dot size
// has no exact decimal form.
pub fn Printer.nearest_dots(self, length: Length) -> Dots {
  claim (2 * result - 1) * @dot.units <= 2 * length.units < (2 * result + 1) * @dot.units

  (length.units + @dot.units / 2) / @dot.units
}

// Returns the dots that lie wholly within a stretch of the label. There may be none.
pub fn Printer.dots_within(self, from: Length, size: Length) -> Span {
  claim every x: Int {
    (result.start <= x < result.end)
      == (from.units <= x * @dot.units and (x + 1) * @dot.units <= from.units + size.units)
  }

  start = from.units.ceil_div(@dot.units)
  Span { start, end: max(start, (from.units + size.units) / @dot.units) }
}

// Returns how many dots away a dot's ink can land.
pub fn Printer.reach(self) -> Dots {
  claim (result - 1) * @dot.units < @spread.units <= result * @dot.units

  @spread.units.ceil_div(@dot.units)
}

// Returns the whole number of dots that's nearest to what a bar gains, which is the spread on both
// of its sides. A tie goes to the smaller.
fn Printer.full_trim(self) -> Int { (4 * @spread.units + @dot.units - 1) / (2 * @dot.units) }

// How far a printed bar is from its nominal width, in nanometers.
spec fn Printer.width_error(self, trim: Int) -> Int {
  (2 * @spread.units - trim * @dot.units).abs()
}

// Whether this trim leaves the narrowest bar a dot, and cancels the spread as well as any other
// that does, and better than any smaller one.
pub spec fn Printer.is_best_trim(self, trim: Int, module: Int) -> Bool {
  0 <= trim < module
    and (every other in 0..module { @width_error(trim) <= @width_error(other) })
    and every smaller in 0..trim { @width_error(trim) < @width_error(smaller) }
}

// Returns the dots to take off every bar, if the narrowest is `module` dots wide.
pub fn Printer.trim(self, module: Int) -> Int {
  require module >= 1

  claim 0 <= result < module
  claim @is_best_trim(result, module)

  min(@full_trim(), module - 1)
}

// Whether ink stops within this many dots of the edge that it spreads from.
pub spec fn Printer.stops_within(self, dots: Int) -> Bool { dots * @dot.units >= @spread.units }

// Whether `size` dots could stand anywhere in `room` dots, with space for the spread at both ends.
pub spec fn Printer.has_room(self, size: Int, room: Int) -> Bool {
  any before in 0..room {
    @stops_within(before) and @stops_within(room - before - size)
  }
}

// Whether a code of `modules`, counting its margins, fits in `room` dots once it's trimmed. This
// judges the code below, so it has to call none of it.
pub spec fn Printer.fits(self, modules: Int, module: Int, room: Int) -> Bool {
  any trim in 0..module {
    @is_best_trim(trim, module) and @has_room(modules * module - trim, room)
  }
}

// Returns the most dots per module at which a code fits, or none if even one dot is too many.
pub fn Printer.largest_module(self, modules: Size, room: Int) -> Int? {
  require modules >= 2

  claim every module: Int {
    @fits(modules, module, room) == (result is some(largest) and 1 <= module <= largest)
  }

  claim if result is some(largest) { largest >= 1 }

  // We need `modules * module - trim <= free`, and the trim is the smaller of two amounts. So the
  // module has to be within the limit that each of them sets.
  free = room - 2 * @reach()
  prove every module: Int {
    @fits(modules, module, room)
      == (module >= 1 and modules * module - min(@full_trim(), module - 1) <= free)
  } by {
    fits_in_dots(self, modules, module, room)
  }

  if free < modules { return none }
  min((free + @full_trim()) / modules, (free - 1) / (modules - 1))
}

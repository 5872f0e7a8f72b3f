// A printer's dot grid, and how lengths in millimeters land on it.
part proofs/printer

import ./geometry { Span }

// Six places make the unit a nanometer, so all arithmetic on lengths is exact.
pub type Millimeters = Decimal(6)
pub type Length = Millimeters where 0 <= it <= 10_000, "has to be from 0 to 10000 mm"
pub type DotSize = Millimeters where 0.001 <= it <= 10_000, "has to be from 0.001 to 10000 mm"
pub type Dpi = Int where 1 <= it <= 25_400, "has to be a whole number from 1 to 25400"

const nanometers_per_inch = 25_400_000

// The longest length, on the finest grid.
pub type Dots = Int where 0 <= it <= 10_000_000

// A dot's width needn't be a whole number of nanometers, so it's measured in ticks. A tick is a
// part of a nanometer, chosen so that the dot is a whole number of them, as every length is.
pub data Dot { ticks: Int, ticks_per_nanometer: Int }
  where 1 <= ticks_per_nanometer <= 25_400 and 1000 * ticks_per_nanometer <= ticks <= 10_000_000_000

pub fn Dot.new(size: DotSize) -> Dot { Dot { ticks: size.units, ticks_per_nanometer: 1 } }

pub fn Dot.at_dpi(dpi: Dpi) -> Dot {
  // This many dots make exactly 25.4 mm.
  claim dpi * result.ticks == 25_400_000 * result.ticks_per_nanometer

  // Nothing can tell it from the same dot given in millimeters.
  claim every size: DotSize {
    if dpi * size.units == 25_400_000 { result == Dot(size) }
  }

  if nanometers_per_inch % dpi == 0 { return Dot(DotSize.units(nanometers_per_inch / dpi)) }
  Dot { ticks: nanometers_per_inch, ticks_per_nanometer: dpi }
}

// Ink creeps `spread` past each edge of a dot.
pub data Printer { dot: Dot, spread: Length = 0 }

pub fn Printer.ticks_in(self, length: Length) -> Int {
  // The other claims measure by this, so they couldn't see a slip in it.
  claim result == length.units * @dot.ticks_per_nanometer

  length.units * @dot.ticks_per_nanometer
}

pub fn Printer.spread_ticks(self) -> Int {
  claim result == @ticks_in(@spread)

  @ticks_in(@spread)
}

// A tie goes to the larger.
pub fn Printer.nearest_dots(self, length: Length) -> Dots {
  claim (2 * result - 1) * @dot.ticks <= 2 * @ticks_in(length) < (2 * result + 1) * @dot.ticks

  (@ticks_in(length) + @dot.ticks / 2) / @dot.ticks
}

// Whether this many dots come to less than `least`, if there is one.
pub fn Printer.is_under(self, dots: Int, least: Length?) -> Bool {
  least is some(length) and dots * @dot.ticks < @ticks_in(length)
}

// This rounds down, so that a size which is under a limit never looks as if it met it.
pub fn Printer.millimeters_in(self, dots: Int) -> Millimeters {
  Millimeters.units(dots * @dot.ticks / @dot.ticks_per_nanometer)
}

// Returns the dots that lie wholly within a stretch of the label. There may be none.
pub fn Printer.dots_within(self, from: Length, size: Length) -> Span {
  claim every x: Int {
    (result.start <= x < result.end)
      == (@ticks_in(from) <= x * @dot.ticks
        and (x + 1) * @dot.ticks <= @ticks_in(from) + @ticks_in(size))
  }

  start = @ticks_in(from).ceil_div(@dot.ticks)
  Span { start, end: max(start, (@ticks_in(from) + @ticks_in(size)) / @dot.ticks) }
}

// Returns how many dots away a dot's ink can land.
pub fn Printer.reach(self) -> Dots {
  claim (result - 1) * @dot.ticks < @spread_ticks() <= result * @dot.ticks

  @spread_ticks().ceil_div(@dot.ticks)
}

// Returns the fewest blank dots that keep two things from touching, once the ink of both has
// spread.
pub fn Printer.clearance(self) -> Int {
  claim (result - 1) * @dot.ticks <= 2 * @spread_ticks() < result * @dot.ticks

  2 * @spread_ticks() / @dot.ticks + 1
}

// Returns the whole number of dots that's nearest to what a bar gains, which is the spread on both
// of its sides. A tie goes to the smaller.
fn Printer.full_trim(self) -> Int { (4 * @spread_ticks() + @dot.ticks - 1) / (2 * @dot.ticks) }

// How far a printed bar is from its nominal width, in ticks.
spec fn Printer.width_error(self, trim: Int) -> Int {
  (2 * @spread_ticks() - trim * @dot.ticks).abs()
}

// Whether this trim leaves the narrowest bar a dot, and cancels the spread as well as any other
// that does, and better than any smaller one.
pub spec fn Printer.is_best_trim(self, trim: Int, module: Int) -> Bool {
  0 <= trim < module
    and (every other in 0..module { @width_error(trim) <= @width_error(other) })
    and every smaller in 0..trim { @width_error(trim) < @width_error(smaller) }
}

// Returns the dots to take off every bar, if the narrowest is `module` dots wide.
pub fn Printer.trim(self, module: Int) -> Int {
  require module >= 1

  claim 0 <= result < module
  claim @is_best_trim(result, module)

  min(@full_trim(), module - 1)
}

// Whether a stroke of `cell` dots prints half its width off or more, however it's trimmed.
pub spec fn Printer.is_always_half_off(self, cell: Int) -> Bool {
  every trim in 0..cell { 2 * @width_error(trim) >= cell * @dot.ticks }
}

// Whether text blots at this many dots a cell. It has the limit that the scanner sets for codes.
pub fn Printer.blots(self, cell: Int) -> Bool {
  require cell >= 1

  claim result == @is_always_half_off(cell)

  error = 2 * @spread_ticks() - @trim(cell) * @dot.ticks
  2 * error.abs() >= cell * @dot.ticks
}

// Whether ink stops within this many dots of the edge that it spreads from.
pub spec fn Printer.stops_within(self, dots: Int) -> Bool { dots * @dot.ticks >= @spread_ticks() }

// Whether `size` dots could stand anywhere in `room` dots, with space for the spread at both ends.
pub spec fn Printer.has_room(self, size: Int, room: Int) -> Bool {
  any before in 0..room {
    @stops_within(before) and @stops_within(room - before - size)
  }
}

// Whether a code of `modules`, counting its margins, fits in `room` dots once it's trimmed. This
// judges the code below, so it has to call none of it.
pub spec fn Printer.fits(self, modules: Int, module: Int, room: Int) -> Bool {
  any trim in 0..module {
    @is_best_trim(trim, module) and @has_room(modules * module - trim, room)
  }
}

// Returns the most dots per module at which a code fits, or none if even one dot is too many.
pub fn Printer.largest_module(self, modules: Size, room: Int) -> Int? {
  require modules >= 2

  claim every module: Int {
    @fits(modules, module, room) == (result is some(largest) and 1 <= module <= largest)
  }

  claim if result is some(largest) { largest >= 1 }

  // We need `modules * module - trim <= free`, and the trim is the smaller of two amounts. So the
  // module has to be within the limit that each of them sets.
  free = room - 2 * @reach()
  prove every module: Int {
    @fits(modules, module, room)
      == (module >= 1 and modules * module - min(@full_trim(), module - 1) <= free)
  } by {
    fits_in_dots(self, modules, module, room)
  }

  if free < modules { return none }
  min((free + @full_trim()) / modules, (free - 1) / (modules - 1))
}

// A printer's dot grid, and how lengths in millimeters land on it.

// Six places make the unit a nanometer, so all arithmetic on lengths is exact.
pub type Millimeters = Decimal(6)
pub type Length = Millimeters where 0 <= it <= 10_000, "has to be from 0 to 10000 mm"
pub type DotSize = Millimeters where 0.001 <= it <= 10_000, "has to be from 0.001 to 10000 mm"

// The longest length, on the finest grid.
pub type Dots = Int where 0 <= it <= 10_000_000

pub data Printer { dot: DotSize }

// Rounds to the nearest dot, so that 101.6 mm is 1200 dots at 300 dpi, even though that dot size
// has no exact decimal form.
pub fn Printer.nearest_dots(self, length: Length) -> Dots {
  (length.units + @dot.units / 2) / @dot.units
}

expect Printer { dot: 0.084667 }.nearest_dots(101.6) == 1200
expect Printer { dot: 0.125 }.nearest_dots(1.06) == 8

// Spans and rectangles. They count dots, except where a name or a comment gives another unit.

// Runs from `start` up to, but not including, `end`.
pub data Span { start: Int, end: Int }

pub fn Span.size(self) -> Int { @end - @start }

pub fn Span.contains(self, other: Span) -> Bool { @start <= other.start and other.end <= @end }

pub fn Span.overlaps(self, other: Span) -> Bool { max(@start, other.start) < min(@end, other.end) }

// This is negative if they overlap.
fn Span.gap_to(self, other: Span) -> Int { max(@start - other.end, other.start - @end) }

pub fn Span.grown(self, amount: Int) -> Span { Span { start: @start - amount, end: @end + amount } }

// Returns where something of this size starts if it's in the middle of the span.
pub fn Span.centered_start(self, size: Int) -> Int { @start + (@size() - size) / 2 }

// x grows to the right, and y grows downward.
pub data Rect { x: Span, y: Span }

pub fn Rect.new(left: Int, top: Int, width: Int, height: Int) -> Rect {
  Rect { x: Span { start: left, end: left + width }, y: Span { start: top, end: top + height } }
}

pub spec fn Rect.has(self, x: Int, y: Int) -> Bool {
  @x.start <= x < @x.end and @y.start <= y < @y.end
}

pub fn Rect.contains(self, other: Rect) -> Bool { @x.contains(other.x) and @y.contains(other.y) }

pub fn Rect.overlaps(self, other: Rect) -> Bool { @x.overlaps(other.x) and @y.overlaps(other.y) }

pub fn Rect.grown(self, amount: Int) -> Rect { Rect { x: @x.grown(amount), y: @y.grown(amount) } }

// Whether there are fewer than `clearance` dots between them, both across and down.
pub fn Rect.meets(self, other: Rect, clearance: Int) -> Bool {
  claim result == @meets_spec(other, clearance)

  @x.gap_to(other.x) < clearance and @y.gap_to(other.y) < clearance
}

pub spec fn Rect.meets_spec(self, other: Rect, clearance: Int) -> Bool {
  @x.start - clearance < other.x.end
    and other.x.start - clearance < @x.end
    and @y.start - clearance < other.y.end
    and other.y.start - clearance < @y.end
}

pub type Axis = across | down

pub fn Axis.other(self) -> Axis {
  if self is :across { :down } else { :across }
}

pub fn Rect.along(self, axis: Axis) -> Span {
  if axis is :across { @x } else { @y }
}

// A clockwise turn, in degrees.
pub type Turn = Int where it is 0 | 90 | 180 | 270, "has to be 0, 90, 180 or 270"

pub const turns: [Turn; 4] = [0, 90, 180, 270]

pub fn is_sideways(turn: Turn) -> Bool { turn == 90 or turn == 270 }

// A label's size as it's designed, and how it's turned on its way to the printer.
pub data Sheet { width: Int, height: Int, turn: Turn }

// Returns the place on the upright label of the dot that's printed at (x, y).
pub spec fn Sheet.upright(self, x: Int, y: Int) -> (Int, Int) {
  match @turn {
    0 => (x, y)
    90 => (y, @height - 1 - x)
    180 => (@width - 1 - x, @height - 1 - y)
    else => (@width - 1 - y, x)
  }
}

// Returns where a part of the upright label lands.
pub fn Sheet.turned(self, rect: Rect) -> Rect {
  claim every x: Int {
    every y: Int {
      (from_x, from_y) = @upright(x, y)
      result.has(x, y) == rect.has(from_x, from_y)
    }
  }

  from_right = Span { start: @width - rect.x.end, end: @width - rect.x.start }
  from_bottom = Span { start: @height - rect.y.end, end: @height - rect.y.start }
  match @turn {
    0 => rect
    90 => Rect { x: from_bottom, y: rect.x }
    180 => Rect { x: from_right, y: from_bottom }
    else => Rect { x: rect.y, y: from_right }
  }
}

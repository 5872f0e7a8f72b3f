// Simulates the printed page. Each black dot is a square of ink that has grown by the spread on
// every side. Places on the page are in the printer's ticks, so the simulation is exact.
import ./bitmap { Bitmap }
import ./geometry { Axis, Rect, Span }
import ./printer { Printer }

pub data Page { bitmap: read Bitmap, printer: Printer }

// Returns the part of the page that a box of dots covers.
pub fn Page.window(self, box: Rect) -> Rect {
  dot = @printer.dot.ticks
  Rect(box.x.start * dot, box.y.start * dot, box.x.size() * dot, box.y.size() * dot)
}

// Returns the runs of ink that a line meets as it goes along the axis through `stretch`. The line
// is at `offset` on the other axis. A run may stick out of the stretch.
pub fn Page.scan(self, axis: Axis, offset: Int, stretch: Span) -> List<Span> {
  line = Span { start: offset, end: offset + 1 }
  window = if axis is :across { Rect { x: stretch, y: line } } else { Rect { x: line, y: stretch } }
  @shadow(window, axis)
}

// Returns the smallest rectangle around the ink of every dot that marks the window.
pub fn Page.ink_bounds(self, window: Rect) -> Rect? {
  Rect { x: try extent(@shadow(window, :across)), y: try extent(@shadow(window, :down)) }
}

fn extent(runs: [Span]) -> Span? {
  Span { start: (try runs.first()).start, end: (try runs.last()).end }
}

// Returns the runs along the axis in which some dot that marks the window has ink.
fn Page.shadow(self, window: Rect, axis: Axis) -> List<Span> {
  var inked = List<Span>()
  region = Rect {
    x: @dots_marking(window.x, @bitmap.width),
    y: @dots_marking(window.y, @bitmap.height),
  }

  if region.x.size() <= 0 or region.y.size() <= 0 { return inked }

  runs = if axis is :across { @bitmap.black_columns(region) } else { @bitmap.black_rows(region) }
  (dot, spread) = (@printer.dot.ticks, @printer.spread_ticks())
  for run in runs {
    ink = Span { start: run.start * dot - spread, end: run.end * dot + spread }
    if edit inked.last() is some(last) and last.end >= ink.start {
      last.end = ink.end  // The gap has filled in.
    } else {
      inked.push(ink)
    }
  }

  inked
}

// Returns the dots, out of `count`, whose ink would fall in this stretch.
fn Page.dots_marking(self, stretch: Span, count: Int) -> Span {
  (dot, spread) = (@printer.dot.ticks, @printer.spread_ticks())
  Span {
    start: max((stretch.start - spread).floor_div(dot), 0),
    end: min((stretch.end + spread).ceil_div(dot), count),
  }
}

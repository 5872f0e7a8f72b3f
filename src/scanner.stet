// Reads codes off the simulated page. It's told only which box to look in, and finds a code's
// place, size and orientation from the ink, so that it can't share a mistake with the layout. All
// distances here are in the printer's ticks.
import ./bar_code { Width }
import ./cells { Cells }
import ./design { Kind }
import ./geometry { Axis, Rect, Span }
import ./ink { Page }
import ./square_code

// A bar code is read along this many lines, spread over its height, and they all have to agree.
const bar_scan_lines = 10

// Returns none unless the box holds a readable code and its margins, with no ink around it. A speck
// inside the code is only seen if a scan line crosses it.
pub fn scan_code(page: Page, kind: Kind, box: Rect) -> List<u8>? {
  window = page.window(box)
  ink = try page.ink_bounds(window)
  if not window.contains(ink) { return none }
  match kind {
    :bar => scan_bars(page, window, ink)
    :square => scan_square(page, window, ink)
  }
}

data BarReading { data: List<u8>, module: Int }

fn scan_bars(page: Page, window: Rect, ink: Rect) -> List<u8>? {
  // A line that runs along the bars meets one of them at most.
  crosses_bars = page.scan(:across, ink.y.centered_start(0), ink.x).size > 1
  axis: Axis = if crosses_bars { :across } else { :down }

  first = try read_scan_line(page, ink, axis, 0)
  for line in 1..bar_scan_lines {
    if read_scan_line(page, ink, axis, line) != first { return none }
  }

  with_margins = ink.along(axis).grown(bar_code.margin * first.module)
  if window.along(axis).contains(with_margins) { first.data } else { none }
}

fn read_scan_line(page: Page, ink: Rect, axis: Axis, line: Int) -> BarReading? {
  height = ink.along(axis.other())
  offset = height.start + height.size() * (2 * line + 1) / (2 * bar_scan_lines)
  bars = page.scan(axis, offset, ink.along(axis))
  read_bars(bars) else read_bars(mirrored(bars))
}

fn mirrored(bars: [Span]) -> List<Span> {
  bars.reversed().map(bar => Span { start: -bar.end, end: -bar.start })
}

fn read_bars(bars: [Span]) -> BarReading? {
  modules = try bar_code.modules_before_last_bar(2 * bars.size - 1)
  module = (bars[bars.size - 1].start - bars[0].start) / modules
  var widths = List<Width>()
  for i, bar in bars {
    if i > 0 {
      widths.push(try nominal_width(bar.start - bars[i - 1].end, module))
    }

    widths.push(try nominal_width(bar.size(), module))
  }

  BarReading { data: try bar_code.decode(widths), module }
}

// Returns the width that a measured bar or space is less than half a module from.
fn nominal_width(measured: Int, module: Int) -> Width? {
  nearest = (2 * measured + module) / (2 * module)
  is_halfway = 2 * (nearest * module - measured) == module
  if is_halfway { none } else { Width.of(nearest) }
}

// A cell is read along the top and the bottom of its middle half, which have to be all ink or all
// paper.
fn scan_square(page: Page, window: Rect, ink: Rect) -> List<u8>? {
  // The top edge of the ink passes through every second cell of the frame.
  ticks = page.scan(:across, ink.y.start, ink.x)
  if ticks.size < 2 or ink.x.size() != ink.y.size() { return none }
  side = 2 * ticks.size - 1
  module = (ticks[ticks.size - 1].start - ticks[0].start) / (side - 1)
  if not window.contains(ink.grown(square_code.margin * module)) { return none }

  // These are the ends of the first cell's middle half, measured from the corner of the ink.
  // They're rounded inward, so that ink which stops just short of the middle doesn't count.
  near = (2 * ticks[0].size() - module).ceil_div(4)
  far = (2 * ticks[0].size() + module) / 4
  first_middle = Span { start: ink.x.start + near, end: ink.x.start + far }

  var cells = Cells.light(side, side)
  for row in 0..side {
    top = ink.y.start + row * module
    upper = try read_cells(page.scan(:across, top + near, ink.x), first_middle, module, side)
    lower = try read_cells(page.scan(:across, top + far, ink.x), first_middle, module, side)
    if upper != lower { return none }
    for column, is_dark in upper { cells.set(column, row, is_dark) }
  }

  square_code.decode(cells)
}

// Returns whether each cell on a scan line is dark, or none if an edge of the ink touches the
// middle of one.
fn read_cells(runs: [Span], first_middle: Span, module: Int, count: Size) -> List<Bool>? {
  var dark = List.filled(count, false), next = 0
  for column in 0..count {
    start = first_middle.start + column * module
    end = first_middle.end + column * module
    while next < runs.size and runs[next].end < start { next += 1 }
    if next < runs.size and runs[next].start <= end {
      if runs[next].start >= start or runs[next].end <= end { return none }
      dark[column] = true
    }
  }

  dark
}

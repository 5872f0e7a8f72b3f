// Makes up valid designs, and printers for them. A seed gives a more even mix than generated fields
// would, since those lean toward boxes that are too small to hold anything.
import json
import random { Rng }
import ./design { Area, Code, Design, Kind, TextBlock }
import ./divider { Divider }
import ./form { Form }
import ./geometry { Rect, Span, Turn, turns }
import ./printer { Dot, DotSize, Length, Millimeters, Printer }
import ./text_flow { Align }

pub data Sample { design: Design, printer: Printer, turn: Turn }

// These are millimeters, as in a design's file.
pub fn area(x: Length, y: Length, width: Length, height: Length) -> Area {
  Area { x, y, width, height }
}

// Returns the design's file, in which a text's braces have to be doubled.
pub fn Sample.source(self) -> Text {
  var design = copy @design
  for edit block in design.texts {
    block.text = block.text.replace(`{`, `{{`).replace(`}`, `}}`)
  }

  json.encode(design)
}

// The option that describes the printer.
pub type Grid = dot | dpi

pub fn sample(seed: u64, grid: Grid) -> Sample {
  var rng = random.new(seed)
  dot = match grid {
    :dot => Dot(DotSize.units([125_000, 84_667, 1001 + rng.below(400_000)][rng.below(3)]))
    :dpi => part_of_an_inch([300, 600, 2 + rng.below(600), 2 + rng.below(25_399)][rng.below(4)])
  }

  // Ties in the trim, and the scanner's limit, are at quarters of a dot.
  near_quarter = max(rng.below(9) * dot.ticks / 4 / dot.ticks_per_nanometer + rng.below(3) - 1, 0)
  spread =
    [0, rng.below(dot.ticks) / dot.ticks_per_nanometer, near_quarter, near_quarter][rng.below(4)]

  width = any_length(edit rng, 100, 330, dot)
  height = any_length(edit rng, 60, 170, dot)
  var design = Design { width: Length.units(width), height: Length.units(height) }
  for box in any_boxes(edit rng, width, height, dot) {
    is_wide = box.width.units * dot.ticks_per_nanometer > 90 * dot.ticks
    kind: Kind = if is_wide and rng.below(3) > 0 { :bar } else { :square }
    var data = any_text(edit rng, ["a", "42", "7", "é", " "], 1 + rng.below(3))
    if data.is_blank() { data.add("a") }
    design.codes.push(Code { kind, box, data })
  }

  for box in any_boxes(edit rng, width, height, dot) {
    letter = "{Char(u8(33 + rng.below(94)))}"
    words = ["Mg ", "{letter} ", letter, "_W  ", " ", "\n", "j\r\n"]
    text = any_text(edit rng, words, rng.below(7))
    size = if rng.below(2) == 0 {
      none
    } else {
      some(Length.units(any_length(edit rng, 0, 40, dot)))
    }

    design.texts.push(TextBlock { box, text, size, align: Align.all[rng.below(3)] })
  }

  printer = Printer { dot, spread: Length.units(spread) }
  Sample { design, printer, turn: turns[rng.below(4)] }
}

// The same sample, with least sizes for most of its codes and texts.
pub fn sample_with_least_sizes(seed: u64, grid: Grid) -> Sample {
  var chosen = sample(seed, grid), rng = random.new(~seed)
  dot = chosen.printer.dot
  for edit code in chosen.design.codes {
    if rng.below(4) > 0 { code.min_module = near_dots(edit rng, 1 + rng.below(4), dot) }
  }

  for edit block in chosen.design.texts {
    least = near_dots(edit rng, 7 * (1 + rng.below(3)), dot)
    if rng.below(4) > 0 { block.min_size = min(least, block.size else least) }
  }

  chosen
}

// The same sample, with some dividers. They lie anywhere, and often by the edge of a box.
pub fn sample_with_dividers(seed: u64, grid: Grid) -> Sample {
  var chosen = sample(seed, grid), rng = random.new(~seed)
  edit design = chosen.design
  boxes = design.codes.map(code => code.box) + design.texts.map(block => block.box)
  columns = boxes.flat_map(box => [box.x, box.x + box.width])
  rows = boxes.flat_map(box => [box.y, box.y + box.height])
  for _ in 0..=rng.below(3) {
    (x, width) = any_line(edit rng, design.width, columns, chosen.printer.dot)
    (y, height) = any_line(edit rng, design.height, rows, chosen.printer.dot)
    design.dividers.push(Divider { x, y, width, height })
  }

  chosen
}

// The same printer, with a grid of small texts whose boxes touch, in any order. There may be a
// divider too.
pub fn sample_with_close_texts(seed: u64, grid: Grid) -> Sample {
  var chosen = sample(seed, grid), rng = random.new(~seed)
  dot = chosen.printer.dot
  columns = any_edges(edit rng, 12, 26, dot)
  rows = any_edges(edit rng, 20, 42, dot)
  var design = Design { width: columns[columns.size - 1], height: rows[rows.size - 1] }
  for i in 1..columns.size {
    for j in 1..rows.size {
      (x, y) = (columns[i - 1], rows[j - 1])
      box = Area { x, y, width: columns[i] - x, height: rows[j] - y }
      letter = "{Char(u8(33 + rng.below(94)))}"
      words = ["{letter} ", "{letter}{letter} ", "Hg ", "_ ", "' "]
      text = any_text(edit rng, words, rng.below(3))
      design.texts.push(TextBlock { box, text, align: Align.all[rng.below(3)] })
    }
  }

  rng.shuffle(edit design.texts)
  if rng.below(3) == 0 {
    (x, width) = any_line(edit rng, design.width, columns, dot)
    (y, height) = any_line(edit rng, design.height, rows, dot)
    design.dividers.push(Divider { x, y, width, height })
  }

  chosen.design = design
  chosen
}

test "every kind of sample has a valid design" (seed: u64, grid: Grid) {
  for chosen in [
    sample(seed, grid),
    sample_with_least_sizes(seed, grid),
    sample_with_dividers(seed, grid),
    sample_with_close_texts(seed, grid),
  ] {
    expect Form.parse(chosen.source()).fill(Map()) == chosen.design
  }
}

// Returns the edges of two or three stretches in a row.
fn any_edges(edit rng: Rng, least_dots: Int, most_dots: Int, dot: Dot) -> List<Millimeters> {
  var edges: List<Millimeters> = [0]
  for i in 0..2 + rng.below(2) {
    edges.push(edges[i] + Length.units(any_length(edit rng, least_dots, most_dots, dot)))
  }

  edges
}

// Returns where a divider starts, and its size, in one direction.
fn any_line(edit rng: Rng, room: Length, edges: [Millimeters], dot: Dot) -> (Length, Length) {
  size = [max(any_length(edit rng, 0, 3, dot), 1), 1 + rng.below(room.units)][rng.below(2)]
  (edge, gap) = ((rng.choice(edges) else room).units, any_length(edit rng, 0, 2, dot))
  start = [rng.below(room.units), edge + gap, edge - gap - size][rng.below(3)]
  (Length.units(start.clamp(0, room.units - size)), Length.units(size))
}

// Returns a length that's as near as can be to this many dots, or a nanometer to either side.
fn near_dots(edit rng: Rng, dots: Int, dot: Dot) -> Length {
  Length.units(dots * dot.ticks / dot.ticks_per_nanometer + rng.below(3) - 1)
}

// This leaves the fraction as it stands, so that the plain version doesn't rest on `Dot.at_dpi`.
pub fn part_of_an_inch(dpi: Int) -> Dot { Dot { ticks: 25_400_000, ticks_per_nanometer: dpi } }

// Returns nanometers, which often come to a whole or a half number of dots, or as near as they can
// on either side.
fn any_length(edit rng: Rng, least_dots: Int, most_dots: Int, dot: Dot) -> Int {
  dots = least_dots + rng.below(most_dots - least_dots + 1)
  ticks = dots * dot.ticks + [0, 0, dot.ticks / 2, rng.below(dot.ticks)][rng.below(4)]
  nanometers = ticks / dot.ticks_per_nanometer
  if ticks % dot.ticks_per_nanometer == 0 { nanometers } else { nanometers + rng.below(2) }
}

fn any_text(edit rng: Rng, parts: [Str], count: Int) -> Text {
  var text = ""
  for _ in 0..count { text.add(parts[rng.below(parts.size)]) }
  text
}

// Cuts the label in three, and returns a box in some of the parts, in any order. They may touch.
fn any_boxes(edit rng: Rng, width: Int, height: Int, dot: Dot) -> List<Area> {
  x = any_length(edit rng, 20, width * dot.ticks_per_nanometer / dot.ticks - 20, dot)
  y = any_length(edit rng, 20, height * dot.ticks_per_nanometer / dot.ticks - 6, dot)
  parts = [Rect(0, 0, x, y), Rect(x, 0, width - x, y), Rect(0, y, width, height - y)]
  var boxes = List<Area>()
  for part in parts {
    if rng.below(2) == 0 { continue }
    (left, box_width) = any_stretch(edit rng, part.x)
    (top, box_height) = any_stretch(edit rng, part.y)
    boxes.push(Area { x: left, y: top, width: box_width, height: box_height })
  }

  rng.shuffle(edit boxes)
  boxes
}

fn any_stretch(edit rng: Rng, part: Span) -> (Length, Length) {
  before = rng.below(2) * rng.below(part.size() / 4)
  after = rng.below(2) * rng.below(part.size() / 4)
  (Length.units(part.start + before), Length.units(part.size() - before - after))
}

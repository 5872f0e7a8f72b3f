// A slow, plain version of the layout, written from README.md and NOTES.md. It finds each size by
// trying them all, and decides one dot at a time. It borrows the two encodings and font.txt, and
// has to share no other code with the real layout, or one slip would change both.
import ./bar_code
import ./design { Area, Code, Design, TextBlock }
import ./divider { Divider }
import ./geometry { Rect, Span, Turn }
import ./label { Rejection, Sizing }
import ./pictures { draw }
import ./placement { NoRoom }
import ./printer { Length, Printer }
import ./square_code

pub data PlainLabel { picture: List<Text>, sizings: List<Sizing> }

type Canvas = List<List<Bool>>

pub fn plain_label(design: Design, printer: Printer, turn: Turn = 0) -> PlainLabel {
  (width, height) = (nearest_dots(design.width, printer), nearest_dots(design.height, printer))
  var canvas = List.filled(height, List.filled(width, false)), sizings = List<Sizing>()
  var dividers = List<Rect>()
  for divider in design.dividers { dividers.push(print_divider(edit canvas, divider, printer)) }
  for i, code in design.codes {
    sizings.push(print_code(edit canvas, code, i + 1, printer))
    for k, divider in dividers {
      if comes_within(dots_for_ink(printer), divider, box_of(code.box, printer)) {
        fail Rejection.divider_on_code(k + 1, i + 1)
      }
    }
  }

  var scales = List<Int>(), earlier = List<List<Rect>>()
  for i, block in design.texts {
    (scale, letters) = print_text(edit canvas, block, i + 1, design.codes, dividers, printer)
    for k, others in earlier {
      if letters.any(letter => others.any(other => meet(letter, other, printer))) {
        fail Rejection.text_on_text(i + 1, k + 1)
      }
    }

    scales.push(scale)
    earlier.push(letters)
  }

  // The scanner lets a bar be off by anything less than half a module.
  for i, sizing in sizings {
    if 2 * width_error(sizing.trim, printer) >= sizing.module * printer.dot.ticks {
      fail Rejection.unreadable(i + 1, sizing)
    }
  }

  // Text is held to the same limit, at the size that it got.
  for i, scale in scales {
    is_off = 2 * width_error(best_trim(scale, printer), printer) >= scale * printer.dot.ticks
    if is_off and not design.texts[i].text.is_blank() { fail Rejection.would_blot(i + 1) }
  }

  for i, code in design.codes {
    if size_if_under(sizings[i].module, code.min_module, printer) is some(size) {
      fail Rejection.code_too_small(i + 1, size)
    }
  }

  for i, block in design.texts {
    if block.text.is_blank() { continue }
    if size_if_under(7 * scales[i], block.min_size, printer) is some(size) {
      fail Rejection.text_too_small(i + 1, size)
    }
  }

  picture = match turn {
    0 => draw(width, height, (x, y) => canvas[y][x])
    90 => draw(height, width, (x, y) => canvas[height - 1 - x][y])
    180 => draw(width, height, (x, y) => canvas[height - 1 - y][width - 1 - x])
    else => draw(height, width, (x, y) => canvas[x][width - 1 - y])
  }

  PlainLabel { picture, sizings }
}

// The dot is a fraction, so a length is multiplied by its denominator to be compared with it.
fn ticks(length: Length, printer: Printer) -> Int { length.units * printer.dot.ticks_per_nanometer }

// A least size is whole nanometers, so a size is under it just if its own whole nanometers are.
fn size_if_under(dots: Int, least: Length?, printer: Printer) -> Length? {
  size = Length.units(dots * printer.dot.ticks / printer.dot.ticks_per_nanometer)
  if size < (try least) { size } else { none }
}

fn nearest_dots(length: Length, printer: Printer) -> Int {
  var dots = 0
  while (2 * dots + 1) * printer.dot.ticks <= 2 * ticks(length, printer) { dots += 1 }
  dots
}

fn whole_dots(from: Length, size: Length, printer: Printer) -> Span {
  var start = 0
  while start * printer.dot.ticks < ticks(from, printer) { start += 1 }
  var end = start
  while (end + 1) * printer.dot.ticks <= ticks(from, printer) + ticks(size, printer) { end += 1 }
  Span { start, end }
}

fn box_of(area: Area, printer: Printer) -> Rect {
  Rect { x: whole_dots(area.x, area.width, printer), y: whole_dots(area.y, area.height, printer) }
}

// Returns the blank dots that it takes to hold the ink which spreads past one edge.
fn dots_for_ink(printer: Printer) -> Int {
  var dots = 0
  while dots * printer.dot.ticks < ticks(printer.spread, printer) { dots += 1 }
  dots
}

fn width_error(trim: Int, printer: Printer) -> Int {
  (2 * ticks(printer.spread, printer) - trim * printer.dot.ticks).abs()
}

fn best_trim(module: Int, printer: Printer) -> Int {
  var best = 0
  for trim in 1..module {
    if width_error(trim, printer) < width_error(best, printer) { best = trim }
  }

  best
}

// Blackens each dot of `place` whose square, `trim` dots to the right and down, is on dark cells.
fn print_cells(edit canvas: Canvas, cells: [Text], place: Rect, trim: Int) {
  (width, height) = (place.x.end - place.x.start, place.y.end - place.y.start)
  (cell_width, cell_height) = ((width + trim) / cells[0].size, (height + trim) / cells.size)
  for y in 0..height {
    (upper, lower) = (cells[y / cell_height][..], cells[(y + trim) / cell_height][..])
    for x in 0..width {
      (left, right) = (x / cell_width, (x + trim) / cell_width)
      if upper[left] == '#' and upper[right] == '#' and lower[left] == '#' and lower[right] == '#' {
        canvas[place.y.start + y][place.x.start + x] = true
      }
    }
  }
}

fn print_divider(edit canvas: Canvas, divider: Divider, printer: Printer) -> Rect {
  var left = nearest_dots(divider.x, printer), top = nearest_dots(divider.y, printer)
  var width = nearest_dots(divider.width, printer), height = nearest_dots(divider.height, printer)
  if width == 0 { width = 1 }
  if height == 0 { height = 1 }
  while left + width > canvas[0].size { left -= 1 }
  while top + height > canvas.size { top -= 1 }
  for y in top..top + height {
    for x in left..left + width { canvas[y][x] = true }
  }

  Rect(left, top, width, height)
}

// Whether some dot of `place` is at most this many dots from the divider, both across and down.
fn comes_within(dots: Int, divider: Rect, place: Rect) -> Bool {
  var across = false, down = false
  for x in place.x.start..place.x.end {
    if divider.x.start <= x + dots and x - dots < divider.x.end { across = true }
  }

  for y in place.y.start..place.y.end {
    if divider.y.start <= y + dots and y - dots < divider.y.end { down = true }
  }

  across and down
}

// Whether two rectangles overlap or touch, once each has grown by the spread on all sides.
fn meet(one: Rect, other: Rect, printer: Printer) -> Bool {
  (dot, spread) = (printer.dot.ticks, ticks(printer.spread, printer))
  [(one.x, other.x), (one.y, other.y)].all(((a, b)) => {
    max(a.start * dot - spread, b.start * dot - spread)
      <= min(a.end * dot + spread, b.end * dot + spread)
  })
}

fn code_cells(code: Code) -> List<Text> {
  if code.kind is :square {
    cells = square_code.encode(code.data)
    return draw(cells.columns, cells.rows, (x, y) => cells.is_dark(x, y))
  }

  var row = ""
  for i, width in bar_code.encode(code.data) { row.add(["#", "."][i % 2].repeat(width)) }
  [row]
}

fn print_code(edit canvas: Canvas, code: Code, number: Int, printer: Printer) -> Sizing {
  (cells, box, ink) = (code_cells(code), box_of(code.box, printer), dots_for_ink(printer))
  (box_width, box_height) = (box.x.end - box.x.start, box.y.end - box.y.start)
  (side_margin, top_margin) = if code.kind is :bar { (10, 0) } else { (2, 2) }
  for module in reverse 1..box_width + 1 {
    trim = best_trim(module, printer)
    width = cells[0].size * module - trim
    height = if code.kind is :bar { max(box_height - 2 * ink, 1) } else { width }
    if width + 2 * (side_margin * module + ink) > box_width { continue }
    if height + 2 * (top_margin * module + ink) > box_height { continue }

    (left, top) = (box.x.start + (box_width - width) / 2, box.y.start + (box_height - height) / 2)
    print_cells(edit canvas, cells, Rect(left, top, width, height), trim)
    return Sizing { module, trim }
  }

  needed = NoRoom {
    width: cells[0].size + 2 * (side_margin + ink),
    height: cells.size + 2 * (top_margin + ink),
  }

  fail Rejection.no_room_for_code(number, needed, box)
}

const font_sheet: [u8] = embed "font.txt"

// A character is 5 cells by 9, and there's a blank column between two of them.
fn text_cells(words: Str) -> List<Text> {
  lines = font_sheet.split('\n').list()
  draw(6 * words.size - 1, 9, (x, y) => {
    index = Int(words[x / 6]) - 32
    x % 6 < 5 and lines[index / 16 * 10 + y][index % 16 * 6 + x % 6] == '#'
  })
}

data Phrase { words: Text, gap: Span, top: Int }

// Returns the dots in a cell of the font, and the letters.
fn print_text(
  edit canvas: Canvas,
  block: TextBlock,
  number: Int,
  codes: [Code],
  dividers: [Rect],
  printer: Printer,
) -> (Int, List<Rect>) {
  box = box_of(block.box, printer)
  code_boxes = codes.map(code => box_of(code.box, printer))
  for scale in reverse 1..max(box.y.end - box.y.start, 1) + 1 {
    if block.size is some(size) and scale > 1 and 7 * scale > nearest_dots(size, printer) {
      continue
    }

    phrases = set_lines(block.text, box, code_boxes, dots_for_ink(printer), scale) else continue
    trim = best_trim(scale, printer)
    var all_letters = List<Rect>()
    for phrase in phrases {
      width = (6 * phrase.words.size - 1) * scale
      spare = phrase.gap.end - phrase.gap.start - width
      indent = match block.align {
        :left => 0
        :center => spare / 2
        :right => spare
      }

      (left, top) = (phrase.gap.start + indent + trim / 2, phrase.top + trim / 2)
      place = Rect(left, top, width - trim, 9 * scale - trim)
      print_cells(edit canvas, text_cells(phrase.words), place, trim)
      letters = letter_places(phrase.words, left, top, scale, trim)
      for k, divider in dividers {
        if letters.any(letter => meet(divider, letter, printer)) {
          fail Rejection.divider_on_text(k + 1, number)
        }
      }

      all_letters.extend(letters)
    }

    return (scale, all_letters)
  }

  fail Rejection.no_room_for_text(number)
}

// Prints each letter alone, to find the smallest rectangle around its dots.
fn letter_places(words: Str, left: Int, top: Int, scale: Int, trim: Int) -> List<Rect> {
  var places = List<Rect>()
  (width, height) = (5 * scale - trim, 9 * scale - trim)
  for i in 0..words.size {
    var alone = List.filled(height, List.filled(width, false)), xs = List<Int>(), ys = List<Int>()
    print_cells(edit alone, text_cells(words[i..i + 1]), Rect(0, 0, width, height), trim)
    for y in 0..height {
      for x in 0..width {
        if not alone[y][x] { continue }
        xs.push(left + 6 * scale * i + x)
        ys.push(top + y)
      }
    }

    if span_of(xs) is some(x) and span_of(ys) is some(y) { places.push(Rect { x, y }) }
  }

  places
}

fn span_of(dots: [Int]) -> Span? { Span { start: try dots.min(), end: (try dots.max()) + 1 } }

// Lines are 10 cells apart, and each gap in one takes as many of the next words as fit.
fn set_lines(text: Str, box: Rect, code_boxes: [Rect], ink: Int, scale: Int) -> List<Phrase>? {
  var phrases = List<Phrase>(), top = box.y.start
  if text.is_blank() { return phrases }
  for paragraph in text.trim().split('\n') {
    var rest = paragraph.trim()
    loop {
      if top + 9 * scale > box.y.end { return none }
      for gap in free_runs(Span { start: top, end: top + 9 * scale }, box.x, code_boxes, ink) {
        var count = 0
        for end in 1..=rest.size {
          ends_word = rest[end - 1] != ' ' and (end == rest.size or rest[end] == ' ')
          if ends_word and (6 * end - 1) * scale <= gap.end - gap.start { count = end }
        }

        if count > 0 { phrases.push(Phrase { words: rest[..count], gap, top }) }
        rest = rest[count..].trim()
      }

      top += 10 * scale
      if rest.is_empty() { break }
    }
  }

  phrases
}

// Returns the runs of columns from which no ink on these rows could reach a code's box.
fn free_runs(rows: Span, columns: Span, code_boxes: [Rect], ink: Int) -> List<Span> {
  var runs = List<Span>()
  for x in columns.start..columns.end {
    is_near_code = code_boxes.any(box => {
      box.x.start <= x + ink
        and x - ink < box.x.end
        and box.y.start < rows.end + ink
        and rows.start - ink < box.y.end
    })

    if is_near_code { continue }
    if edit runs.last() is some(run) and run.end == x {
      run.end += 1
    } else {
      runs.push(Span { start: x, end: x + 1 })
    }
  }

  runs
}

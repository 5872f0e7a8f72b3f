// Fits text into a box, around whatever is in the way. Its `scale` is the dots in a cell of the
// font.
part proofs/text_flow

import ./font
import ./geometry { Rect, Span }
import ./lettering { Lettering, Line }
import ./printer { Printer }
import ./stamp { stays_in_bounds }

pub type Align = left | center | right

// The words that go in one gap of one line, while a scale is being tried. Once all of a text fits,
// each piece becomes a `Line`, and other modules only see those.
data Piece { words: Str, gap: Span, top: Int }

// Whether an obstacle takes any of these columns and rows.
spec fn is_blocked(left: Int, right: Int, top: Int, bottom: Int, obstacles: [Rect]) -> Bool {
  any other in obstacles {
    max(other.x.start, left) < min(other.x.end, right)
      and max(other.y.start, top) < min(other.y.end, bottom)
  }
}

// Whether a stretch of a line is free, and couldn't be any longer.
spec fn is_gap(gap: Span, columns: Span, top: Int, bottom: Int, obstacles: [Rect]) -> Bool {
  columns.start <= gap.start < gap.end <= columns.end
    and not is_blocked(gap.start, gap.end, top, bottom, obstacles)
    and (gap.start == columns.start or is_blocked(gap.start - 1, gap.start, top, bottom, obstacles))
    and (gap.end == columns.end or is_blocked(gap.end, gap.end + 1, top, bottom, obstacles))
}

// Whether a line is trimmed as bars are, and stands in one of the box's gaps as `align` says.
pub spec fn is_set_in_a_gap(
  line: Line,
  box: Rect,
  obstacles: [Rect],
  align: Align,
  printer: Printer,
) -> Bool {
  top = line.top - line.trim / 2
  printer.is_best_trim(line.trim, line.scale)
    and box.y.start <= top
    and top + 9 * line.scale <= box.y.end
    and any gap: Span {
      is_gap(gap, box.x, top, top + 9 * line.scale, obstacles) and is_aligned(line, gap, align)
    }
}

// Whether a line fits the gap, at its left, its middle or its right. The trim comes off both sides.
spec fn is_aligned(line: Line, gap: Span, align: Align) -> Bool {
  before = line.left - line.trim / 2 - gap.start
  after = gap.end - gap.start - before - (6 * line.words.size - 1) * line.scale
  before >= 0 and after >= 0 and match align {
    :left => before == 0
    :center => (after - before).abs() <= 1
    :right => after == 0
  }
}

// Whether each line is below the earlier ones, or level with them and to their right, so that they
// read in order and none is printed over another.
pub spec fn read_in_order(lines: [Line]) -> Bool {
  every j, later in lines {
    every i in 0..j { comes_before(lines[i], later) }
  }
}

spec fn comes_before(line: Line, later: Line) -> Bool {
  line.top + 9 * line.scale < later.top
    or (line.top == later.top and line.left + (6 * line.words.size - 1) * line.scale < later.left)
}

// Whether a text has only letters, spaces and line breaks, so that `letters` misses none of it.
pub spec fn is_printable(text: [u8]) -> Bool {
  every i, byte in text {
    32 <= byte < 127 or byte == '\n' or (byte == '\r' and text.get(i + 1) == '\n')
  }
}

// The characters that take ink, which are all that the font has but the space.
pub spec fn letters(text: [u8]) -> [u8] { text.filter(byte => 32 < byte < 127) }

pub spec fn letters_of(lines: [Line]) -> [u8] { lines.flat_map(line => letters(line.words)) }

// Returns the text at the largest scale at which all of it fits, or none if there's no such scale.
// The text has to be ASCII.
pub fn fit(
  text: Str,
  box: Rect,
  obstacles: [Rect],
  max_scale: Int,
  align: Align,
  printer: Printer,
) -> Lettering? {
  from text

  claim if result is some(fitted) {
    every line in fitted.lines {
      1 <= line.scale <= max(max_scale, 1) and is_set_in_a_gap(line, box, obstacles, align, printer)
    }
  }

  // Every letter is there, once and in order.
  claim if result is some(fitted) { letters_of(fitted.lines) == letters(text) }
  claim if result is some(fitted) { read_in_order(fitted.lines) }

  paragraphs = text.trim().lines().map(line => line.trim())
  proof paragraphs_keep_letters(text, paragraphs)
  if paragraphs.is_empty() { return Lettering(box, []) }
  in_the_way = obstacles.filter(other => other.overlaps(box)).sorted_by(other => other.x.start)

  // Each scale is tried in turn, since lines that miss an obstacle at one may hit it at the next.
  for scale in reverse 1..min(max_scale, box.y.size() / font.height) + 1 {
    pieces = wrap(paragraphs, box, in_the_way, scale) else continue
    lines = pieces.map(piece => piece.line(scale, align, printer))
    proof lines_keep_the_rules(pieces, lines, scale, box, obstacles, align, printer)
    return Lettering(box, lines)
  }

  none
}

// Whether the piece's words fit a gap in a line of the box.
spec fn Piece.fits(self, scale: Int, box: Rect, obstacles: [Rect]) -> Bool {
  @lies_in(scale, box) and is_gap(@gap, box.x, @top, @top + 9 * scale, obstacles)
}

// A character is 5 cells by 9, with a cell between two of them.
spec fn Piece.lies_in(self, scale: Int, box: Rect) -> Bool {
  box.y.start <= @top
    and @top + 9 * scale <= box.y.end
    and box.x.start <= @gap.start
    and @gap.end <= box.x.end
    and @words.size > 0
    and (6 * @words.size - 1) * scale <= @gap.end - @gap.start
}

// The same as `read_in_order`, by the pieces' gaps.
spec fn pieces_are_in_order(pieces: [Piece], scale: Int) -> Bool {
  every j, later in pieces {
    every i in 0..j {
      pieces[i].top + 9 * scale < later.top
        or (pieces[i].top == later.top and pieces[i].gap.end < later.gap.start)
    }
  }
}

spec fn letters_in_pieces(pieces: [Piece]) -> [u8] {
  pieces.flat_map(piece => letters(piece.words))
}

fn wrap(paragraphs: [Str], box: Rect, obstacles: [Rect], scale: Int) -> List<Piece>? {
  proved require scale >= 1 and are_in_order(obstacles)

  claim if result is some(pieces) {
    every piece in pieces { piece.fits(scale, box, obstacles) }
  }

  claim if result is some(pieces) { letters_in_pieces(pieces) == all_letters(paragraphs) }
  claim if result is some(pieces) { pieces_are_in_order(pieces, scale) }

  var pieces = List<Piece>(), top = box.y.start
  for i, paragraph in paragraphs {
    // The earlier paragraphs are all set, on the lines above this one.
    invariant letters_in_pieces(pieces) == all_letters(paragraphs[..i])
    invariant pieces_are_in_order(pieces, scale)
      and every piece in pieces { piece.top + 9 * scale < top }

    spec before = letters_in_pieces(pieces)
    var rest = paragraph
    loop {
      invariant top >= box.y.start and every piece in pieces { piece.fits(scale, box, obstacles) }
      invariant letters_in_pieces(pieces) + letters(rest) == before + letters(paragraph)

      line = Rect(box.x.start, top, box.x.size(), font.height * scale)
      if line.y.end > box.y.end { return none }
      free = gaps(line, obstacles)
      for k, gap in free {
        invariant every piece in pieces { piece.fits(scale, box, obstacles) }
        invariant every piece in pieces {
          piece.top + 9 * scale < top
            or (piece.top == top and k > 0 and piece.gap.end <= free[k - 1].end)
        }

        words = leading_words(rest, font.characters_in(gap.size() / scale))
        if words.is_empty() { continue }
        proof break_keeps_letters(rest, words)
        spec placed = letters_in_pieces(pieces)
        pieces.push(Piece { words, gap, top })
        prove letters_in_pieces(pieces) == placed + letters(words)
        rest = rest[words.size..].trim_start()
      }

      top += font.line_pitch * scale
      if rest.is_empty() { break }
    }
  }

  pieces
}

// Whether the obstacles are in order of their left edges.
spec fn are_in_order(obstacles: [Rect]) -> Bool {
  every j in 0..obstacles.size {
    every i in 0..j { obstacles[i].x.start <= obstacles[j].x.start }
  }
}

// Returns the stretches of the line that are free.
fn gaps(line: Rect, obstacles: [Rect]) -> List<Span> {
  proved require are_in_order(obstacles)

  claim every gap in result { is_gap(gap, line.x, line.y.start, line.y.end, obstacles) }
  claim every k in 1..result.size { result[k - 1].end < result[k].start }

  var found = List<Span>(), start = line.x.start
  for i, obstacle in obstacles {
    invariant start >= line.x.start
    invariant start == line.x.start
      or is_blocked(start - 1, start, line.y.start, line.y.end, obstacles)
    invariant every j in 0..i {
      if obstacles[j].overlaps(line) { obstacles[j].x.end <= start }
    }

    if not obstacle.overlaps(line) { continue }
    if obstacle.x.start > start { found.push(Span { start, end: obstacle.x.start }) }
    start = max(start, obstacle.x.end)
  }

  if start < line.x.end { found.push(Span { start, end: line.x.end }) }
  found
}

// Returns as many whole words as fit in `room` characters.
fn leading_words(text: Str, room: Int) -> Str {
  claim result.size <= min(text.size, max(room, 0)) and result == text[..result.size]

  if text.size <= room { return text }
  last_space = text[..room + 1].find_last(' ') else return ""
  text[..last_space].trim_end()
}

spec fn Piece.is_set_as(self, line: Line, scale: Int, align: Align, printer: Printer) -> Bool {
  line.words == @words
    and line.scale == scale
    and line.top == @top + line.trim / 2
    and printer.is_best_trim(line.trim, scale)
    and is_aligned(line, @gap, align)
}

// Text is trimmed just as the codes are, so that spreading ink doesn't clog its letters.
fn Piece.line(self, scale: Int, align: Align, printer: Printer) -> Line {
  claim if (6 * @words.size - 1) * scale <= @gap.end - @gap.start {
    @is_set_as(result, scale, align, printer)
  }

  width = font.columns_for(@words.size) * scale
  left = match align {
    :left => @gap.start
    :center => @gap.centered_start(width)
    :right => @gap.end - width
  }

  trim = printer.trim(scale)
  Line { words: @words, left: left + trim / 2, top: @top + trim / 2, scale, trim }
}

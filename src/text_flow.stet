// Fits text into a box, around whatever is in the way. Its `scale` is the dots in a cell of the
// font.
part proofs/text_flow

import ./font
import ./geometry { Rect, Span }
import ./lettering { Lettering, Line }
import ./printer { Printer }
import ./stamp { Stamp, stays_in_bounds }

pub type Align = left | center | right

// The words that go in one gap of one line.
pub data Piece { words: Str, gap: Span, top: Int }

pub data Flow { scale: Int, pieces: List<Piece> }

// Whether an obstacle takes any of these columns and rows.
spec fn is_blocked(left: Int, right: Int, top: Int, bottom: Int, obstacles: [Rect]) -> Bool {
  any other in obstacles {
    max(other.x.start, left) < min(other.x.end, right)
      and max(other.y.start, top) < min(other.y.end, bottom)
  }
}

// Whether a stretch of a line is free, and couldn't be any longer.
spec fn is_gap(gap: Span, columns: Span, top: Int, bottom: Int, obstacles: [Rect]) -> Bool {
  columns.start <= gap.start < gap.end <= columns.end
    and not is_blocked(gap.start, gap.end, top, bottom, obstacles)
    and (gap.start == columns.start or is_blocked(gap.start - 1, gap.start, top, bottom, obstacles))
    and (gap.end == columns.end or is_blocked(gap.end, gap.end + 1, top, bottom, obstacles))
}

// Whether the piece's words fit a gap in a line of the box.
pub spec fn Piece.fits(self, scale: Int, box: Rect, obstacles: [Rect]) -> Bool {
  @lies_in(scale, box) and is_gap(@gap, box.x, @top, @top + 9 * scale, obstacles)
}

// A character is 5 cells by 9, with a cell between two of them.
pub spec fn Piece.lies_in(self, scale: Int, box: Rect) -> Bool {
  box.y.start <= @top
    and @top + 9 * scale <= box.y.end
    and box.x.start <= @gap.start
    and @gap.end <= box.x.end
    and @words.size > 0
    and (6 * @words.size - 1) * scale <= @gap.end - @gap.start
}

// Whether each piece is to the right of those before it on its line, and below all of the earlier
// lines, so that they read in order and none is printed over another.
pub spec fn read_in_order(pieces: [Piece], scale: Int) -> Bool {
  every j, later in pieces {
    every i in 0..j {
      pieces[i].top + 9 * scale < later.top
        or (pieces[i].top == later.top and pieces[i].gap.end < later.gap.start)
    }
  }
}

// Whether a text has only letters, spaces and line breaks, so that `letters` misses none of it.
pub spec fn is_printable(text: [u8]) -> Bool {
  every i, byte in text {
    32 <= byte < 127 or byte == '\n' or (byte == '\r' and text.get(i + 1) == '\n')
  }
}

// The characters that take ink, which are all that the font has but the space.
pub spec fn letters(text: [u8]) -> [u8] { text.filter(byte => 32 < byte < 127) }

pub spec fn letters_of(pieces: [Piece]) -> [u8] { pieces.flat_map(piece => letters(piece.words)) }

// Returns the text at the largest scale at which all of it fits, or none if there's no such scale.
// The text has to be ASCII.
pub fn fit(text: Str, box: Rect, obstacles: [Rect], max_scale: Int) -> Flow? {
  from text

  claim if result is some(flow) {
    1 <= flow.scale <= max(max_scale, 1)
      and every piece in flow.pieces { piece.fits(flow.scale, box, obstacles) }
  }

  // Every letter is there, once and in order.
  claim if result is some(flow) { letters_of(flow.pieces) == letters(text) }
  claim if result is some(flow) { read_in_order(flow.pieces, flow.scale) }

  paragraphs = text.trim().lines().map(line => line.trim())
  proof paragraphs_keep_letters(text, paragraphs)
  if paragraphs.is_empty() { return Flow { scale: 1, pieces: [] } }
  in_the_way = obstacles.filter(other => other.overlaps(box)).sorted_by(other => other.x.start)

  // Each scale is tried in turn, since lines that miss an obstacle at one may hit it at the next.
  for scale in reverse 1..min(max_scale, box.y.size() / font.height) + 1 {
    if wrap(paragraphs, box, in_the_way, scale) is some(pieces) { return Flow { scale, pieces } }
  }

  none
}

fn wrap(paragraphs: [Str], box: Rect, obstacles: [Rect], scale: Int) -> List<Piece>? {
  proved require scale >= 1 and are_in_order(obstacles)

  claim if result is some(pieces) {
    every piece in pieces { piece.fits(scale, box, obstacles) }
  }

  claim if result is some(pieces) { letters_of(pieces) == all_letters(paragraphs) }
  claim if result is some(pieces) { read_in_order(pieces, scale) }

  var pieces = List<Piece>(), top = box.y.start
  for i, paragraph in paragraphs {
    // The earlier paragraphs are all set, on the lines above this one.
    invariant letters_of(pieces) == all_letters(paragraphs[..i])
    invariant read_in_order(pieces, scale) and every piece in pieces { piece.top + 9 * scale < top }

    spec before = letters_of(pieces)
    var rest = paragraph
    loop {
      invariant top >= box.y.start and every piece in pieces { piece.fits(scale, box, obstacles) }
      invariant letters_of(pieces) + letters(rest) == before + letters(paragraph)

      line = Rect(box.x.start, top, box.x.size(), font.height * scale)
      if line.y.end > box.y.end { return none }
      free = gaps(line, obstacles)
      for k, gap in free {
        invariant every piece in pieces { piece.fits(scale, box, obstacles) }
        invariant every piece in pieces {
          piece.top + 9 * scale < top
            or (piece.top == top and k > 0 and piece.gap.end <= free[k - 1].end)
        }

        words = leading_words(rest, font.characters_in(gap.size() / scale))
        if words.is_empty() { continue }
        proof break_keeps_letters(rest, words)
        spec placed = letters_of(pieces)
        pieces.push(Piece { words, gap, top })
        prove letters_of(pieces) == placed + letters(words)
        rest = rest[words.size..].trim_start()
      }

      top += font.line_pitch * scale
      if rest.is_empty() { break }
    }
  }

  pieces
}

// Whether the obstacles are in order of their left edges.
spec fn are_in_order(obstacles: [Rect]) -> Bool {
  every j in 0..obstacles.size {
    every i in 0..j { obstacles[i].x.start <= obstacles[j].x.start }
  }
}

// Returns the stretches of the line that are free.
fn gaps(line: Rect, obstacles: [Rect]) -> List<Span> {
  proved require are_in_order(obstacles)

  claim every gap in result { is_gap(gap, line.x, line.y.start, line.y.end, obstacles) }
  claim every k in 1..result.size { result[k - 1].end < result[k].start }

  var found = List<Span>(), start = line.x.start
  for i, obstacle in obstacles {
    invariant start >= line.x.start
    invariant start == line.x.start
      or is_blocked(start - 1, start, line.y.start, line.y.end, obstacles)
    invariant every j in 0..i {
      if obstacles[j].overlaps(line) { obstacles[j].x.end <= start }
    }

    if not obstacle.overlaps(line) { continue }
    if obstacle.x.start > start { found.push(Span { start, end: obstacle.x.start }) }
    start = max(start, obstacle.x.end)
  }

  if start < line.x.end { found.push(Span { start, end: line.x.end }) }
  found
}

// Returns as many whole words as fit in `room` characters.
fn leading_words(text: Str, room: Int) -> Str {
  claim result.size <= min(text.size, max(room, 0)) and result == text[..result.size]

  if text.size <= room { return text }
  last_space = text[..room + 1].find_last(' ') else return ""
  text[..last_space].trim_end()
}

// Whether a stamp is the piece's words, trimmed as bars are, at the left, the middle or the right
// of its gap. The trim comes off both sides.
pub spec fn Piece.is_drawn_by(
  self,
  stamp: Stamp,
  scale: Int,
  align: Align,
  printer: Printer,
) -> Bool {
  before = stamp.left - stamp.trim / 2 - @gap.start
  after = @gap.end - @gap.start - before - stamp.cells.columns * scale
  is_aligned = match align {
    :left => before == 0
    :center => (after - before).abs() <= 1
    :right => after == 0
  }

  is_aligned
    and stamp.top == @top + stamp.trim / 2
    and (stamp.cells.columns, stamp.cells.rows) == (6 * @words.size - 1, 9)
    and (stamp.cell_width, stamp.cell_height) == (scale, scale)
    and printer.is_best_trim(stamp.trim, scale)
}

// Text is trimmed just as the codes are, so that spreading ink doesn't clog its letters.
pub fn Piece.stamp(self, scale: Int, align: Align, printer: Printer) -> Stamp {
  claim result.cells == font.to_cells(@words) and @is_drawn_by(result, scale, align, printer)

  @line(scale, align, printer).stamp()
}

pub fn Piece.line(self, scale: Int, align: Align, printer: Printer) -> Line {
  width = font.columns_for(@words.size) * scale
  left = match align {
    :left => @gap.start
    :center => @gap.centered_start(width)
    :right => @gap.end - width
  }

  trim = printer.trim(scale)
  Line { words: @words, left: left + trim / 2, top: @top + trim / 2, scale, trim }
}

pub fn Flow.lettering(self, box: Rect, align: Align, printer: Printer) -> Lettering {
  proved require read_in_order(@pieces, @scale) and @scale >= 1
  proved require every piece in @pieces { piece.lies_in(@scale, box) }

  claim result.lines.size == @pieces.size and every i, piece in @pieces {
    piece.line(@scale, align, printer) returns _
      and result.lines[i] == piece.line(@scale, align, printer)
  }

  Lettering(box, @pieces.map(piece => piece.line(@scale, align, printer)))
}

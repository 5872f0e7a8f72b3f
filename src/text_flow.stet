// Fits text into a box, around whatever is in the way. Its `scale` is the dots in a cell of the
// font.
import ./font
import ./geometry { Rect, Span }
import ./printer { Printer }
import ./stamp { Stamp }

pub type Align = left | center | right

// The words that go in one gap of one line.
pub data Piece { words: Str, gap: Span, top: Int }

pub data Flow { scale: Int, pieces: List<Piece> }

// Returns the text at the largest scale at which all of it fits, or none if there's no such scale.
// The text has to be ASCII.
pub fn fit(text: Str, box: Rect, obstacles: [Rect], max_scale: Int) -> Flow? {
  from text

  paragraphs = text.trim().lines().map(line => line.trim())
  if paragraphs.is_empty() { return Flow { scale: 1, pieces: [] } }
  in_the_way = obstacles.filter(other => other.overlaps(box)).sorted_by(other => other.x.start)

  // Each scale is tried in turn, since lines that miss an obstacle at one may hit it at the next.
  for scale in reverse 1..min(max_scale, box.y.size() / font.height) + 1 {
    if wrap(paragraphs, box, in_the_way, scale) is some(pieces) { return Flow { scale, pieces } }
  }

  none
}

fn wrap(paragraphs: [Str], box: Rect, obstacles: [Rect], scale: Int) -> List<Piece>? {
  var pieces = List<Piece>(), top = box.y.start
  for paragraph in paragraphs {
    var rest = paragraph
    loop {
      line = Rect(box.x.start, top, box.x.size(), font.height * scale)
      if line.y.end > box.y.end { return none }
      for gap in gaps(line, obstacles) {
        words = leading_words(rest, font.characters_in(gap.size() / scale))
        if words.is_empty() { continue }
        pieces.push(Piece { words, gap, top })
        rest = rest[words.size..].trim_start()
      }

      top += font.line_pitch * scale
      if rest.is_empty() { break }
    }
  }

  pieces
}

// Returns the stretches of the line that are free. The obstacles are in order of their left edges,
// and each starts before the line ends.
fn gaps(line: Rect, obstacles: [Rect]) -> List<Span> {
  var found = List<Span>(), start = line.x.start
  for obstacle in obstacles {
    if not obstacle.overlaps(line) { continue }
    if obstacle.x.start > start { found.push(Span { start, end: obstacle.x.start }) }
    start = max(start, obstacle.x.end)
  }

  if start < line.x.end { found.push(Span { start, end: line.x.end }) }
  found
}

// Returns as many whole words as fit in `room` characters.
fn leading_words(text: Str, room: Int) -> Str {
  if text.size <= room { return text }
  last_space = text[..room + 1].find_last(' ') else return ""
  text[..last_space].trim_end()
}

// Text is trimmed just as the codes are, so that spreading ink doesn't clog its letters.
pub fn Piece.stamp(self, scale: Int, align: Align, printer: Printer) -> Stamp {
  cells = font.to_cells(@words)
  width = cells.columns * scale
  left = match align {
    :left => @gap.start
    :center => @gap.centered_start(width)
    :right => @gap.end - width
  }

  trim = printer.trim(scale)
  Stamp {
    cells,
    left: left + trim / 2,
    top: @top + trim / 2,
    cell_width: scale,
    cell_height: scale,
    trim,
  }
}

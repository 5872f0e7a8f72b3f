// A fitted text, and what its letters meet. A letter is the smallest rectangle around its dots,
// since a divider needn't cover any of an F to make it an E. Two things meet if there are fewer
// than `clearance` blank dots between them, both across and down. Each function that asks this has
// a spec of the same name, ending in `_spec`, which tries every letter.
part proofs/lettering

import ./font
import ./geometry { Rect, Span }
import ./printer { Dots }
import ./stamp { Stamp }

// Some words on one line. `left` and `top` are those of the trimmed picture, as in a stamp.
pub data Line { words: Str, left: Dots, top: Dots, scale: Dots, trim: Int }
  where 0 <= trim < scale and words.size > 0

pub spec fn Line.lies_in(self, box: Rect) -> Bool {
  box.x.start <= @left
    and @left + (6 * @words.size - 1) * @scale - @trim <= box.x.end
    and box.y.start <= @top
    and @top + 9 * @scale - @trim <= box.y.end
}

// Whether a dot is on one of the dark cells of a character, and wasn't trimmed from its edge.
pub spec fn Line.has_dot(self, i: Int, x: Int, y: Int) -> Bool {
  0 <= i < @words.size and @is_on_dark_cell(i, x, y) and @is_on_dark_cell(i, x + @trim, y + @trim)
}

spec fn Line.is_on_dark_cell(self, i: Int, x: Int, y: Int) -> Bool {
  font.has_dark(@words[i], (x - @left).floor_div(@scale) - 6 * i, (y - @top).floor_div(@scale))
}

// Whether the line blackens this dot.
pub spec fn Line.covers(self, x: Int, y: Int) -> Bool {
  @stamp() returns _ and @stamp().covers(x, y)
}

pub fn Line.stamp(self) -> Stamp {
  claim result.cells == font.to_cells(@words)
    and (result.cells.columns, result.cells.rows) == (6 * @words.size - 1, 9)
    and (result.left, result.top, result.trim) == (@left, @top, @trim)
    and (result.cell_width, result.cell_height) == (@scale, @scale)

  // The other claims are about letters, so this is what ties them to the dots that are printed.
  claim every x: Int {
    every y: Int {
      if result.covers(x, y) { @has_dot((x - @left) / (6 * @scale), x, y) }
    }
  }

  cells = font.to_cells(@words)
  Stamp { cells, left: @left, top: @top, cell_width: @scale, cell_height: @scale, trim: @trim }
}

fn Line.bounds(self) -> Rect {
  Rect(@left, @top, font.columns_for(@words.size) * @scale - @trim, font.height * @scale - @trim)
}

// Returns none for a space.
pub fn Line.letter(self, i: Int) -> Rect? {
  claim every x: Int {
    every y: Int {
      if @has_dot(i, x, y) { result is some(letter) and letter.has(x, y) }
    }
  }

  claim if result is some(letter) {
    @left + 6 * i * @scale <= letter.x.start < letter.x.end <= @left + (6 * i + 5) * @scale - @trim
      and @top <= letter.y.start < letter.y.end <= @top + 9 * @scale - @trim
  }

  dark = try font.dark_bounds(@words[i])
  (left, top) = (@left + (i * font.pitch + dark.x.start) * @scale, @top + dark.y.start * @scale)
  Rect(left, top, dark.x.size() * @scale - @trim, dark.y.size() * @scale - @trim)
}

// Returns the positions of the characters that could meet `rect`, so that the rest aren't tried.
fn Line.characters_near(self, rect: Rect, clearance: Int) -> Span {
  claim 0 <= result.start and result.end <= @words.size
  claim every i in 0..@words.size {
    if @letter(i) returns _ and @letter(i) is some(letter) and letter.meets_spec(rect, clearance) {
      result.start <= i < result.end
    }
  }

  if not @bounds().meets(rect, clearance) { return Span { start: 0, end: 0 } }
  pitch = font.pitch * @scale
  Span {
    start: max(rect.x.start - clearance - @left, 0) / pitch,
    end: min((rect.x.end + clearance - @left).ceil_div(pitch), @words.size),
  }
}

pub fn Line.meets_rect(self, rect: Rect, clearance: Int) -> Bool {
  claim result == @meets_rect_spec(rect, clearance)

  near = @characters_near(rect, clearance)
  for i in near.start..near.end {
    if @letter(i) is some(letter) and letter.meets(rect, clearance) { return true }
  }

  false
}

pub spec fn Line.meets_rect_spec(self, rect: Rect, clearance: Int) -> Bool {
  any i in 0..@words.size {
    @letter(i) returns _ and @letter(i) is some(letter) and letter.meets_spec(rect, clearance)
  }
}

fn Line.meets_line(self, other: Line, clearance: Int) -> Bool {
  claim result == @meets_line_spec(other, clearance)

  near = @characters_near(other.bounds(), clearance)
  for i in near.start..near.end {
    if @letter(i) is some(letter) and other.meets_rect(letter, clearance) { return true }
  }

  false
}

pub spec fn Line.meets_line_spec(self, other: Line, clearance: Int) -> Bool {
  any i in 0..@words.size {
    @letter(i) returns _ and @letter(i) is some(letter) and other.meets_rect_spec(letter, clearance)
  }
}

// A fitted text, as it's both checked and drawn. Its lines hold no dots, so they can be kept for
// every text of a label.
pub type Lettering { box: Rect, pub readonly lines: List<Line> }
  claim go_down(@lines) and every line in @lines { line.lies_in(@box) }

// Whether the lines are of one height, and none is above an earlier one.
pub spec fn go_down(lines: [Line]) -> Bool {
  every j, later in lines {
    every i in 0..j {
      lines[i].top <= later.top and lines[i].scale == later.scale and lines[i].trim == later.trim
    }
  }
}

pub fn Lettering.new(box: Rect, take lines: List<Line>) -> Lettering {
  proved require go_down(lines) and every line in lines { line.lies_in(box) }

  Lettering { box, lines }
}

// Returns the dots in a cell of the font, or none if there's nothing to print.
pub fn Lettering.scale(self) -> Int? { @lines.first()?.scale }

// Returns the positions of the lines that could meet `rect`.
fn Lettering.lines_near(self, rect: Rect, clearance: Int) -> Span {
  claim 0 <= result.start and result.end <= @lines.size
  claim every i, line in @lines {
    if line.meets_rect_spec(rect, clearance) { result.start <= i < result.end }
  }

  start = @lines.partition_point(line => line.bounds().y.end + clearance <= rect.y.start)
  end = @lines.partition_point(line => line.top < rect.y.end + clearance)
  prove every line in @lines {
    if line.meets_rect_spec(rect, clearance) {
      rect.y.start < line.top + 9 * line.scale - line.trim + clearance
        and line.top < rect.y.end + clearance
    }
  }

  prove every i in 0..start {
    @lines[i].top + 9 * @lines[i].scale - @lines[i].trim + clearance <= rect.y.start
  }

  prove every i in end..@lines.size { @lines[i].top >= rect.y.end + clearance }
  Span { start, end }
}

pub fn Lettering.meets(self, other: Lettering, clearance: Int) -> Bool {
  claim result == @meets_spec(other, clearance)

  // A letter lies in its text's box, so whatever is far from that box can be skipped.
  prove every line in @lines {
    every other_line in other.lines {
      if line.meets_line_spec(other_line, clearance) {
        line.meets_rect_spec(other.box, clearance) and @box.meets_spec(other.box, clearance)
      }
    }
  }

  if not @box.meets(other.box, clearance) { return false }
  own = @lines_near(other.box, clearance)
  for i in own.start..own.end {
    bounds = @lines[i].bounds()
    prove every other_line in other.lines {
      if @lines[i].meets_line_spec(other_line, clearance) {
        other_line.meets_rect_spec(bounds, clearance)
      }
    }

    near = other.lines_near(bounds, clearance)
    for j in near.start..near.end {
      if @lines[i].meets_line(other.lines[j], clearance) { return true }
    }
  }

  false
}

pub spec fn Lettering.meets_spec(self, other: Lettering, clearance: Int) -> Bool {
  any line in @lines {
    any other_line in other.lines { line.meets_line_spec(other_line, clearance) }
  }
}

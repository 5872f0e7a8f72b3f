// Lemmas that let the search for letters skip what's far away.
part of lettering

proof fn letters_lie_in_box(line: Line, box: Rect) {
  require line.lies_in(box)
  claim every i in 0..line.words.size {
    if line.letter(i) returns _ and line.letter(i) is some(letter) { box.contains(letter) }
  }
}

proof fn near_lines_are_near_boxes(line: Line, other: Line, box: Rect, clearance: Int) {
  require other.lies_in(box)
  claim every i in 0..line.words.size {
    if line.letter(i) returns _
        and line.letter(i) is some(letter)
        and other.has_letter_near(letter, clearance) {
      letter.is_near(box, clearance)
    }
  }

  letters_lie_in_box(other, box)
}

pub spec fn Line.has_letter_at(self, x: Int, y: Int) -> Bool {
  any i in 0..@words.size {
    @letter(i) returns _ and @letter(i) is some(letter) and letter.has(x, y)
  }
}

pub proof fn dot_is_in_a_letter(text: Lettering, k: Int, i: Int, x: Int, y: Int) {
  require 0 <= k < text.lines.size and text.lines[k].has_dot(i, x, y)
  claim text.lines[k].has_letter_at(x, y)

  line = text.lines[k]
  prove line.lies_in(text.box)
  prove 0 <= i < line.words.size and 32 <= line.words[i] < 127
  prove font.dark_bounds(line.words[i]) returns _
  prove line.left + (6 * i + 5) * line.scale - line.trim <= text.box.x.end
  prove line.letter(i) returns _
}

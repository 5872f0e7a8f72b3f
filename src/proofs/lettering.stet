// A lemma that takes the claims about letters back to the dots that are printed.
part of lettering

pub spec fn Line.has_letter_at(self, x: Int, y: Int) -> Bool {
  any i in 0..@words.size {
    @letter(i) returns _ and @letter(i) is some(letter) and letter.has(x, y)
  }
}

pub proof fn dot_is_in_a_letter(text: Lettering, k: Int, i: Int, x: Int, y: Int) {
  require 0 <= k < text.lines.size and text.lines[k].has_dot(i, x, y)
  claim text.lines[k].has_letter_at(x, y)

  line = text.lines[k]
  prove line.lies_in(text.box)
  prove 0 <= i < line.words.size and 32 <= line.words[i] < 127
  prove line.left + (6 * i + 5) * line.scale - line.trim <= text.box.x.end
}

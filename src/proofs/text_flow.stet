// Lemmas that show that no letter of a text is lost, and that no dot of it strays.
part of text_flow

spec fn all_letters(lines: [[u8]]) -> [u8] { lines.flat_map(line => letters(line)) }

proof fn trim_keeps_letters(text: [u8]) { claim letters(text.trim()) == letters(text) }

proof fn break_keeps_letters(text: [u8], words: [u8]) {
  require words.size <= text.size and words == text[..words.size]
  claim letters(text) == letters(words) + letters(text[words.size..].trim_start())

  rest = text[words.size..]
  prove letters(rest.trim_start()) == letters(rest)
}

proof fn line_list_keeps_letters(text: [u8]) {
  decreases text.size
  claim all_letters(text.line_list()) == letters(text)

  end = text.find_or_end('\n')
  if end < text.size { line_list_keeps_letters(text[end + 1..]) }
}

proof fn lines_keep_letters(text: Str) {
  claim all_letters(text.lines()) == letters(text)

  line_list_keeps_letters(text)
  all = text.line_list()
  if all.size > 0 and all[0].starts_with("\u{feff}") {
    prove letters(all[0][..3]).size == 0
    all_letters_split(all)
  }
}

proof fn all_letters_split(lines: [[u8]]) {
  require lines.size > 0
  claim all_letters(lines) == letters(lines[0]) + all_letters(lines[1..])
}

proof fn same_letters(lines: [[u8]], others: [[u8]]) {
  require lines.size == others.size
  require every i in 0..lines.size { letters(lines[i]) == letters(others[i]) }
  decreases lines.size
  claim all_letters(lines) == all_letters(others)

  if lines.size > 0 { same_letters(lines[1..], others[1..]) }
}

proof fn paragraphs_keep_letters(text: Str, paragraphs: [Str]) {
  require paragraphs == text.trim().lines().map(line => line.trim())
  claim all_letters(paragraphs) == letters(text)

  trim_keeps_letters(text)
  lines_keep_letters(text.trim())
  lines = text.trim().lines()

  same_letters(paragraphs, lines)
}

// What holds for a text's pieces holds for the lines that are made of them.
proof fn lines_keep_the_rules(
  pieces: [Piece],
  lines: [Line],
  scale: Int,
  box: Rect,
  obstacles: [Rect],
  align: Align,
  printer: Printer,
) {
  require lines.size == pieces.size and pieces_are_in_order(pieces, scale)
  require every i, piece in pieces {
    piece.fits(scale, box, obstacles) and piece.is_set_as(lines[i], scale, align, printer)
  }

  claim every line in lines {
    line.lies_in(box) and is_set_in_a_gap(line, box, obstacles, align, printer)
  }

  claim read_in_order(lines) and lettering.go_down(lines)
  claim letters_of(lines) == letters_in_pieces(pieces)
}

pub proof fn line_stays_in_its_gap(
  line: Line,
  box: Rect,
  obstacles: [Rect],
  align: Align,
  printer: Printer,
  x: Int,
  y: Int,
) {
  require is_set_in_a_gap(line, box, obstacles, align, printer) and line.covers(x, y)
  claim box.has(x, y) and every other in obstacles { not other.has(x, y) }

  stays_in_bounds(line.stamp(), x, y)
}

// Reads a design's file, and fills in its {names} with a label's data.
import json
import ./design { Design, Mistake, TextBlock }
import ./font
import ./template { Values }
import ./text_flow { is_printable }

// A design whose strings are still templates. A run reads it once, and fills it in for each record.
pub type Form { design: Design }
  claim @design.is_well_placed()

pub fn Form.parse(source: [u8]) -> Form {
  design = decode(source)
  design.check_places()
  Form { design }
}

// The reader's paths count from 0, as in `codes[1].box.x`, where every other message counts from 1.
// A design's only lists are `codes`, `texts` and `dividers`, so what comes before "s[" is the noun
// for an item. A name in the file can't pass for one, since `logged_path` leaves out unknown names.
fn decode(source: [u8]) -> Design {
  json.decode_strict<Design>(source) catch e {
    (noun, some(rest)) = e.logged_path().cut_text("s[") else fail e
    (digits, some(field)) = rest.cut(']') else fail e
    index = digits.to_int() else fail e
    place = if field.is_empty() { "" } else { " \"{field.trim_prefix(".")}\":" }
    fail Mistake { message: "{noun} {index + 1}:{place} {e.reason}" }
  }
}

pub fn Form.fill(take self, values: Values) -> Design {
  claim if succeeds { result.is_well_placed() }
  claim if succeeds {
    every code in result.codes { code.has_data() }
  }

  claim if succeeds {
    every block in result.texts { is_printable(block.text) }
  }

  var design = take @design
  for i, edit code in design.codes {
    code.data = template.fill(code.data, values) catch e { fail mistake_in("code", i, "{e}") }
    check_data(code.data, i)
  }

  for i, edit block in design.texts {
    block.text = template.fill(block.text, values) catch e { fail mistake_in("text", i, "{e}") }
    check_characters(block.text, i)
  }

  check_least_sizes(design.texts)
  design
}

// Fails if the form would be refused whatever values these names had. It takes the steps of `fill`
// in the same order, on just the text that no value changes.
pub fn Form.check_for_names(self, names: [Text]) {
  known = Set.of(names)
  for i, code in @design.codes {
    fixed = template.fixed_stretches(code.data, known) catch e { fail mistake_in("code", i, "{e}") }

    // If the code has a name in it, its value can keep the code from being blank.
    if fixed is [all] { check_data(all, i) }
  }

  for i, block in @design.texts {
    fixed = template.fixed_stretches(block.text, known) catch e {
      fail mistake_in("text", i, "{e}")
    }

    // A CR may come just before a name, since its value can begin with the LF.
    for stretch in fixed[..fixed.size - 1] { check_characters(stretch.trim_suffix("\r"), i) }
    check_characters(fixed[fixed.size - 1], i)
  }

  check_least_sizes(@design.texts)
}

fn mistake_in(noun: Str, index: Int, problem: Str) -> Mistake {
  Mistake { message: "{noun} {index + 1} {problem}" }
}

// A blank code would scan, but it identifies nothing.
fn check_data(data: Str, index: Int) {
  if is_blank(data) { fail mistake_in("code", index, "has no data") }
}

// `Str.is_blank` and `trim` count other characters too, which a code may hold.
fn is_blank(data: Str) -> Bool { data.bytes.all(byte => byte is ' ' | '\t' | '\r' | '\n') }

fn check_characters(text: Str, index: Int) {
  character = first_missing_from_font(text) else return
  code_point = Int(character).hex(4).upper_ascii()
  fail mistake_in("text", index, "has U+{code_point}, which isn't in the font")
}

fn first_missing_from_font(text: Str) -> Char? {
  claim (result is none) == is_printable(text)

  for at, byte in text.bytes {
    is_line_break = byte == '\n' or (byte == '\r' and text.get(at + 1) == '\n')
    if is_line_break or font.has(Char(byte)) { continue }
    (character, _) = text.bytes.decode_char(at) else panic("only ASCII comes before this byte")
    return character
  }

  none
}

// No data changes this, but it isn't in `Form.parse`, since a mistake in a string is reported
// first.
fn check_least_sizes(blocks: [TextBlock]) {
  for i, block in blocks {
    if block.min_size is some(least) and block.size is some(size) and least > size {
      fail mistake_in("text", i, "has a min_size above its size")
    }
  }
}

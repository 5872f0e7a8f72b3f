// A label's design, as its JSON file gives it. It's in millimeters, and knows of no printer.
import json { Json }
import ./divider { Divider }
import ./font
import ./geometry { Rect }
import ./printer { Length, Millimeters, Printer }
import ./template { Values, fill }
import ./text_flow { Align, is_printable }

// x and y are measured from the label's top left corner.
pub data Area { x: Length, y: Length, width: Length, height: Length }

pub type Kind = bar | square

// The box is for the code and its margins, and nothing else is printed there. A label is rejected
// if the code gets a module under `min_module`.
pub data Code { kind: Kind, box: Area, data: Text, min_module: Length? = none }

// The box may overlap those of codes. `size` is the greatest height for a capital letter, and a
// label is rejected if its capitals come out under `min_size`.
pub data TextBlock {
  box: Area,
  text: Text,
  size: Length? = none,
  min_size: Length? = none,
  align: Align = :left,
}

pub data Design {
  width: Length,
  height: Length,
  codes: List<Code> = [],
  texts: List<TextBlock> = [],
  dividers: List<Divider> = [],
}

pub Design is Json

// Something that would be wrong on any printer.
pub data Mistake { message: Text }

pub Mistake is Shown {
  fn text(self) -> Text { @message }
}

fn Area.nanometers(self) -> Rect { Rect(@x.units, @y.units, @width.units, @height.units) }

pub fn Area.dots(self, printer: Printer) -> Rect {
  // A box keeps just the dots that are wholly inside it.
  spec dot = printer.dot.ticks
  claim every x: Int {
    every y: Int {
      result.has(x, y)
        == (printer.ticks_in(@x) <= x * dot
          and (x + 1) * dot <= printer.ticks_in(@x) + printer.ticks_in(@width)
          and printer.ticks_in(@y) <= y * dot
          and (y + 1) * dot <= printer.ticks_in(@y) + printer.ticks_in(@height))
    }
  }

  Rect { x: printer.dots_within(@x, @width), y: printer.dots_within(@y, @height) }
}

pub spec fn share_space(a: Area, b: Area) -> Bool {
  max(a.x.units, b.x.units) < min(a.x.units + a.width.units, b.x.units + b.width.units)
    and max(a.y.units, b.y.units) < min(a.y.units + a.height.units, b.y.units + b.height.units)
}

pub spec fn Design.codes_are_apart(self) -> Bool {
  every i, code in @codes {
    every j in 0..i { not share_space(@codes[j].box, code.box) }
  }
}

// Whether the code holds more than spaces, tabs and line breaks.
pub spec fn Code.has_data(self) -> Bool {
  any byte in @data.bytes { byte is not ' ' | '\t' | '\r' | '\n' }
}

spec fn Design.has_on_it(self, box: Area) -> Bool {
  box.x.units + box.width.units <= @width.units and box.y.units + box.height.units <= @height.units
}

spec fn is_part_of(from: Millimeters, size: Millimeters, whole: Length) -> Bool {
  0 <= from.units < from.units + size.units <= whole.units
}

// Reads a design, and puts the label's data into it.
pub fn Design.parse(source: [u8], values: Values = Map()) -> Design {
  claim if succeeds { result.codes_are_apart() }
  claim if succeeds {
    every code in result.codes { result.has_on_it(code.box) }
  }

  claim if succeeds {
    every code in result.codes { code.has_data() }
  }

  claim if succeeds {
    every i, block in result.texts {
      result.has_on_it(block.box)
        and every j in 0..i { not share_space(result.texts[j].box, block.box) }
    }
  }

  claim if succeeds {
    every block in result.texts { is_printable(block.text) }
  }

  claim if succeeds {
    every divider in result.dividers {
      is_part_of(divider.x, divider.width, result.width)
        and is_part_of(divider.y, divider.height, result.height)
    }
  }

  var design = decode(source)
  design.check_boxes("code", design.codes.map(code => code.box.nanometers()))
  design.check_boxes("text", design.texts.map(block => block.box.nanometers()))
  design.check_dividers()
  for i, edit code in design.codes {
    code.data = fill(code.data, values) catch e { fail Mistake { message: "code {i + 1} {e}" } }

    // A blank code would scan, but it identifies nothing.
    if is_blank(code.data) { fail Mistake { message: "code {i + 1} has no data" } }
  }

  for i, edit block in design.texts {
    block.text = fill(block.text, values) catch e { fail Mistake { message: "text {i + 1} {e}" } }
    if first_missing_from_font(block.text) is some(character) {
      code_point = Int(character).hex(4).upper_ascii()
      fail Mistake { message: "text {i + 1} has U+{code_point}, which isn't in the font" }
    }
  }

  for i, block in design.texts {
    if block.min_size is some(least) and block.size is some(size) and least > size {
      fail Mistake { message: "text {i + 1} has a min_size above its size" }
    }
  }

  design
}

// The reader's paths count from 0, as in `codes[1].box.x`, where every other message counts from 1.
fn decode(source: [u8]) -> Design {
  json.decode_strict<Design>(source) catch e {
    (noun, some(rest)) = e.logged_path().cut_text("s[") else fail e
    (digits, some(field)) = rest.cut(']') else fail e
    index = digits.to_int() else fail e
    place = if field.is_empty() { "" } else { " \"{field.trim_prefix(".")}\":" }
    fail Mistake { message: "{noun} {index + 1}:{place} {e.reason}" }
  }
}

// Fails if a design would be refused whatever values these names had. No value does better than a
// line feed and a letter, which isn't blank, can be printed, and even completes a CR before it.
pub fn Design.check_for_names(source: [u8], names: [Text]) {
  _ = Design.parse(source, Map.of(names, name => (name, "\na")))
}

// `Str.is_blank` and `trim` count other characters too, which a code may hold.
fn is_blank(data: Str) -> Bool { data.bytes.all(byte => byte is ' ' | '\t' | '\r' | '\n') }

fn first_missing_from_font(text: Str) -> Char? {
  claim (result is none) == is_printable(text)

  for at, byte in text.bytes {
    is_line_break = byte == '\n' or (byte == '\r' and text.get(at + 1) == '\n')
    if is_line_break or font.has(Char(byte)) { continue }
    (character, _) = text.bytes.decode_char(at) else panic("only ASCII comes before this byte")
    return character
  }

  none
}

fn Design.check_boxes(self, noun: Str, boxes: [Rect]) {
  label = Rect(0, 0, @width.units, @height.units)
  for i, box in boxes {
    if not label.contains(box) {
      fail Mistake { message: "{noun} {i + 1} runs off the label" }
    }

    if boxes[..i].find_where(other => other.overlaps(box)) is some(earlier) {
      fail Mistake { message: "{noun} {i + 1} overlaps {noun} {earlier + 1}" }
    }
  }
}

fn Design.check_dividers(self) {
  for i, divider in @dividers {
    Divider { x, y, width, height } = divider
    if width <= 0 or height <= 0 {
      fail Mistake { message: "divider {i + 1} needs a width and a height above 0" }
    }

    if x < 0 or y < 0 or width > @width - x or height > @height - y {
      fail Mistake { message: "divider {i + 1} runs off the label" }
    }
  }
}

// A label's design, as its JSON file gives it. It's in millimeters, and knows of no printer.
import json { Json }
import ./divider { Divider }
import ./geometry { Rect }
import ./printer { Length, Millimeters, Printer }
import ./text_flow { Align }

// x and y are measured from the label's top left corner.
pub data Area { x: Length, y: Length, width: Length, height: Length }

pub type Kind = bar | square

// The box is for the code and its margins, and nothing else is printed there. A label is rejected
// if the code gets a module under `min_module`.
pub data Code { kind: Kind, box: Area, data: Text, min_module: Length? = none }

// The box may overlap those of codes. `size` is the greatest height for a capital letter, and a
// label is rejected if its capitals come out under `min_size`.
pub data TextBlock {
  box: Area,
  text: Text,
  size: Length? = none,
  min_size: Length? = none,
  align: Align = :left,
}

pub data Design {
  width: Length,
  height: Length,
  codes: List<Code> = [],
  texts: List<TextBlock> = [],
  dividers: List<Divider> = [],
}

pub Design is Json

// Something that would be wrong on any printer.
pub data Mistake { message: Text }

pub Mistake is Shown {
  fn text(self) -> Text { @message }
}

fn Area.nanometers(self) -> Rect { Rect(@x.units, @y.units, @width.units, @height.units) }

pub fn Area.dots(self, printer: Printer) -> Rect {
  // A box keeps just the dots that are wholly inside it.
  spec dot = printer.dot.ticks
  claim every x: Int {
    every y: Int {
      result.has(x, y)
        == (printer.ticks_in(@x) <= x * dot
          and (x + 1) * dot <= printer.ticks_in(@x) + printer.ticks_in(@width)
          and printer.ticks_in(@y) <= y * dot
          and (y + 1) * dot <= printer.ticks_in(@y) + printer.ticks_in(@height))
    }
  }

  Rect { x: printer.dots_within(@x, @width), y: printer.dots_within(@y, @height) }
}

pub spec fn share_space(a: Area, b: Area) -> Bool {
  max(a.x.units, b.x.units) < min(a.x.units + a.width.units, b.x.units + b.width.units)
    and max(a.y.units, b.y.units) < min(a.y.units + a.height.units, b.y.units + b.height.units)
}

pub spec fn Design.codes_are_apart(self) -> Bool {
  every i, code in @codes {
    every j in 0..i { not share_space(@codes[j].box, code.box) }
  }
}

// Whether the code holds more than spaces, tabs and line breaks.
pub spec fn Code.has_data(self) -> Bool {
  any byte in @data.bytes { byte is not ' ' | '\t' | '\r' | '\n' }
}

spec fn Design.has_on_it(self, box: Area) -> Bool {
  box.x.units + box.width.units <= @width.units and box.y.units + box.height.units <= @height.units
}

spec fn is_part_of(from: Millimeters, size: Millimeters, whole: Length) -> Bool {
  0 <= from.units < from.units + size.units <= whole.units
}

// Whether every box and divider is on the label, and each box is apart from those of its own kind.
pub spec fn Design.is_well_placed(self) -> Bool {
  @codes_are_apart()
    and (every code in @codes { @has_on_it(code.box) })
    and (every i, block in @texts {
      @has_on_it(block.box) and every j in 0..i { not share_space(@texts[j].box, block.box) }
    })
    and every divider in @dividers {
      is_part_of(divider.x, divider.width, @width)
        and is_part_of(divider.y, divider.height, @height)
    }
}

pub fn Design.check_places(self) {
  claim if succeeds { @is_well_placed() }

  @check_boxes("code", @codes.map(code => code.box.nanometers()))
  @check_boxes("text", @texts.map(block => block.box.nanometers()))
  @check_dividers()
}

fn Design.check_boxes(self, noun: Str, boxes: [Rect]) {
  label = Rect(0, 0, @width.units, @height.units)
  for i, box in boxes {
    if not label.contains(box) {
      fail Mistake { message: "{noun} {i + 1} runs off the label" }
    }

    if boxes[..i].find_where(other => other.overlaps(box)) is some(earlier) {
      fail Mistake { message: "{noun} {i + 1} overlaps {noun} {earlier + 1}" }
    }
  }
}

fn Design.check_dividers(self) {
  for i, divider in @dividers {
    Divider { x, y, width, height } = divider
    if width <= 0 or height <= 0 {
      fail Mistake { message: "divider {i + 1} needs a width and a height above 0" }
    }

    if x < 0 or y < 0 or width > @width - x or height > @height - y {
      fail Mistake { message: "divider {i + 1} runs off the label" }
    }
  }
}

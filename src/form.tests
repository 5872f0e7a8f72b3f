import ./design { Area, Code, Kind }
import ./divider { Divider }
import ./printer { Length }
import ./samples { area }

fn parse(source: [u8], values: Values = Map()) -> Design { Form.parse(source).fill(values) }

fn check_for_names(source: [u8], names: [Text]) { Form.parse(source).check_for_names(names) }

fn with_codes_at(lefts: [Str]) -> Text {
  codes = lefts.map(x => {
    box = "\{\"x\": {x}, \"y\": 0, \"width\": 10, \"height\": 10}"
    "\{\"kind\": \"square\", \"data\": \"a\", \"box\": {box}}"
  })

  "\{\"width\": 20, \"height\": 10, \"codes\": [{codes.join(",")}]}"
}

test "boxes may touch each other and the label's edge, but not cross them" {
  expect parse(with_codes_at(["0", "10"])).codes.size == 2
  expect parse(with_codes_at(["0", "9.999999"])) fails Mistake { message: "code 2 overlaps code 1" }

  expect parse(with_codes_at(["10.000001"])) fails Mistake { message: "code 1 runs off the label" }
}

test "a misspelled field isn't skipped" {
  expect parse(`{"width": 1, "height": 1, "code": []}`) fails json.Error { .. }
}

test "a number that isn't JSON is a mistake in the whole file, and is reported by its place" {
  source = `{"width": 1, "height": 1, "dividers": [{"x": NUMBER}]}`
  expect parse(source.replace("NUMBER", each("NaN", ".5"))) fails json.Error { offset, .. }
    and offset == source.find_bytes("NUMBER")
}

test "a text is aligned to the left and has no size, unless it says otherwise" {
  design = parse(`
    {"width": 9, "height": 9, "texts": [
      {"text": "a", "box": {"x": 1, "y": 2, "width": 3, "height": 4}}]}
    `)
  box = Area { x: 1, y: 2, width: 3, height: 4 }
  expect design.texts == [TextBlock { box, text: "a", size: none, align: :left }]
}

test "text that the font can't show is refused" {
  source = `
    {"width": 9, "height": 9, "texts": [
      {"text": "{name}", "box": {"x": 0, "y": 0, "width": 9, "height": 9}}]}
    `
  expect parse(source, Map.of_pairs([("name", "a\r\nb")])).texts[0].text == "a\r\nb"
  names = [("Zoë", "00EB"), ("a\tb", "0009"), ("a\rb", "000D"), ("\u{feff}\na", "FEFF")]
  for (name, code_point) in names {
    expect parse(source, Map.of_pairs([("name", name)])) fails Mistake { message }
      and message == "text 1 has U+{code_point}, which isn't in the font"
  }
}

type Place = Int where 0 <= it <= 3

fn area_in_nanometers(x: Int, y: Int, width: Int, height: Int) -> Area {
  area(Length.units(x), Length.units(y), Length.units(width), Length.units(height))
}

// The plain version marks each square nanometer of a label that's 5 by 4.
fn are_on_label_and_apart(boxes: [Area]) -> Bool {
  var taken = Set<(Int, Int)>()
  for box in boxes {
    (right, bottom) = ((box.x + box.width).units, (box.y + box.height).units)
    if right > 5 or bottom > 4 { return false }
    for x in box.x.units..right {
      for y in box.y.units..bottom {
        if taken.has((x, y)) { return false }
        taken.add((x, y))
      }
    }
  }

  true
}

type Boxes = List<(Place, Place, Place, Place)> where it.size <= 3

test "a design is taken just when its boxes are on the label, and apart from their own kind" (
  code_boxes: Boxes,
  text_boxes: Boxes,
) {
  for_codes = code_boxes.map(((x, y, width, height)) => area_in_nanometers(x, y, width, height))
  for_texts = text_boxes.map(((x, y, width, height)) => area_in_nanometers(x, y, width, height))
  design = Design {
    width: Length.units(5),
    height: Length.units(4),
    codes: for_codes.map(box => Code { kind: :bar, box, data: " a" }),
    texts: for_texts.map(box => TextBlock { box, text: "" }),
  }

  if are_on_label_and_apart(for_codes) and are_on_label_and_apart(for_texts) {
    expect parse(json.encode(design)) == design
  } else {
    expect parse(json.encode(design)) fails Mistake { .. }
  }
}

test "every code and text is filled in and checked, and not just the first" {
  box = area(0, 0, 0, 0)
  source = json.encode(Design {
    width: 1,
    height: 1,
    codes: [Code { kind: :bar, box, data: `{a}` }, Code { kind: :square, box, data: `{b}` }],
    texts: [TextBlock { box, text: `{a}` }, TextBlock { box, text: "one\n" + `{c}` }],
  })

  var values: Values = Map.of_pairs([("a", "1"), ("b", " é\n")])
  expect parse(source, values) fails Mistake {
    message: `text 2 needs {c}, which isn't in the data`,
  }

  values["c"] = "~"
  design = parse(source, values)
  expect design.codes.map(code => code.data) == ["1", " é\n"]
  expect design.texts.map(block => block.text) == ["1", "one\n~"]

  values["c"] = "\u{7f}"
  expect parse(source, values) fails Mistake {
    message: "text 2 has U+007F, which isn't in the font",
  }

  values["b"] = ""
  expect parse(source, values) fails Mistake { message: "code 2 has no data" }
}

test "a code is refused just if it's blank once it's filled in, and is never trimmed" {
  blanks = ["", " ", "\t", "\r", "\n"]
  others = ["0", "\0", "\u{b}", "\u{c}", "\u{a0}", "\u{200b}", "\u{feff}"]
  (fixed, value) = (each(blanks[..] + others), each(blanks[..] + others))
  code = Code { kind: each(Kind.all), box: area(0, 0, 0, 0), data: `{a}` + fixed + `{a}` }
  source = json.encode(Design { width: 1, height: 1, codes: [code] })
  values: Values = Map.of_pairs([("a", value)])
  if blanks.has(fixed) and blanks.has(value) {
    expect parse(source, values) fails Mistake { message: "code 1 has no data" }
  } else {
    expect parse(source, values).codes[0].data == value + fixed + value
  }
}

test "a design is refused for its names just if no values would do" {
  parts = ["", " ", "a", "\r", "\n", "é", `{`, `{x}`, `{y}`]
  (template, box) = (each(parts) + each(parts), area(0, 0, 0, 0))
  for design in [
    Design { width: 1, height: 1, codes: [Code { kind: :bar, box, data: template }] },
    Design { width: 1, height: 1, texts: [TextBlock { box, text: template }] },
  ] {
    source = json.encode(design)
    has_good_value = parts.any(value => {
      _ = parse(source, Map.of_pairs([("x", value)])) catch _ { return false }
      true
    })

    if has_good_value {
      expect check_for_names(source, ["x"]) succeeds
    } else {
      expect check_for_names(source, ["x"]) fails Mistake { .. }
    }
  }
}

// No value does better than a line feed and a letter, which isn't blank, can be printed, and even
// completes a CR before it.
test "a design is refused for its names with the mistake that the best value would meet" {
  parts = ["", " ", "\r", "\n", "é", "\t", `{`, `}`, `{{`, `{x}`, `{y}`]
  (start, box) = (each(parts) + each(parts), area(0, 0, 0, 0))
  for template in parts.flat_map(third => parts.map(fourth => start + third + fourth)) {
    for design in [
      Design { width: 1, height: 1, codes: [Code { kind: :bar, box, data: template }] },
      Design { width: 1, height: 1, texts: [TextBlock { box, text: template }] },
    ] {
      form = Form.parse(json.encode(design))
      _ = (copy form).fill(Map.of_pairs([("x", "\na")])) catch mistake {
        expect form.check_for_names(["x"]) fails Mistake { message } and message == mistake.message
        continue
      }

      expect form.check_for_names(["x"]) succeeds
    }
  }
}

test "mistakes are reported in order: places, codes, texts, and then least sizes" {
  box = area(0, 0, 0, 0)
  var design = Design {
    width: 1,
    height: 1,
    codes: [Code { kind: :bar, box, data: " " }, Code { kind: :bar, box, data: `{` }],
    texts: [
      TextBlock { box, text: "a", size: 1, min_size: 2 },
      TextBlock { box, text: "é" },
      TextBlock { box, text: `é{y}{` },
    ],
    dividers: [Divider { x: 0, y: 0, width: 0, height: 1 }],
  }

  expect_mistake(design, "divider 1 needs a width and a height above 0")
  design.dividers.clear()
  expect_mistake(design, "code 1 has no data")
  design.codes[0].data = `{x}`
  expect_mistake(design, "code 2 has a stray brace. To print one, double it")
  design.codes[1].data = "a"
  expect_mistake(design, "text 2 has U+00E9, which isn't in the font")
  design.texts[1].text = `{x}`
  expect_mistake(design, `text 3 needs {y}, which isn't in the data`)
  design.texts[2].text = "a"
  expect_mistake(design, "text 1 has a min_size above its size")
}

// The same mistake has to stop a single label and a run.
fn expect_mistake(design: Design, expected: Str) {
  source = json.encode(design)
  expect parse(source, Map.of_pairs([("x", "a")])) fails Mistake { message } and message == expected
  expect check_for_names(source, ["x"]) fails Mistake { message } and message == expected
}

fn with_dividers(dividers: [Divider]) -> Text {
  json.encode(Design { width: 8, height: 12, dividers })
}

const corner = Divider { x: 1, y: 10, width: 7, height: 2 }

test "dividers may reach the label's edges, and cross each other" {
  dividers = [corner, corner, Divider { x: 0, y: 0, width: 0.000001, height: 12 }]
  expect parse(with_dividers(dividers)).dividers == dividers
}

test "the first divider that has no size, or is off the label, is named" {
  (no_size, off) = ("needs a width and a height above 0", "runs off the label")
  (bad, problem) = each(
    (Divider { ..corner, width: 0 }, no_size),
    (Divider { ..corner, height: 0 }, no_size),
    (Divider { ..corner, width: -1 }, no_size),
    (Divider { ..corner, width: 7.000001 }, off),
    (Divider { ..corner, y: 10.000001 }, off),
    (Divider { ..corner, x: -0.000001 }, off),
    (Divider { ..corner, y: -9_000_000_000_000 }, off),
    (Divider { ..corner, x: 9_000_000_000_000, width: 9_000_000_000_000 }, off),
  )
  later = each(Divider { ..corner, height: 0 }, Divider { ..corner, x: -1 })
  expect parse(with_dividers([corner, bad, later])) fails Mistake { message }
    and message == "divider 2 {problem}"
}

fn problem_with(source: Str) -> Text? {
  _ = parse(source) catch e { return "{e}" }
  none
}

test "whatever is wrong with a field, its divider, code or text is named, counting from 1" {
  numbers = `"x": 1, "y": 2, "width": 3, "height": 4`
  (noun, good) = each(
    ("divider", `{NUMBERS}`),
    ("code", `{"kind": "bar", "data": "a", "box": {NUMBERS}}`),
    ("text", `{"text": "a", "box": {NUMBERS}}`),
  )
  (name, value) = each((`"x"`, "1"), (`"y"`, "2"), (`"width"`, "3"), (`"height"`, "4"))
  field = "{name}: {value}"
  wrong = ["1e30", "-1e30", "1e-7", "0.1234567", "-1", "99", `"a"`, "null", "true", "[]", `{}`]
  mistakes = wrong.map(text => numbers.replace(field, "{name}: {text}")) + [
    "{numbers}, {field}",
    "{numbers}, \"depth\": 1",
    numbers.replace("{field}, ", "").replace(", {field}", ""),
  ]

  number = each(1, 2, 11)
  for mistake in mistakes {
    items = List.filled_by(12, i => {
      apart = numbers.replace(`"y": 2`, "\"y\": {10 + 5 * i}")
      good.replace("NUMBERS", if i + 1 == number { mistake } else { apart })
    })

    source = "\{\"width\": 9, \"height\": 90, \"{noun}s\": [{items.join(", ")}]}"
    expect problem_with(source) is some(problem)
      and problem.replace(":", "").starts_with("{noun} {number} ")
      and not problem.contains("[")
  }
}

fn with_codes_at(lefts: [Str]) -> Text {
  codes = lefts.map(x => {
    box = "\{\"x\": {x}, \"y\": 0, \"width\": 10, \"height\": 10}"
    "\{\"kind\": \"square\", \"data\": \"a\", \"box\": {box}}"
  })

  "\{\"width\": 20, \"height\": 10, \"codes\": [{codes.join(",")}]}"
}

test "boxes may touch each other and the label's edge, but not cross them" {
  expect Design.parse(with_codes_at(["0", "10"])).codes.size == 2
  expect Design.parse(with_codes_at(["0", "9.999999"])) fails Mistake {
    message: "code 2 overlaps code 1",
  }

  expect Design.parse(with_codes_at(["10.000001"])) fails Mistake {
    message: "code 1 runs off the label",
  }
}

test "a misspelled field isn't skipped" {
  expect Design.parse(`{"width": 1, "height": 1, "code": []}`) fails json.Error { .. }
}

test "text that the font can't show is refused" {
  source = `
    {"width": 9, "height": 9, "texts": [
      {"text": "{name}", "box": {"x": 0, "y": 0, "width": 9, "height": 9}}]}
    `
  expect Design.parse(source, Map.of_pairs([("name", "a\r\nb")])).texts[0].text == "a\r\nb"
  for (name, code_point) in [("Zoë", "00EB"), ("a\tb", "0009"), ("a\rb", "000D")] {
    expect Design.parse(source, Map.of_pairs([("name", name)])) fails Mistake { message }
      and message == "text 1 has U+{code_point}, which isn't in the font"
  }
}

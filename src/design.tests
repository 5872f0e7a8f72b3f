fn with_codes_at(lefts: [Str]) -> Text {
  codes = lefts.map(x => {
    box = "\{\"x\": {x}, \"y\": 0, \"width\": 10, \"height\": 10}"
    "\{\"kind\": \"square\", \"data\": \"a\", \"box\": {box}}"
  })

  "\{\"width\": 20, \"height\": 10, \"codes\": [{codes.join(",")}]}"
}

test "boxes may touch each other and the label's edge, but not cross them" {
  expect Design.parse(with_codes_at(["0", "10"])).codes.size == 2
  expect Design.parse(with_codes_at(["0", "9.999999"])) fails Mistake {
    message: "code 2 overlaps code 1",
  }

  expect Design.parse(with_codes_at(["10.000001"])) fails Mistake {
    message: "code 1 runs off the label",
  }
}

test "a misspelled field isn't skipped" {
  expect Design.parse(`{"width": 1, "height": 1, "code": []}`) fails json.Error { .. }
}

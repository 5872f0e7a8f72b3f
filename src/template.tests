const sample: Values = Map.of_pairs([("sku", "A-1"), ("größe", `{sku}`)])

test "names are replaced once, and doubled braces are kept" {
  expect fill(`{sku}/{größe}é`, sample) == `A-1/{sku}é`
  expect fill(`{{{sku}}} {{sku}}`, sample) == `{A-1} {sku}`
  expect fill("", sample) == ""
}

test "a missing value or a stray brace is an error" {
  expect fill(`{lot}`, sample) fails :no_value("lot")
  expect fill(each(`{sku`, `sku}`, `{`, `{sku}}`), sample) fails :stray_brace
}

test "any text can be written by doubling its braces" (text: Text) {
  expect fill(text.replace(`{`, `{{`).replace(`}`, `}}`), sample) == text
}

test "the fixed text is cut at each name, and a mistake is found as it is when filling" {
  names: Set<Text> = Set.of(["a"])
  expect fixed_stretches("", names) == [""]
  expect fixed_stretches(`x{{{a}{a}}}y`, names) == [`x{{`, "", `}}y`]
  expect fixed_stretches(`{b}{`, names) fails :no_value("b")
  expect fixed_stretches(`{a}}{b}`, names) fails :stray_brace
}

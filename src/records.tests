fn problem_with(source: [u8]) -> Text? {
  _ = Table.parse(source) catch e { return "{e}" }
  none
}

test "a byte-order mark and empty lines are skipped, but still count as lines" {
  source = "\u{feff}\nbin,note\r\n A ,José\r\n\r\n\",\",\"two\r\n\nlines\"\n\"\"\"\",\n,"
  expect Table.parse(source) == Table {
    columns: ["bin", "note"],
    records: [
      Record(1, 3, [" A ", "José"]),
      Record(2, 5, [",", "two\r\n\nlines"]),
      Record(3, 8, ["\"", ""]),
      Record(4, 9, ["", ""]),
    ],
  }
}

test "a line that only looks empty is a record" {
  expect Table.parse("a\n\"\"\n\n \n\n").records.map(record => record.cells()[0]) == ["", " "]
}

test "a broken row is refused with its line" {
  row: Str = each("1", "1,2,", "\"1\n\"", "1,\"2\n\n", "1,2\"", "1,\"2\"3", "1,2\r3")
  expect problem_with("a,b\n\"x\ny\",z\n\n{row}\n5,6\n") is some(problem)
    and problem.contains("on line 5")
}

test "text that isn't UTF-8 is refused with its line" {
  expect problem_with(concat(["a\nb\nJos", [u8(0xe9)], "\n"])) == "the text isn't UTF-8, on line 3"
}

test "a name can't be repeated, unless it's empty" {
  expect problem_with("a,b,\"a\"\n1,2,3") == `two columns are named "a"`
  expect problem_with(",a,\"\",\n1,2,3,4") is none
  expect problem_with("a, , \n1,2,3") == `two columns are named " "`
  expect problem_with("a,A, a,\n1,2,3,4") is none
}

test "a table needs a record" {
  expect problem_with(each("", "\u{feff}", "\n\n", "a,b", "a\r\n\r\n"))
    == "the table has no records"
}

test "a record's values go by the names of their columns" {
  record = Record(1, 2, [" 1", ""])
  expect record.values(["b", "a"]) == Map.of_pairs([("a", ""), ("b", " 1")])
}

test "a column with an empty name gives no value" {
  record = Record(1, 2, ["x", "1", "y"])
  expect record.values(["", "a", ""]) == Map.of_pairs([("a", "1")])
}

type Part = Int where 0 <= it < 9
type Width = Int where 1 <= it <= 3

fn cell_of(parts: [Part]) -> Text {
  parts.map(part => ["a", ",", "\"", "\r", "\n", " ", "=", "é", "\u{feff}"][part]).join("")
}

test "a table that's written reads back with the same cells" (
  name: List<Part>,
  rows: List<[List<Part>; 3]>,
  width: Width,
) {
  columns = List.filled_by(width, i => cell_of(name) + "x".repeat(i))
  cells = rows.map(row => row[..width].map(cell_of)) + [List.filled(width, cell_of([]))]
  records = cells.map(row => Record(1, 1, row))
  var written = List<u8>()
  Table { columns, records }.write_csv(bytes => written.extend(bytes))
  found = Table.parse(written)
  expect found.columns == columns and found.records.map(record => record.cells()) == cells
}

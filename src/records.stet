// A table of data in CSV, with a record for each label of a run.
import csv
import ./template { Values }

// Records are numbered from 1, and `line` is where one begins in its file.
pub data Record { number: Int, line: Int, cells: List<Text> }

pub data Table { columns: List<Text>, records: List<Record> }

pub type TableError = not_utf8(line: Int) | repeated_column(name: Text) | no_records

pub TableError is Shown {
  fn text(self) -> Text {
    match self {
      :not_utf8(line) => "the text isn't UTF-8, on line {line}"
      :repeated_column(name) => "two columns are named \"{name}\""
      :no_records => "the table has no records"
    }
  }
}

// A column with an empty name, as spreadsheets export, is only kept for the rejects.
pub fn names_of(columns: [Text]) -> List<Text> { columns.filter(name => not name.is_empty()) }

pub fn Table.parse(source: [u8]) -> Table {
  if source.find_invalid_utf8() is some(at) {
    fail TableError.not_utf8(1 + source[..at].count(byte => byte == '\n'))
  }

  // `csv.named_reader` wouldn't say which name was repeated.
  var reader = csv.reader(source.utf8() else panic("no byte is invalid"), ',')
  if not reader.next() { fail TableError.no_records }
  columns = copy reader.row
  var names = Set<Text>()
  for name in names_of(columns) {
    if names.has(name) { fail TableError.repeated_column(name) }
    names.add(name)
  }

  var records = List<Record>()
  while reader.next() {
    if reader.row.size != columns.size {
      fail csv.ParseError { line: reader.line, kind: :wrong_cell_count }
    }

    records.push(Record { number: records.size + 1, line: reader.line, cells: reader.row })
  }

  if records.is_empty() { fail TableError.no_records }
  Table { columns, records }
}

pub fn Table.to_csv(self) -> Text {
  var text = ""
  csv.add_exact_row(edit text, @columns, ',')
  for record in @records { csv.add_exact_row(edit text, record.cells, ',') }
  text
}

// Returns the record as it would be given alone.
pub fn Record.values(self, columns: [Text]) -> Values {
  var values: Values = Map()
  for i, name in columns {
    if not name.is_empty() { values[name] = @cells[i] }
  }

  values
}

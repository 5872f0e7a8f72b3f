// A table of data in CSV, with a record for each label of a run.
import csv
import ./template { Values }

// Records are numbered from 1, and `line` is where one begins in its file.
// A cell that's kept by itself takes about 45 bytes, even if it's empty. So a record's cells are
// kept as one row of CSV, which its copies share.
pub type Record { pub readonly number: Int, pub readonly line: Int, row: Frozen<Text> }

pub fn Record.new(number: Int, line: Int, cells: [Text]) -> Record {
  Record { number, line, row: Frozen.of(row_of(cells)) }
}

fn row_of(cells: [Text]) -> Text {
  var row = ""
  csv.add_exact_row(edit row, cells, ',')
  row
}

fn Record.cells(self) -> List<Text> {
  var rows = csv.rows(@row.value, ',') catch _ { panic("a row that was written can be read") }
  rows.remove(0)
}

pub data Table { columns: List<Text>, records: List<Record> }

pub type TableError = not_utf8(line: Int) | repeated_column(name: Text) | no_records

pub TableError is Shown {
  fn text(self) -> Text {
    match self {
      :not_utf8(line) => "the text isn't UTF-8, on line {line}"
      :repeated_column(name) => "two columns are named \"{name}\""
      :no_records => "the table has no records"
    }
  }
}

// A column with an empty name, as spreadsheets export, is only kept for the rejects.
pub fn names_of(columns: [Text]) -> List<Text> { columns.filter(name => not name.is_empty()) }

pub fn Table.parse(source: [u8]) -> Table {
  if source.find_invalid_utf8() is some(at) {
    fail TableError.not_utf8(1 + source[..at].count(byte => byte == '\n'))
  }

  // `csv.named_reader` wouldn't say which name was repeated.
  var reader = csv.reader(source.utf8() else panic("no byte is invalid"), ',')
  if not reader.next() { fail TableError.no_records }
  columns = copy reader.row
  var names = Set<Text>()
  for name in names_of(columns) {
    if names.has(name) { fail TableError.repeated_column(name) }
    names.add(name)
  }

  var records = List<Record>()
  while reader.next() {
    if reader.row.size != columns.size {
      fail csv.ParseError { line: reader.line, kind: :wrong_cell_count }
    }

    records.push(Record(records.size + 1, reader.line, reader.row))
  }

  if records.is_empty() { fail TableError.no_records }
  Table { columns, records }
}

pub fn Table.write_csv<E>(self, add: fn([u8]) fails E) {
  add(row_of(@columns))
  for record in @records { add(record.row.value) }
}

// Returns the record as it would be given alone.
pub fn Record.values(self, columns: [Text]) -> Values {
  cells = @cells()
  var values: Values = Map()
  for i, name in columns {
    if not name.is_empty() { values[name] = cells[i] }
  }

  values
}

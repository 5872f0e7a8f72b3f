// Reads the files that the options name. Whatever is wrong with one is bad input.
import cli
import io
import json
import ./batch { Batch }
import ./design { Design }
import ./failure { Failure, bad_input }
import ./form { Form }
import ./options { Options }
import ./records { Table, names_of }
import ./template { Values }

fn mistake_in(name: Str, problem: Str) -> Failure { bad_input("{name}: {problem}") }

fn read_input(file: cli.FileOrDash) -> List<u8> {
  io.reader_or_stdin(file.path()).read_all() catch e { fail bad_input(e.unquoted()) }
}

pub fn read_values(data: cli.FileOrDash?) -> Values {
  file = data else return Map()
  source = read_input(file)
  json.decode_strict<Values>(source) catch e {
    // The error's own text hides the names in a map, in case it goes to a log.
    problem = if e.path.is_empty() { "{e}" } else { "\"{e.path}\": {e.reason}" }
    fail mistake_in(file.text(), problem)
  }
}

fn read_form(file: cli.File) -> Form {
  source = io.read(file.path()) catch e { fail bad_input(e.unquoted()) }
  Form.parse(source) catch e { fail mistake_in(file.text(), "{e}") }
}

pub fn read_design(file: cli.File, values: Values) -> Design {
  form = read_form(file)
  form.fill(values) catch e { fail mistake_in(file.text(), "{e}") }
}

pub fn read_table(file: cli.FileOrDash) -> Table {
  source = read_input(file)
  Table.parse(source) catch e { fail mistake_in(file.text(), "{e}") }
}

pub fn read_batch(options: Options, columns: [Text]) -> Batch {
  claim if succeeds {
    result.columns == columns
      and result.printer == options.printer()
      and result.turn == options.turn
  }

  form = read_form(options.design)
  form.check_for_names(names_of(columns)) catch e { fail mistake_in(options.design.text(), "{e}") }
  Batch { form, columns, printer: options.printer(), turn: options.turn }
}

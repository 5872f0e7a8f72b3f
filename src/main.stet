// The command. This is the only module that reads or writes anything.
import cli
import file_details
import io
import json
import system
import ./batch { Batch }
import ./bitmap { Bitmap }
import ./design { Design }
import ./form { Form }
import ./geometry { Turn }
import ./label { Label, render }
import ./printer { Dot, DotSize, Dpi, Length, Printer }
import ./records { Record, Table, names_of }
import ./template { Values }

pub type Format = pbm | raw

// Lays out a label on a printer's dot grid, and writes it as packed one-bit rows.
data Options {
  design: cli.File,        // the label's design, in JSON
  data: cli.FileOrDash?,   // a JSON object of strings, for the design's {names}
  table: cli.FileOrDash?,  // a CSV table with a record for each label, in place of DATA
  dot: DotSize?,           // the width of one of the printer's dots
  dpi: Dpi?,               // its dots to an inch, in place of --dot
  spread: Length,          // how far ink creeps past each edge of a dot
  turn: Turn = 0,          // turn the label clockwise by 0, 90, 180 or 270
  format: Format = :pbm,   // raw is the rows alone, and pbm puts their size in front
  out: cli.File?,          // where to write the label, if not to standard output
  rejects: cli.File?,      // where to set aside the records that fail, so that the rest are printed
}
  where (dot is none) != (dpi is none), "give just one of --dot and --dpi",
    data is none or table is none, "give just one of DATA and --table",
    rejects is none or table is not none, "--rejects needs --table"

Options is cli.Cli {
  design as "DESIGN"
  data as "DATA"
  table as "--table FILE"
  dot as "--dot MM"
  dpi as "--dpi N"
  spread as "--spread MM"
  turn as "--turn DEGREES"
  format as "--format"
  out as "-o --out FILE"
  rejects as "--rejects FILE"
}

fn Options.printer(self) -> Printer {
  claim result.spread == @spread
  claim if @dot is some(size) { result.dot.ticks == result.ticks_in(size) }
  claim if @dpi is some(dpi) { dpi * result.dot.ticks == result.ticks_in(25.4) }

  if @dpi is some(dpi) { return Printer { dot: Dot.at_dpi(dpi), spread: @spread } }
  Printer { dot: Dot(@dot else panic("there's a dot if there's no dpi")), spread: @spread }
}

pub proof fn dot_and_dpi_give_the_same_printer(a: Options, b: Options, size: DotSize, dpi: Dpi) {
  require a.dot == size and b.dpi == dpi and dpi * size.units == 25_400_000 and a.spread == b.spread
  claim a.printer() == b.printer()
}

// What became of the labels, once the command has done its job and given its report.
table Outcome | exit_code: u8 {
  printed     | 0
  rejected    | 1
  set_aside   | 4
}

// Why the command couldn't do its job.
table Fault     | exit_code: u8 {
  bad_input     | 2
  output_failed | 3
}

data Failure { fault: Fault, message: Text }

fn bad_input(message: Str) -> Failure { Failure { fault: :bad_input, message } }

fn output_failed(e: io.Error) -> Failure {
  Failure { fault: :output_failed, message: e.unquoted() }
}

fn read_input(file: cli.FileOrDash) -> List<u8> {
  io.reader_or_stdin(file.path()).read_all() catch e { fail bad_input(e.unquoted()) }
}

fn read_values(data: cli.FileOrDash?) -> Values {
  file = data else return Map()
  source = read_input(file)
  json.decode_strict<Values>(source) catch e {
    // The error's own text hides the names in a map, in case it goes to a log.
    problem = if e.path.is_empty() { "{e}" } else { "\"{e.path}\": {e.reason}" }
    fail mistake_in(file.text(), problem)
  }
}

fn mistake_in(name: Str, problem: Str) -> Failure { bad_input("{name}: {problem}") }

fn read_form(file: cli.File) -> Form {
  source = io.read(file.path()) catch e { fail bad_input(e.unquoted()) }
  Form.parse(source) catch e { fail mistake_in(file.text(), "{e}") }
}

fn read_design(file: cli.File, values: Values) -> Design {
  form = read_form(file)
  form.fill(values) catch e { fail mistake_in(file.text(), "{e}") }
}

fn read_table(file: cli.FileOrDash) -> Table {
  source = read_input(file)
  Table.parse(source) catch e { fail mistake_in(file.text(), "{e}") }
}

fn read_batch(options: Options, columns: [Text]) -> Batch {
  claim if succeeds {
    result.columns == columns
      and result.printer == options.printer()
      and result.turn == options.turn
  }

  form = read_form(options.design)
  form.check_for_names(names_of(columns)) catch e { fail mistake_in(options.design.text(), "{e}") }
  Batch { form, columns, printer: options.printer(), turn: options.turn }
}

// Where there's no path, the standard stream is used, and it may be redirected to the same file.
fn refuse_to_overwrite(input: Path?, out: Path?, option: Str) {
  found_output = io.stat(out else "/dev/stdout") catch e { fail output_failed(e) }
  found_input = io.stat(input else "/dev/stdin") catch e { fail bad_input(e.unquoted()) }
  (some(target), some(source)) = (found_output, found_input) else return

  // A terminal or a socket carries data both ways, and loses nothing by it.
  if target.kind is :char_device | :socket { return }
  if target.is_same_file(source) {
    subject = if out is none { "standard output is" } else { "{option} names" }
    fail bad_input("{subject} one of the inputs")
  }
}

// Neither has to exist yet, and either may be a link to a file that doesn't. `io.exists` would
// count such a link, and `io.is_within` wouldn't follow it.
fn lead_to_one_file(a: Path, b: Path) -> Bool {
  if io.stat(a) is not none or io.stat(b) is not none { return io.is_same_file(a, b) }
  (first, second) = (file_details.resolve_link(a), file_details.resolve_link(b))
  io.is_within(first, second) and io.is_within(second, first)
}

fn check_outputs(options: Options) {
  out = options.out?.path()
  refuse_to_overwrite_inputs(options, out, "--out")

  rejects = options.rejects?.path() else return
  refuse_to_overwrite_inputs(options, rejects, "--rejects")
  is_shared = lead_to_one_file(rejects, out else "/dev/stdout") catch e { fail output_failed(e) }
  if is_shared {
    other = if out is none { "standard output" } else { "--out" }
    fail bad_input("--rejects names the same file as {other}")
  }
}

fn refuse_to_overwrite_inputs(options: Options, out: Path?, option: Str) {
  refuse_to_overwrite(options.design.path(), out, option)
  if (options.data else options.table) is some(file) {
    refuse_to_overwrite(file.path(), out, option)
  }
}

// What's written for a label, whether it's alone or in a run.
spec fn bytes_of(bitmap: Bitmap, format: Format) -> [u8] {
  header = if format is :pbm { "P4\n{bitmap.width} {bitmap.height}\n".bytes } else { [] }
  header + bitmap.bytes
}

// It isn't joined to the rows, since that would copy a label that may be very large.
fn header_of(bitmap: Bitmap, format: Format) -> Text {
  claim result.bytes + bitmap.bytes == bytes_of(bitmap, format)

  if format is :pbm { bitmap.pbm_header() } else { "" }
}

fn write_rows(bitmap: Bitmap, format: Format, out: Path?) {
  // A file gets its bytes from the same closure, but a proof can't follow them there.
  claim if succeeds and out is none { io.printed() == bytes_of(bitmap, format) }
  claim before io.save_or_print(path, _) { path == out }
  claim if succeeds { io.save_or_print returned _ }

  io.save_or_print(out, add => {
    add(header_of(bitmap, format))
    add(bitmap.bytes)
  }) catch e {
    fail output_failed(e)
  }
}

// What's written for a record, if it passes.
spec fn bytes_for(batch: Batch, record: Record, format: Format) -> [u8] {
  opaque
  if batch.label(record) returns label { bytes_of(label.bitmap, format) } else { [] }
}

fn bitmap_for(batch: Batch, record: Record) -> Bitmap {
  claim every format: Format { bytes_of(result, format) == bytes_for(batch, record, format) }

  label = batch.label(record) catch _ { panic("only good records are written") }
  label.bitmap
}

// Each label is made and scanned again as it's written, so that only one is in memory at a time.
fn write_labels(batch: Batch, records: [Record], format: Format, out: Path?) {
  claim if succeeds and out is none {
    io.printed() == records.flat_map(record => bytes_for(batch, record, format))
  }

  claim before io.save_or_print(path, _) { path == out }
  claim if succeeds { io.save_or_print returned _ }

  io.save_or_print(
    out,
    add => for record in records {
      bitmap = bitmap_for(batch, record)
      add(header_of(bitmap, format))
      add(bitmap.bytes)
    },
  ) catch e {
    fail output_failed(e)
  }
}

fn write_rejects(rejects: Table, path: Path) {
  claim before io.save_or_print(out, _) { out == path }
  claim if succeeds { io.save_or_print returned _ }

  io.save_or_print(path, add => rejects.write_csv(add)) catch e { fail output_failed(e) }
}

fn report_sizes(label: Label) {
  io.print_error(label.bitmap.size_in_words())
  for i, sizing in label.sizings { io.print_error("code {i + 1} reads back at {sizing}") }
}

// Apart from the help text, all output goes through `print_label` or `print_run`.
claim never uses files except [files.read, io.save_or_print]
claim never uses Stdout except [io.save_or_print, cli.read, cli.report]
claim never uses io.save_or_print except [write_rows, write_labels, write_rejects]
claim never uses write_rows except [print_label]
claim never uses write_labels except [print_run]
claim never uses write_rejects except [print_run]

fn print_label(options: Options) -> Outcome {
  // Nothing is written for a label that's rejected.
  claim before io.save_or_print(_, _) { render returned _ }

  // What's written is the bitmap that was scanned, as and where the options say.
  claim before write_rows(bitmap, format, out) {
    (last render returned label and bitmap == label.bitmap)
      and format == options.format
      and out == options.out?.path()
  }

  // It was made from the design that was read, for the printer that was described.
  claim before render(design, printer, turn) {
    (last read_design returned parsed and design == parsed)
      and design.codes_are_apart()
      and (every code in design.codes { code.has_data() })
      and printer == options.printer()
      and turn == options.turn
  }

  claim write_rows.calls.size <= 1
  claim if succeeds and result is not :rejected { write_rows returned _ }
  claim if succeeds and result is :rejected { io.save_or_print never called }
  claim if fails Failure { fault: :bad_input, .. } { io.save_or_print never called }

  design = read_design(options.design, read_values(options.data))
  check_outputs(options)
  label = render(design, options.printer(), options.turn) catch e {
    complain("rejected: {e}")
    return :rejected
  }

  write_rows(label.bitmap, options.format, options.out?.path())
  report_sizes(label)
  :printed
}

fn print_run(options: Options, file: cli.FileOrDash) -> Outcome {
  // The labels are those of the records that pass, in order, as and where the options say.
  claim before write_labels(batch, good, format, out) {
    (last read_batch returned found and batch == found)
      and (last read_table returned given
        and batch.columns == given.columns
        and good == given.records.filter(record => batch.passes(record)))
      and batch.printer == options.printer()
      and batch.turn == options.turn
      and format == options.format
      and out == options.out?.path()
  }

  // The rejects are all of the others, in order.
  claim before write_rejects(rejects, path) {
    last read_batch returned batch
      and last read_table returned given
      and rejects.columns == given.columns
      and rejects.records == given.records.filter(record => not batch.passes(record))
      and path == options.rejects?.path()
  }

  // No record is left out of the labels unless it has already been set aside.
  claim before write_labels(_, good, _, _) {
    if options.rejects is none {
      last read_table returned given and good.size == given.records.size
    } else {
      write_rejects returned _
    }
  }

  claim write_labels.calls.size <= 1 and write_rejects.calls.size <= 1
  claim if succeeds and result is not :rejected { write_labels returned _ }
  claim if succeeds and result is :rejected { io.save_or_print never called }
  claim if fails Failure { fault: :bad_input, .. } { io.save_or_print never called }

  Table { columns, records } = read_table(file)
  batch = read_batch(options, columns)
  check_outputs(options)

  verdict = batch.judge(records)
  for reject in verdict.rejects { io.print_error("{reject}") }
  if options.rejects is some(rejects) {
    failed = verdict.rejects.map(reject => reject.record)
    write_rejects(Table { columns, records: failed }, rejects.path())
  } else if not verdict.rejects.is_empty() {
    io.print_error("0 of {records.size} records printed")
    return :rejected
  }

  write_labels(batch, verdict.good, options.format, options.out?.path())
  if verdict.size is some(size) { io.print_error(size) }
  io.print_error("{verdict.good.size} of {records.size} records printed")
  if verdict.rejects.is_empty() { :printed } else { :set_aside }
}

fn print(options: Options) -> Outcome {
  if options.table is some(file) { print_run(options, file) } else { print_label(options) }
}

fn complain(message: Str) { Log.line("dotlabel: {system.unquoted_line(message)}") }

fn main() -> u8 {
  options = cli.read<Options>("dotlabel", reject_repeats: true) catch e { return cli.report(e) }
  outcome = print(options) catch failure {
    complain(failure.message)
    return failure.fault.exit_code
  }

  outcome.exit_code
}

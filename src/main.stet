// The command, which prints a single label or a run. Only it, input.stet, overwrite.stet and
// output.stet read or write anything.
import cli
import io
import system
import ./failure { Failure }
import ./input { read_batch, read_design, read_table, read_values }
import ./label { Label, render }
import ./options { Options }
import ./output { write_labels, write_rejects, write_rows }
import ./overwrite { check_outputs }
import ./records { Table }

// What became of the labels, once the command has done its job and given its report.
table Outcome | exit_code: u8 {
  printed     | 0
  rejected    | 1
  set_aside   | 4
}

fn report_sizes(label: Label) {
  io.print_error(label.bitmap.size_in_words())
  for i, sizing in label.sizings { io.print_error("code {i + 1} reads back at {sizing}") }
}

// Apart from the help text, all output goes through `print_label` or `print_run`.
claim never uses files except [files.read, io.save_or_print]
claim never uses Stdout except [io.save_or_print, cli.read, cli.report]
claim never uses io.save_or_print except [write_rows, write_labels, write_rejects]
claim never uses write_rows except [print_label]
claim never uses write_labels except [print_run]
claim never uses write_rejects except [print_run]

fn print_label(options: Options) -> Outcome {
  // Nothing is written for a label that's rejected.
  claim before io.save_or_print(_, _) { render returned _ }

  // What's written is the bitmap that was scanned, as and where the options say.
  claim before write_rows(bitmap, format, out) {
    (last render returned label and bitmap == label.bitmap)
      and format == options.format
      and out == options.out?.path()
  }

  // It was made from the design that was read, for the printer that was described.
  claim before render(design, printer, turn) {
    (last read_design returned parsed and design == parsed)
      and design.codes_are_apart()
      and (every code in design.codes { code.has_data() })
      and printer == options.printer()
      and turn == options.turn
  }

  claim write_rows.calls.size <= 1
  claim if succeeds and result is not :rejected { write_rows returned _ }
  claim if succeeds and result is :rejected { io.save_or_print never called }
  claim if fails Failure { fault: :bad_input, .. } { io.save_or_print never called }

  design = read_design(options.design, read_values(options.data))
  check_outputs(options)
  label = render(design, options.printer(), options.turn) catch e {
    complain("rejected: {e}")
    return :rejected
  }

  write_rows(label.bitmap, options.format, options.out?.path())
  report_sizes(label)
  :printed
}

fn print_run(options: Options, file: cli.FileOrDash) -> Outcome {
  // The labels are those of the records that pass, in order, as and where the options say.
  claim before write_labels(batch, good, format, out) {
    (last read_batch returned found and batch == found)
      and (last read_table returned given
        and batch.columns == given.columns
        and good == given.records.filter(record => batch.passes(record)))
      and batch.printer == options.printer()
      and batch.turn == options.turn
      and format == options.format
      and out == options.out?.path()
  }

  // The rejects are all of the others, in order.
  claim before write_rejects(rejects, path) {
    last read_batch returned batch
      and last read_table returned given
      and rejects.columns == given.columns
      and rejects.records == given.records.filter(record => not batch.passes(record))
      and path == options.rejects?.path()
  }

  // No record is left out of the labels unless it has already been set aside.
  claim before write_labels(_, good, _, _) {
    if options.rejects is none {
      last read_table returned given and good.size == given.records.size
    } else {
      write_rejects returned _
    }
  }

  claim write_labels.calls.size <= 1 and write_rejects.calls.size <= 1
  claim if succeeds and result is not :rejected { write_labels returned _ }
  claim if succeeds and result is :rejected { io.save_or_print never called }
  claim if fails Failure { fault: :bad_input, .. } { io.save_or_print never called }

  Table { columns, records } = read_table(file)
  batch = read_batch(options, columns)
  check_outputs(options)

  verdict = batch.judge(records)
  for reject in verdict.rejects { io.print_error("{reject}") }
  if options.rejects is some(rejects) {
    failed = verdict.rejects.map(reject => reject.record)
    write_rejects(Table { columns, records: failed }, rejects.path())
  } else if not verdict.rejects.is_empty() {
    io.print_error("0 of {records.size} records printed")
    return :rejected
  }

  write_labels(batch, verdict.good, options.format, options.out?.path())
  if verdict.size is some(size) { io.print_error(size) }
  io.print_error("{verdict.good.size} of {records.size} records printed")
  if verdict.rejects.is_empty() { :printed } else { :set_aside }
}

fn print(options: Options) -> Outcome {
  if options.table is some(file) { print_run(options, file) } else { print_label(options) }
}

fn complain(message: Str) { Log.line("dotlabel: {system.unquoted_line(message)}") }

fn main() -> u8 {
  options = cli.read<Options>("dotlabel", reject_repeats: true) catch e { return cli.report(e) }
  outcome = print(options) catch failure {
    complain(failure.message)
    return failure.fault.exit_code
  }

  outcome.exit_code
}

// The command line. The comments on `Options` are its help text.
import cli
import ./geometry { Turn }
import ./printer { Dot, DotSize, Dpi, Length, Printer }

pub type Format = pbm | raw

// Lays out a label on a printer's dot grid, and writes it as packed one-bit rows.
pub data Options {
  design: cli.File,        // the label's design, in JSON
  data: cli.FileOrDash?,   // a JSON object of strings, for the design's {names}
  table: cli.FileOrDash?,  // a CSV table with a record for each label, in place of DATA
  dot: DotSize?,           // the width of one of the printer's dots
  dpi: Dpi?,               // its dots to an inch, in place of --dot
  spread: Length,          // how far ink creeps past each edge of a dot
  turn: Turn = 0,          // turn the label clockwise by 0, 90, 180 or 270
  format: Format = :pbm,   // raw is the rows alone, and pbm puts their size in front
  out: cli.File?,          // where to write the label, if not to standard output
  rejects: cli.File?,      // where to set aside the records that fail, so that the rest are printed
}
  where (dot is none) != (dpi is none), "give just one of --dot and --dpi",
    data is none or table is none, "give just one of DATA and --table",
    rejects is none or table is not none, "--rejects needs --table"

pub Options is cli.Cli {
  design as "DESIGN"
  data as "DATA"
  table as "--table FILE"
  dot as "--dot MM"
  dpi as "--dpi N"
  spread as "--spread MM"
  turn as "--turn DEGREES"
  format as "--format"
  out as "-o --out FILE"
  rejects as "--rejects FILE"
}

pub fn Options.printer(self) -> Printer {
  claim result.spread == @spread
  claim if @dot is some(size) { result.dot.ticks == result.ticks_in(size) }
  claim if @dpi is some(dpi) { dpi * result.dot.ticks == result.ticks_in(25.4) }

  if @dpi is some(dpi) { return Printer { dot: Dot.at_dpi(dpi), spread: @spread } }
  Printer { dot: Dot(@dot else panic("there's a dot if there's no dpi")), spread: @spread }
}

pub proof fn dot_and_dpi_give_the_same_printer(a: Options, b: Options, size: DotSize, dpi: Dpi) {
  require a.dot == size and b.dpi == dpi and dpi * size.units == 25_400_000 and a.spread == b.spread
  claim a.printer() == b.printer()
}

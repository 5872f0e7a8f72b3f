// A run of labels, which share a design and a printer.
import ./form { Form }
import ./geometry { Turn }
import ./label { Label, render }
import ./printer { Printer }
import ./records { Record }

// `columns` names the cells of each record.
pub data Batch { form: Form, columns: List<Text>, printer: Printer, turn: Turn }

pub data Reject { record: Record, reason: Text }

pub Reject is Shown {
  fn text(self) -> Text { "record {@record.number} (line {@record.line}): {@reason}" }
}

// `size` describes the good records' labels, if there are any.
pub data Verdict { good: List<Record> = [], rejects: List<Reject> = [], size: Text? = none }

// These are the two calls that make a single label, so no record can affect another.
pub fn Batch.label(self, record: Record) -> Label {
  claim succeeds
    == (@form.fill(record.values(@columns)) returns design
      and render(design, @printer, @turn) returns _)
  claim if succeeds {
    @form.fill(record.values(@columns)) returns design
      and render(design, @printer, @turn) returns alone
      and result == alone
  }

  render((copy @form).fill(record.values(@columns)), @printer, @turn)
}

pub spec fn Batch.passes(self, record: Record) -> Bool { @label(record) returns _ }

// The labels aren't kept, since a run of them may not fit in memory.
pub fn Batch.judge(self, records: [Record]) -> Verdict {
  claim result.good == records.filter(record => @passes(record))
  claim result.rejects.map(reject => reject.record) == records.filter(record => not @passes(record))

  // No record is lost or doubled.
  claim result.good.size + result.rejects.size == records.size

  var verdict = Verdict {}
  for record in records {
    label = @label(record) catch e {
      verdict.rejects.push(Reject { record, reason: "{e}" })
      continue
    }

    verdict.good.push(record)
    verdict.size = label.bitmap.size_in_words()
  }

  verdict
}

// Writes the labels and the rejects. The claims in main.stet say when that may happen.
import io
import ./batch { Batch }
import ./bitmap { Bitmap }
import ./failure { output_failed }
import ./options { Format }
import ./records { Record, Table }

// What's written for a label, whether it's alone or in a run.
pub spec fn bytes_of(bitmap: Bitmap, format: Format) -> [u8] {
  header = if format is :pbm { "P4\n{bitmap.width} {bitmap.height}\n".bytes } else { [] }
  header + bitmap.bytes
}

// It isn't joined to the rows, since that would copy a label that may be very large.
fn header_of(bitmap: Bitmap, format: Format) -> Text {
  claim result.bytes + bitmap.bytes == bytes_of(bitmap, format)

  if format is :pbm { bitmap.pbm_header() } else { "" }
}

pub fn write_rows(bitmap: Bitmap, format: Format, out: Path?) {
  // A file gets its bytes from the same closure, but a proof can't follow them there.
  claim if succeeds and out is none { io.printed() == bytes_of(bitmap, format) }
  claim before io.save_or_print(path, _) { path == out }
  claim if succeeds { io.save_or_print returned _ }

  io.save_or_print(out, add => {
    add(header_of(bitmap, format))
    add(bitmap.bytes)
  }) catch e {
    fail output_failed(e)
  }
}

// What's written for a record, if it passes.
pub spec fn bytes_for(batch: Batch, record: Record, format: Format) -> [u8] {
  opaque
  if batch.label(record) returns label { bytes_of(label.bitmap, format) } else { [] }
}

fn bitmap_for(batch: Batch, record: Record) -> Bitmap {
  claim every format: Format { bytes_of(result, format) == bytes_for(batch, record, format) }

  label = batch.label(record) catch _ { panic("only good records are written") }
  label.bitmap
}

// Each label is made and scanned again as it's written, so that only one is in memory at a time.
pub fn write_labels(batch: Batch, records: [Record], format: Format, out: Path?) {
  claim if succeeds and out is none {
    io.printed() == records.flat_map(record => bytes_for(batch, record, format))
  }

  claim before io.save_or_print(path, _) { path == out }
  claim if succeeds { io.save_or_print returned _ }

  io.save_or_print(
    out,
    add => for record in records {
      bitmap = bitmap_for(batch, record)
      add(header_of(bitmap, format))
      add(bitmap.bytes)
    },
  ) catch e {
    fail output_failed(e)
  }
}

pub fn write_rejects(rejects: Table, path: Path) {
  claim before io.save_or_print(out, _) { out == path }
  claim if succeeds { io.save_or_print returned _ }

  io.save_or_print(path, add => rejects.write_csv(add)) catch e { fail output_failed(e) }
}

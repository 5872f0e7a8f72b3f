// A single label's bytes and report, and the reasons for which its size or a code rejects it.
import json
import server/scenarios { CommandResult, read_file, read_file_bytes, run_command, write_file }
import ../design { Design }
import ../form { Form }
import ../geometry { Turn }
import ../options { Format }
import ../pictures { packed }
import ../plain_label { plain_label }
import ../printer { Dot, Length, Printer }
import ../samples { Grid, part_of_an_inch, sample }
import ../template { Values }
import ./helpers { blank, failed, one_bar_code, parcel, parcel_data, with_design }

test "rows are padded to whole bytes, with or without a header" with scenarios {
  with_design(blank, () => {
    stderr = "9 x 2 dots, 2 bytes a row\n"
    expect run_command("design --dot 1 --spread 0")
      == CommandResult { stdout: "P4\n9 2\n\0\0\0\0", stderr }
    expect run_command("design --dot 1 --spread 0 --format raw -o rows") == CommandResult { stderr }
    expect read_file("rows") == "\0\0\0\0"
  })
}

test "a label that's too small or too large for the grid is rejected" with scenarios {
  with_design(blank, () => {
    expect run_command("design --dot 5 --spread 0")
      == failed(1, "rejected: the label is less than one dot across")
    write_file("design", `{"width": 10000, "height": 10000}`)
    expect run_command("design --dot 0.001 --spread 0")
      == failed(1, "rejected: the label has more than 4,294,967,296 dots")
  })
}

test "the report gives each code's size, or why it has none" with scenarios {
  with_design(one_bar_code, () => {
    expect run_command("design --dot 0.125 --spread 0.06 -o rows") == CommandResult {
      stderr: "400 x 32 dots, 50 bytes a row\ncode 1 reads back at 7 dots a module, trimmed by 1\n",
    }

    expect run_command("design --dot 1 --spread 0.1")
      == failed(1, "rejected: code 1 needs 58 x 3 dots with its margins, and its box has 50 x 4")
  })
}

test "a label that doesn't read back isn't written" with scenarios {
  with_design(one_bar_code, () => {
    rejected = failed(
      1,
      "rejected: code 1 doesn't read back once the ink has spread, at 1 dot a module, trimmed by 0",
    )
    expect run_command("design --dot 0.5 --spread 0.125") == rejected
    write_file("rows", "the last label")
    expect run_command("design --dot 0.5 --spread 0.125 -o rows") == rejected
    expect read_file("rows") == "the last label"
    expect run_command("design --dot 0.5 --spread 0.124 -o rows").exit_code == 0
  })
}

test "longer data needs a wider box, and may not read back in one that's wide enough"
    with scenarios {
  with_design(one_bar_code.replace("42", "4820"), () => {
    expect run_command("design --dot 1 --spread 0.1")
      == failed(1, "rejected: code 1 needs 71 x 3 dots with its margins, and its box has 50 x 4")
    expect run_command("design --dot 0.5 --spread 0.125") == failed(
      1,
      "rejected: code 1 doesn't read back once the ink has spread, at 1 dot a module, trimmed by 0",
    )
  })
}

test "a code under its least size isn't written, and its size is given" with scenarios {
  with_design(one_bar_code.replace(`"42"`, `"42", "min_module": 1`), () => {
    expect run_command("design --dot 0.125 --spread 0.06")
      == failed(1, "rejected: code 1 is too small, at 0.875 mm a module")
  })
}

test "the first blank code is named, and the file is left alone" with scenarios {
  design = `
    {"width": 60, "height": 20, "codes": [
      {"kind": "square", "data": "{a}", "box": {"x": 0, "y": 0, "width": 20, "height": 20}},
      {"kind": "bar", "data": "  ", "box": {"x": 20, "y": 0, "width": 40, "height": 20}}]}
    `
  (data, number) = each((`{"a": " "}`, 1), (`{"a": " 7"}`, 2))
  with_design(design, () => {
    write_file("rows", "the last label")
    expect run_command("design - --dot 0.125 --spread 0 -o rows", input: data)
      == failed(2, "design: code {number} has no data")
    expect read_file("rows") == "the last label"
  })
}

// Runs the command on the file "design", and compares all that it gives with the plain version.
fn expect_plain_label(
  arguments: Str,
  design: Design,
  printer: Printer,
  turn: Turn,
  format: Format,
) {
  Dot { ticks, ticks_per_nanometer: dpi } = printer.dot
  grid = if ticks == 25_400_000 { "--dpi {dpi}" } else { "--dot {Length.units(ticks)}" }
  options = "{grid} --spread {printer.spread} --turn {turn} --format {format.name}"
  write_file("rows", "the last label")
  ended = run_command("{arguments} {options} -o rows")
  plain = plain_label(design, printer, turn) catch rejection {
    expect ended == failed(1, "rejected: {rejection}")
    expect read_file("rows") == "the last label"
    return
  }

  (width, height) = (plain.picture[0].size, plain.picture.size)
  var stderr = "{width} x {height} dots, {(width + 7) / 8} bytes a row\n"
  for i, sizing in plain.sizings { stderr.add("code {i + 1} reads back at {sizing}\n") }
  expect ended == CommandResult { stderr }

  header = if format is :pbm { "P4\n{width} {height}\n" } else { "" }
  expect read_file_bytes("rows") == concat([header, packed(plain.picture)])
}

test "the file has the plain version's bytes, or is left alone" (
  seed: u64,
  grid: Grid,
  format: Format,
) with scenarios {
  chosen = sample(seed, grid)
  with_design(chosen.source(), () => {
    expect_plain_label("design", chosen.design, chosen.printer, chosen.turn, format)
  })
}

test "the example's file has the plain version's bytes" with scenarios {
  printer = Printer { dot: each(Dot(0.125), part_of_an_inch(300)), spread: 0.06 }
  (turn, format) = each((0, Format.pbm), (90, Format.raw), (180, Format.raw), (270, Format.pbm))
  design = Form.parse(parcel).fill(json.decode<Values>(parcel_data))
  expect plain_label(design, printer) succeeds
  with_design(parcel, () => {
    write_file("values", parcel_data)
    expect_plain_label("design values", design, printer, turn, format)
  })
}

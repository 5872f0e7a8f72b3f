// These tests run the real main on a simulated machine.
import server/scenarios { CommandResult, read_file, read_file_bytes, run_command, write_file }
import ./pictures { packed }
import ./plain_label { plain_label }
import ./samples { Grid, part_of_an_inch, sample }
import ./command/helpers { blank, failed, one_bar_code, parcel, parcel_data, run_day, with_design }

test "rows are padded to whole bytes, with or without a header" with scenarios {
  with_design(blank, () => {
    stderr = "9 x 2 dots, 2 bytes a row\n"
    expect run_command("design --dot 1 --spread 0")
      == CommandResult { stdout: "P4\n9 2\n\0\0\0\0", stderr }
    expect run_command("design --dot 1 --spread 0 --format raw -o rows") == CommandResult { stderr }
    expect read_file("rows") == "\0\0\0\0"
  })
}

test "a label that's too small or too large for the grid is rejected" with scenarios {
  with_design(blank, () => {
    expect run_command("design --dot 5 --spread 0")
      == failed(1, "rejected: the label is less than one dot across")
    write_file("design", `{"width": 10000, "height": 10000}`)
    expect run_command("design --dot 0.001 --spread 0")
      == failed(1, "rejected: the label has more than 4,294,967,296 dots")
  })
}

test "the report gives each code's size, or why it has none" with scenarios {
  with_design(one_bar_code, () => {
    expect run_command("design --dot 0.125 --spread 0.06 -o rows") == CommandResult {
      stderr: "400 x 32 dots, 50 bytes a row\ncode 1 reads back at 7 dots a module, trimmed by 1\n",
    }

    expect run_command("design --dot 1 --spread 0.1")
      == failed(1, "rejected: code 1 needs 58 x 3 dots with its margins, and its box has 50 x 4")
  })
}

test "a label that doesn't read back isn't written" with scenarios {
  with_design(one_bar_code, () => {
    rejected = failed(
      1,
      "rejected: code 1 doesn't read back once the ink has spread, at 1 dot a module, trimmed by 0",
    )
    expect run_command("design --dot 0.5 --spread 0.125") == rejected
    write_file("rows", "the last label")
    expect run_command("design --dot 0.5 --spread 0.125 -o rows") == rejected
    expect read_file("rows") == "the last label"
    expect run_command("design --dot 0.5 --spread 0.124 -o rows").exit_code == 0
  })
}

test "text whose strokes would be half a cell off isn't written" with scenarios {
  design = `
    {"width": 10, "height": 3, "texts": [
      {"text": "8B06", "size": 1, "box": {"x": 1, "y": 1, "width": 8, "height": 2}}]}
    `
  with_design(design, () => {
    command = "design --dot 0.125 --spread {each("0.125", "0.03125")}"
    rejected = failed(1, "rejected: text 1 would blot, with strokes off by half a cell or more")
    write_file("rows", "the last label")
    expect run_command("{command} -o rows") == rejected
    expect read_file("rows") == "the last label"
    expect run_command(command) == rejected
    expect run_command("design --dot 0.125 --spread 0.031249 -o rows")
      == CommandResult { stderr: "80 x 24 dots, 10 bytes a row\n" }
  })
}

test "the text that would blot is named, and a blank one never would" with scenarios {
  design = `
    {"width": 20, "height": 12, "texts": [
      {"text": " ", "size": 1, "box": {"x": 1, "y": 0, "width": 18, "height": 2}},
      {"text": "8B06", "size": 3, "box": {"x": 1, "y": 3, "width": 18, "height": 4}},
      {"text": "8B06", "size": 2, "box": {"x": 1, "y": 8, "width": 18, "height": 3}}]}
    `
  with_design(design, () => {
    expect run_command("design --dpi 200 --spread 0.127 -o rows")
      == failed(1, "rejected: text 3 would blot, with strokes off by half a cell or more")
  })
}

test "a text under its least size isn't written, and its size is given" with scenarios {
  design = `
    {"width": 20, "height": 15, "texts": [
      {"text": " ", "size": 3, "min_size": 3, "box": {"x": 1, "y": 0, "width": 18, "height": 5}},
      {"text": "8B06", "size": 3, "min_size": 2.625,
       "box": {"x": 1, "y": 5, "width": 18, "height": 5}},
      {"text": "8B06", "size": 3, "min_size": 2.625001,
       "box": {"x": 1, "y": 10, "width": 18, "height": 5}}]}
    `
  with_design(design, () => {
    command = "design --dot 0.125 --spread 0.02"
    expect run_command(command)
      == failed(1, "rejected: text 3 is too small, with capitals of 2.625 mm")
    write_file("design", design.replace("2.625001", "3.000001"))
    expect run_command(command) == failed(2, "design: text 3 has a min_size above its size")
  })
}

test "a code under its least size isn't written, and its size is given" with scenarios {
  with_design(one_bar_code.replace(`"42"`, `"42", "min_module": 1`), () => {
    expect run_command("design --dot 0.125 --spread 0.06")
      == failed(1, "rejected: code 1 is too small, at 0.875 mm a module")
  })
}

// Runs the command on the file "design", and compares all that it gives with the plain version.
fn expect_plain_label(
  arguments: Str,
  design: Design,
  printer: Printer,
  turn: Turn,
  format: Format,
) {
  Dot { ticks, ticks_per_nanometer: dpi } = printer.dot
  grid = if ticks == 25_400_000 { "--dpi {dpi}" } else { "--dot {Length.units(ticks)}" }
  options = "{grid} --spread {printer.spread} --turn {turn} --format {format.name}"
  write_file("rows", "the last label")
  ended = run_command("{arguments} {options} -o rows")
  if design.codes.find_where(code => code.data.replace(" ", "") == "") is some(i) {
    expect ended == failed(2, "design: code {i + 1} has no data")
    expect read_file("rows") == "the last label"
    return
  }

  plain = plain_label(design, printer, turn) catch rejection {
    expect ended == failed(1, "rejected: {rejection}")
    expect read_file("rows") == "the last label"
    return
  }

  (width, height) = (plain.picture[0].size, plain.picture.size)
  var stderr = "{width} x {height} dots, {(width + 7) / 8} bytes a row\n"
  for i, sizing in plain.sizings { stderr.add("code {i + 1} reads back at {sizing}\n") }
  expect ended == CommandResult { stderr }

  header = if format is :pbm { "P4\n{width} {height}\n" } else { "" }
  expect read_file_bytes("rows") == concat([header, packed(plain.picture)])
}

test "the file has the plain version's bytes, or is left alone" (
  seed: u64,
  grid: Grid,
  format: Format,
) with scenarios {
  chosen = sample(seed, grid)
  var template = copy chosen.design
  for edit block in template.texts {
    block.text = block.text.replace(`{`, `{{`).replace(`}`, `}}`)
  }

  with_design(json.encode(template), () => {
    expect_plain_label("design", chosen.design, chosen.printer, chosen.turn, format)
  })
}

test "the example's file has the plain version's bytes" with scenarios {
  printer = Printer { dot: each(Dot(0.125), part_of_an_inch(300)), spread: 0.06 }
  (turn, format) = each((0, Format.pbm), (90, Format.raw), (180, Format.raw), (270, Format.pbm))
  design = Design.parse(parcel, json.decode<Values>(parcel_data))
  expect plain_label(design, printer) succeeds
  with_design(parcel, () => {
    write_file("values", parcel_data)
    expect_plain_label("design values", design, printer, turn, format)
  })
}

const ruled_letter = `
  {"width": 8, "height": 12,
   "texts": [{"text": "{bin}", "box": {"x": 1, "y": 0, "width": 7, "height": 9}}],
   "dividers": [{"x": 1, "y": 10, "width": 7, "height": 1}]}
  `

test "a divider is on a single label, and on every label of a run" with scenarios {
  with_design(ruled_letter, () => {
    (a, b) = ("P4\n8 12\n8DD|DDD\0\0\0\u{7f}\0", "P4\n8 12\nxDDxDDx\0\0\0\u{7f}\0")
    expect run_command("design - --dot 1 --spread 0", input: `{"bin": "A"}`)
      == CommandResult { stdout: a, stderr: "8 x 12 dots, 1 byte a row\n" }

    write_file("day", "bin,,\nA,,\nWW,x,y\nB,,\n")
    ended = run_command("{run_day} --rejects again")
    expect ended.exit_code == 4 and ended.stdout == a + b
    expect ended.stderr.ends_with("2 of 3 records printed\n")
    expect read_file("again") == "bin,,\r\nWW,x,y\r\n"
  })
}

test "dividers are rounded to the nearest dot, and may cross" with scenarios {
  design = `
    {"width": 8, "height": 12, "dividers": [
      {"x": 1, "y": 0.4, "width": 6, "height": 1.5},
      {"x": 1.5, "y": 3.5, "width": 5.499999, "height": 1.5},
      {"x": 1, "y": 7.3, "width": 7, "height": 1.499999},
      {"x": 1, "y": 10, "width": 7, "height": 0.01},
      {"x": 4, "y": 0, "width": 0.2, "height": 12}]}
    `
  with_design(design, () => {
    expect run_command("design --dot 1 --spread 0") == CommandResult {
      stdout: "P4\n8 12\n~~\u{8}\u{8}>>\u{8}\u{7f}\u{8}\u{8}\u{7f}\u{8}",
      stderr: "8 x 12 dots, 1 byte a row\n",
    }
  })
}

test "dividers move back from the upright label's edge, and then turn with it" with scenarios {
  design = `
    {"width": 6, "height": 8, "dividers": [
      {"x": 4.5, "y": 0, "width": 1.5, "height": 3},
      {"x": 5.9, "y": 4, "width": 0.1, "height": 2},
      {"x": 0, "y": 1, "width": 2, "height": 1}]}
    `
  with_design(design, () => {
    expect run_command("design --dot 1 --spread 0 --turn 90") == CommandResult {
      stdout: "P4\n8 6\n\u{2}\u{2}\0\0\u{7}7",
      stderr: "8 x 6 dots, 1 byte a row\n",
    }
  })
}

test "a divider's ties are exact with --dpi, and it isn't trimmed" with scenarios {
  design = `
    {"width": 0.7, "height": 0.85, "dividers": [
      {"x": 0.127, "y": 0.127, "width": 0.381, "height": 0.254},
      {"x": 0.1, "y": 0.84, "width": 0.6, "height": 0.01}]}
    `
  with_design(design, () => {
    expect run_command("design --dpi 300 --spread 0.05") == CommandResult {
      stdout: "P4\n8 10\n\0\0>>>\0\0\0\0\u{7f}",
      stderr: "8 x 10 dots, 1 byte a row\n",
    }
  })
}

test "a divider with no size or off the label is bad input, in a run too" with scenarios {
  design = `
    {"width": 8, "height": 12, "dividers": [
      {"x": 1, "y": 1, "width": 7, "height": 1},
      {"x": 1, "y": 5, "width": 7, "height": 0},
      {"x": 1, "y": 8, "width": 8, "height": 1}]}
    `
  with_design(design, () => {
    expect run_command("design --dot 1 --spread 0")
      == failed(2, "design: divider 2 needs a width and a height above 0")

    write_file("day", "bin\nA\n")
    write_file(
      "design",
      `{"width": 8, "height": 12, "dividers": [{"x": 1, "y": 10, "width": 7.000001, "height": 1}]}`,
    )
    expect run_command("{run_day} --rejects again")
      == failed(2, "design: divider 1 runs off the label")
    expect read_file("again") is none
  })
}

test "a divider whose number can't be read is named, counting from 1" with scenarios {
  design = `
    {"width": 8, "height": 12, "dividers": [
      {"x": 1, "y": 1, "width": 7, "height": 1},
      {"x": 1e30, "y": 5, "width": 7, "height": 1}]}
    `
  with_design(design, () => {
    expect run_command("design {each("", "--table -")} --dot 1 --spread 0", input: "bin\nA")
      == failed(2, `design: divider 2: "x": is out of range`)
  })
}

const bay = `
  {"width": 50, "height": 25,
   "codes": [{"kind": "bar", "data": "4820", "box": {"x": 0, "y": 2, "width": 50, "height": 12}}],
   "texts": [{"text": "Bay 4", "size": 3, "box": {"x": 2, "y": 17, "width": 46, "height": 7}}],
   "dividers": []}
  `

test "a divider adds its own dots, and leaves the rest and the report alone" with scenarios {
  with_design(bay, () => {
    command = "design --dot 0.125 --spread 0.04 -o rows"
    stderr = "400 x 200 dots, 50 bytes a row\ncode 1 reads back at 5 dots a module, trimmed by 1\n"
    expect run_command(command) == CommandResult { stderr }
    var expected = read_file_bytes("rows") else panic("it was written")
    for row in [120, 121] {
      at = "P4\n400 200\n".size + 50 * row
      expected[at + 16 / 8..at + 384 / 8].fill(0xff)
    }

    write_file("design", bay.replace("[]", `[{"x": 2, "y": 15, "width": 46, "height": 0.3}]`))
    expect run_command(command) == CommandResult { stderr }
    expect read_file_bytes("rows") == expected
  })
}

test "a divider whose ink would get into a code's box rejects the label" with scenarios {
  with_design(bay.replace("[]", `[{"x": 2, "y": 14, "width": 46, "height": 0.3}]`), () => {
    expect run_command("design --dot 0.125 --spread 0.04")
      == failed(1, "rejected: divider 1 would put ink in the box of code 1")
  })
}

test "a record whose text reaches a divider is set aside" with scenarios {
  with_design(ruled_letter.replace(`"y": 10`, `"y": 8`), () => {
    write_file("day", "bin\ng\nA\n")
    expect run_command("{run_day} --rejects again --format raw") == CommandResult {
      exit_code: 4,
      stdout: "8DD|DDD\0\u{7f}\0\0\0",
      stderr: "record 1 (line 2): divider 1 runs into a letter of text 1\n"
        + "8 x 12 dots, 1 byte a row\n1 of 2 records printed\n",
    }

    expect read_file("again") == "bin\r\ng\r\n"
  })
}

test "a divider has to be more than twice the spread from a letter" with scenarios {
  design = `
    {"width": 8, "height": 3,
     "texts": [{"text": "FL7", "size": 1.75, "box": {"x": 0, "y": 0, "width": 8, "height": 3}}],
     "dividers": [{"x": 0, "y": 1.75, "width": 8, "height": 0.125}]}
    `
  with_design(design, () => {
    write_file("touching", design.replace(`"y": 1.75`, `"y": 1.625`))
    expect run_command("{each("touching --spread 0.04", "design --spread 0.0625")} --dot 0.125")
      == failed(1, "rejected: divider 1 runs into a letter of text 1")
    expect run_command("design --dot 0.125 --spread 0.062499 -o rows")
      == CommandResult { stderr: "64 x 24 dots, 8 bytes a row\n" }
  })
}

const weight = `
  {"width": 12, "height": 3, "texts": [
    {"text": "10", "size": 1.75, "align": "right", "box": {"x": 0, "y": 0, "width": 6, "height": 3}},
    {"text": "KG", "size": 1.75, "box": {"x": 6, "y": 0, "width": 6, "height": 3}}]}
  `

test "letters of two texts can't touch" with scenarios {
  with_design(weight, () => {
    expect run_command("design --dot 0.125 --spread 0")
      == failed(1, "rejected: text 2 runs into text 1")
  })
}

test "a record whose texts meet is set aside" with scenarios {
  with_design(weight.replace("10", `{n}`), () => {
    write_file("day", "n\n10\n11\n")
    expect run_command("design --table day --rejects again --dot 0.125 --spread 0 -o rows")
      == CommandResult {
        exit_code: 4,
        stderr: "record 1 (line 2): text 2 runs into text 1\n"
          + "96 x 24 dots, 12 bytes a row\n1 of 2 records printed\n",
      }

    expect read_file("again") == "n\r\n10\r\n"
  })
}

test "with no spread, one blank dot keeps a letter clear" with scenarios {
  design = `
    {"width": 16, "height": 9,
     "texts": [{"text": "0", "box": {"x": 3, "y": 0, "width": 6, "height": 9}},
               {"text": "K", "box": {"x": 9, "y": 0, "width": 7, "height": 9}}],
     "dividers": [{"x": 1, "y": 0, "width": 1, "height": 9},
                  {"x": 9, "y": 8, "width": 7, "height": 1}]}
    `
  with_design(design, () => {
    expect run_command("design --dot 1 --spread 0") == CommandResult {
      stdout: "P4\n16 9\nNDQHSPU`YPQHND@\0@\u{7f}",
      stderr: "16 x 9 dots, 2 bytes a row\n",
    }
  })
}

// Text, and the reasons for which it rejects a label.
import server/scenarios { CommandResult, read_file, run_command, write_file }
import ./helpers { failed, with_design }

test "braces are printed from the design and from the data, and unused data is ignored"
    with scenarios {
  design = `
    {"width": 8, "height": 29, "texts": [
      {"text": "{{\n{a}\n}}", "box": {"x": 1, "y": 0, "width": 7, "height": 29}}]}
    `
  (opening, closing) = ("\u{c}\u{10}\u{10}`\u{10}\u{10}\u{c}", "`\u{10}\u{10}\u{c}\u{10}\u{10}`")
  with_design(design, () => {
    expect run_command("design - --dot 1 --spread 0", input: `{"a": "{", "unused": "\u00e9"}`)
      == CommandResult {
        stdout: "P4\n8 29\n{opening}\0\0\0{opening}\0\0\0{closing}\0\0",
        stderr: "8 x 29 dots, 1 byte a row\n",
      }
  })
}

test "a centered text turns with the label" with scenarios {
  design = `
    {"width": 14, "height": 10, "texts": [
      {"text": "F", "align": "center", "box": {"x": 1, "y": 1, "width": 12, "height": 9}}]}
    `
  with_design(design, () => {
    expect run_command("design --dot 1 --spread 0 --turn 270") == CommandResult {
      stdout: "P4\n10 14\n" + "\0".repeat(10) + "@\0H\0H\0H\0\u{7f}\0" + "\0".repeat(8),
      stderr: "10 x 14 dots, 2 bytes a row\n",
    }
  })
}

test "text whose strokes would be half a cell off isn't written" with scenarios {
  design = `
    {"width": 10, "height": 3, "texts": [
      {"text": "8B06", "size": 1, "box": {"x": 1, "y": 1, "width": 8, "height": 2}}]}
    `
  with_design(design, () => {
    command = "design --dot 0.125 --spread {each("0.125", "0.03125")}"
    rejected = failed(1, "rejected: text 1 would blot, with strokes off by half a cell or more")
    write_file("rows", "the last label")
    expect run_command("{command} -o rows") == rejected
    expect read_file("rows") == "the last label"
    expect run_command(command) == rejected
    expect run_command("design --dot 0.125 --spread 0.031249 -o rows")
      == CommandResult { stderr: "80 x 24 dots, 10 bytes a row\n" }
  })
}

test "the text that would blot is named, and a blank one never would" with scenarios {
  design = `
    {"width": 20, "height": 12, "texts": [
      {"text": " ", "size": 1, "box": {"x": 1, "y": 0, "width": 18, "height": 2}},
      {"text": "8B06", "size": 3, "box": {"x": 1, "y": 3, "width": 18, "height": 4}},
      {"text": "8B06", "size": 2, "box": {"x": 1, "y": 8, "width": 18, "height": 3}}]}
    `
  with_design(design, () => {
    expect run_command("design --dpi 200 --spread 0.127 -o rows")
      == failed(1, "rejected: text 3 would blot, with strokes off by half a cell or more")
  })
}

test "a text under its least size isn't written, and its size is given" with scenarios {
  design = `
    {"width": 20, "height": 15, "texts": [
      {"text": " ", "size": 3, "min_size": 3, "box": {"x": 1, "y": 0, "width": 18, "height": 5}},
      {"text": "8B06", "size": 3, "min_size": 2.625,
       "box": {"x": 1, "y": 5, "width": 18, "height": 5}},
      {"text": "8B06", "size": 3, "min_size": 2.625001,
       "box": {"x": 1, "y": 10, "width": 18, "height": 5}}]}
    `
  with_design(design, () => {
    command = "design --dot 0.125 --spread 0.02"
    expect run_command(command)
      == failed(1, "rejected: text 3 is too small, with capitals of 2.625 mm")
    write_file("design", design.replace("2.625001", "3.000001"))
    expect run_command(command) == failed(2, "design: text 3 has a min_size above its size")
  })
}

const weight = `
  {"width": 12, "height": 3, "texts": [
    {"text": "10", "size": 1.75, "align": "right", "box": {"x": 0, "y": 0, "width": 6, "height": 3}},
    {"text": "KG", "size": 1.75, "box": {"x": 6, "y": 0, "width": 6, "height": 3}}]}
  `

test "letters of two texts can't touch" with scenarios {
  with_design(weight, () => {
    expect run_command("design --dot 0.125 --spread 0")
      == failed(1, "rejected: text 2 runs into text 1")
  })
}

test "a record whose texts meet is set aside" with scenarios {
  with_design(weight.replace("10", `{n}`), () => {
    write_file("day", "n\n10\n11\n")
    expect run_command("design --table day --rejects again --dot 0.125 --spread 0 -o rows")
      == CommandResult {
        exit_code: 4,
        stderr: "record 1 (line 2): text 2 runs into text 1\n"
          + "96 x 24 dots, 12 bytes a row\n1 of 2 records printed\n",
      }

    expect read_file("again") == "n\r\n10\r\n"
  })
}

test "with no spread, one blank dot keeps a letter from meeting anything" with scenarios {
  design = `
    {"width": 16, "height": 9,
     "texts": [{"text": "0", "box": {"x": 3, "y": 0, "width": 6, "height": 9}},
               {"text": "K", "box": {"x": 9, "y": 0, "width": 7, "height": 9}}],
     "dividers": [{"x": 1, "y": 0, "width": 1, "height": 9},
                  {"x": 9, "y": 8, "width": 7, "height": 1}]}
    `
  with_design(design, () => {
    expect run_command("design --dot 1 --spread 0") == CommandResult {
      stdout: "P4\n16 9\nNDQHSPU`YPQHND@\0@\u{7f}",
      stderr: "16 x 9 dots, 2 bytes a row\n",
    }
  })
}

// Dividers, on a single label and in a run.
import server/scenarios { CommandResult, read_file, read_file_bytes, run_command, write_file }
import ./helpers { failed, run_day, with_design }

const ruled_letter = `
  {"width": 8, "height": 12,
   "texts": [{"text": "{bin}", "box": {"x": 1, "y": 0, "width": 7, "height": 9}}],
   "dividers": [{"x": 1, "y": 10, "width": 7, "height": 1}]}
  `

test "a divider is on a single label, and on every label of a run" with scenarios {
  with_design(ruled_letter, () => {
    (a, b) = ("P4\n8 12\n8DD|DDD\0\0\0\u{7f}\0", "P4\n8 12\nxDDxDDx\0\0\0\u{7f}\0")
    expect run_command("design - --dot 1 --spread 0", input: `{"bin": "A"}`)
      == CommandResult { stdout: a, stderr: "8 x 12 dots, 1 byte a row\n" }

    write_file("day", "bin,,\nA,,\nWW,x,y\nB,,\n")
    ended = run_command("{run_day} --rejects again")
    expect ended.exit_code == 4 and ended.stdout == a + b
    expect ended.stderr.ends_with("2 of 3 records printed\n")
    expect read_file("again") == "bin,,\r\nWW,x,y\r\n"
  })
}

test "dividers are rounded to the nearest dot, and may cross" with scenarios {
  design = `
    {"width": 8, "height": 12, "dividers": [
      {"x": 1, "y": 0.4, "width": 6, "height": 1.5},
      {"x": 1.5, "y": 3.5, "width": 5.499999, "height": 1.5},
      {"x": 1, "y": 7.3, "width": 7, "height": 1.499999},
      {"x": 1, "y": 10, "width": 7, "height": 0.01},
      {"x": 4, "y": 0, "width": 0.2, "height": 12}]}
    `
  with_design(design, () => {
    expect run_command("design --dot 1 --spread 0") == CommandResult {
      stdout: "P4\n8 12\n~~\u{8}\u{8}>>\u{8}\u{7f}\u{8}\u{8}\u{7f}\u{8}",
      stderr: "8 x 12 dots, 1 byte a row\n",
    }
  })
}

test "dividers move back from the upright label's edge, and then turn with it" with scenarios {
  design = `
    {"width": 6, "height": 8, "dividers": [
      {"x": 4.5, "y": 0, "width": 1.5, "height": 3},
      {"x": 5.9, "y": 4, "width": 0.1, "height": 2},
      {"x": 0, "y": 1, "width": 2, "height": 1}]}
    `
  with_design(design, () => {
    expect run_command("design --dot 1 --spread 0 --turn 90") == CommandResult {
      stdout: "P4\n8 6\n\u{2}\u{2}\0\0\u{7}7",
      stderr: "8 x 6 dots, 1 byte a row\n",
    }
  })
}

test "a divider's ties are exact with --dpi, and it isn't trimmed" with scenarios {
  design = `
    {"width": 0.7, "height": 0.85, "dividers": [
      {"x": 0.127, "y": 0.127, "width": 0.381, "height": 0.254},
      {"x": 0.1, "y": 0.84, "width": 0.6, "height": 0.01}]}
    `
  with_design(design, () => {
    expect run_command("design --dpi 300 --spread 0.05") == CommandResult {
      stdout: "P4\n8 10\n\0\0>>>\0\0\0\0\u{7f}",
      stderr: "8 x 10 dots, 1 byte a row\n",
    }
  })
}

test "a divider with no size or off the label is bad input, in a run too" with scenarios {
  design = `
    {"width": 8, "height": 12, "dividers": [
      {"x": 1, "y": 1, "width": 7, "height": 1},
      {"x": 1, "y": 5, "width": 7, "height": 0},
      {"x": 1, "y": 8, "width": 8, "height": 1}]}
    `
  with_design(design, () => {
    expect run_command("design --dot 1 --spread 0")
      == failed(2, "design: divider 2 needs a width and a height above 0")

    write_file("day", "bin\nA\n")
    write_file(
      "design",
      `{"width": 8, "height": 12, "dividers": [{"x": 1, "y": 10, "width": 7.000001, "height": 1}]}`,
    )
    expect run_command("{run_day} --rejects again")
      == failed(2, "design: divider 1 runs off the label")
    expect read_file("again") is none
  })
}

test "a divider whose number can't be read is named, counting from 1" with scenarios {
  design = `
    {"width": 8, "height": 12, "dividers": [
      {"x": 1, "y": 1, "width": 7, "height": 1},
      {"x": 1e30, "y": 5, "width": 7, "height": 1}]}
    `
  with_design(design, () => {
    expect run_command("design {each("", "--table -")} --dot 1 --spread 0", input: "bin\nA")
      == failed(2, `design: divider 2: "x": is out of range`)
  })
}

const bay = `
  {"width": 50, "height": 25,
   "codes": [{"kind": "bar", "data": "4820", "box": {"x": 0, "y": 2, "width": 50, "height": 12}}],
   "texts": [{"text": "Bay 4", "size": 3, "box": {"x": 2, "y": 17, "width": 46, "height": 7}}],
   "dividers": []}
  `

test "a divider adds its own dots, and leaves the rest and the report alone" with scenarios {
  with_design(bay, () => {
    command = "design --dot 0.125 --spread 0.04 -o rows"
    stderr = "400 x 200 dots, 50 bytes a row\ncode 1 reads back at 5 dots a module, trimmed by 1\n"
    expect run_command(command) == CommandResult { stderr }
    var expected = read_file_bytes("rows") else panic("it was written")
    for row in [120, 121] {
      at = "P4\n400 200\n".size + 50 * row
      expected[at + 16 / 8..at + 384 / 8].fill(0xff)
    }

    write_file("design", bay.replace("[]", `[{"x": 2, "y": 15, "width": 46, "height": 0.3}]`))
    expect run_command(command) == CommandResult { stderr }
    expect read_file_bytes("rows") == expected
  })
}

test "a divider whose ink would get into a code's box rejects the label" with scenarios {
  with_design(bay.replace("[]", `[{"x": 2, "y": 14, "width": 46, "height": 0.3}]`), () => {
    expect run_command("design --dot 0.125 --spread 0.04")
      == failed(1, "rejected: divider 1 would put ink in the box of code 1")
  })
}

test "a divider is named if the least ink reaches a box, though the code is far off"
    with scenarios {
  design = `
    {"width": 50, "height": 25,
     "codes": [
       {"kind": "square", "data": "4820", "box": {"x": 1, "y": 1, "width": 48, "height": 20}}],
     "dividers": [{"x": 0, "y": 22, "width": 50, "height": 0.5},
                  {"x": 0, "y": 0, "width": 1, "height": 25}]}
    `
  with_design(design, () => {
    expect run_command("design --dot 0.125 --spread 0.000001")
      == failed(1, "rejected: divider 2 would put ink in the box of code 1")
  })
}

test "a divider has to be more than twice the spread from a letter" with scenarios {
  design = `
    {"width": 8, "height": 3,
     "texts": [{"text": "FL7", "size": 1.75, "box": {"x": 0, "y": 0, "width": 8, "height": 3}}],
     "dividers": [{"x": 0, "y": 1.75, "width": 8, "height": 0.125}]}
    `
  with_design(design, () => {
    write_file("touching", design.replace(`"y": 1.75`, `"y": 1.625`))
    expect run_command("{each("touching --spread 0.04", "design --spread 0.0625")} --dot 0.125")
      == failed(1, "rejected: divider 1 runs into a letter of text 1")
    expect run_command("design --dot 0.125 --spread 0.062499 -o rows")
      == CommandResult { stderr: "64 x 24 dots, 8 bytes a row\n" }
  })
}

test "a record whose text reaches a divider is set aside" with scenarios {
  with_design(ruled_letter.replace(`"y": 10`, `"y": 8`), () => {
    write_file("day", "bin\ng\nA\n")
    expect run_command("{run_day} --rejects again --format raw") == CommandResult {
      exit_code: 4,
      stdout: "8DD|DDD\0\u{7f}\0\0\0",
      stderr: "record 1 (line 2): divider 1 runs into a letter of text 1\n"
        + "8 x 12 dots, 1 byte a row\n1 of 2 records printed\n",
    }

    expect read_file("again") == "bin\r\ng\r\n"
  })
}

// A run, which prints a label for each record of a table.
import csv
import json
import server/scenarios { CommandResult, read_file, read_file_bytes, run_command, write_file }
import ../design { Area, Code, Design }
import ../geometry { Turn }
import ../options { Format }
import ../pictures { packed }
import ../plain_label { plain_label }
import ../printer { Dot, Printer }
import ../template { Values }
import ./helpers { blank, failed, one_letter, run_day, with_day, with_design }

test "a run has a label for each record, with nothing between them" with scenarios {
  with_design(one_letter, () => {
    input = "\u{feff}bin,note\r\nA,José\r\n\r\n\",\",\"two\r\nlines\"\r\n\"\"\"\","
    expect run_command("design --table - --dot 1 --spread 0", input) == CommandResult {
      stdout: "P4\n8 9\n8DD|DDD\0\0" + "P4\n8 9\n\0\0\0\0\000\u{10} " + "P4\n8 9\n(((\0\0\0\0\0\0",
      stderr: "8 x 9 dots, 1 byte a row\n3 of 3 records printed\n",
    }
  })
}

const day_failures = "record 3 (line 5): text 1 has U+00E9, which isn't in the font\n"
  + "record 5 (line 7): text 1 doesn't fit its box, even at the smallest size\n"

test "if any record fails, each such is reported and no label is written" with scenarios {
  with_day(() => {
    write_file("rows", "the last label")
    expect run_command("{run_day} {each("", "-o rows")}")
      == CommandResult { exit_code: 1, stderr: day_failures + "0 of 5 records printed\n" }
    expect read_file("rows") == "the last label"
  })
}

test "a design that the printer always rejects fails each record" with scenarios {
  with_design(blank, () => {
    expect run_command("design --table - --dot 5 --spread 0", input: "a\n\n1") == CommandResult {
      exit_code: 1,
      stderr: "record 1 (line 3): the label is less than one dot across\n0 of 1 records printed\n",
    }
  })
}

test "a bad table stops a run before any record is tried" with scenarios {
  (source, problem) = each(
    ("bin\né\nA,B", "a row has a different number of cells than the header, on line 3"),
    ("bin\nA\n\"B", "a quote isn't closed, on line 3"),
    ("bin,bin\nA,B", `two columns are named "bin"`),
    ("bin\n", "the table has no records"),
  )
  with_day(() => {
    write_file("day", source)
    expect run_command(run_day) == failed(2, "day: {problem}")
  })
}

test "a design that no data could mend stops a run before any record is tried" with scenarios {
  (text, problem) = each(
    (`"{shelf}"`, `text 1 needs {shelf}, which isn't in the data`),
    (`"{bin}é"`, "text 1 has U+00E9, which isn't in the font"),
    (`"{bin"`, "text 1 has a stray brace. To print one, double it"),
    (`"{bin}", "size": 7, "min_size": 8`, "text 1 has a min_size above its size"),
  )
  with_day(() => {
    write_file("design", one_letter.replace(`"{bin}"`, text))
    expect run_command("{run_day} {each("", "--rejects again")}") == failed(2, "design: {problem}")
    expect read_file("again") is none
  })
}

test "with --rejects the good labels are written, and the rest can be given back" with scenarios {
  with_day(() => {
    expect run_command("{run_day} --rejects again --format raw") == CommandResult {
      exit_code: 4,
      stdout: "8DD|DDD\0\0xDDxDDx\0\08D@@@D8\0\0",
      stderr: day_failures + "8 x 9 dots, 1 byte a row\n3 of 5 records printed\n",
    }

    expect read_file("again") == "id,bin,note\r\n\"\"\"\",é,\"a, b\"\r\n5,WW,\r\n"

    write_file("ids", one_letter.replace("bin", "id"))
    expect run_command("ids --table again --format raw --dot 1 --spread 0") == CommandResult {
      stdout: "(((\0\0\0\0\0\0|@x\u{4}\u{4}D8\0\0",
      stderr: "8 x 9 dots, 1 byte a row\n2 of 2 records printed\n",
    }
  })
}

test "columns with empty names stay in the rejects, and can't be printed" with scenarios {
  with_day(() => {
    write_file("day", ",bin,,\n1,A,,\n2,WW,x,y\n")
    ended = run_command("{run_day} --rejects again --format raw")
    expect ended.exit_code == 4 and ended.stdout == "8DD|DDD\0\0"
    expect read_file("again") == ",bin,,\r\n2,WW,x,y\r\n"

    write_file("design", one_letter.replace("bin", ""))
    for source in ["bin,\nA,B", "bin,,\nA,B,C", ",\nA,B", "\"\"\nA"] {
      write_file("day", source)
      expect run_command(run_day) == failed(2, `design: text 1 needs {}, which isn't in the data`)
    }

    expect run_command("design - --dot 1 --spread 0", input: `{"": "A"}`).exit_code == 0
  })
}

test "a record whose code is too small is set aside" with scenarios {
  design = `
    {"width": 20, "height": 5, "codes": [
      {"kind": "bar", "data": "{n}", "min_module": 0.254,
       "box": {"x": 0, "y": 0, "width": 20, "height": 5}}]}
    `
  with_design(design, () => {
    command = "design --table - --rejects again --dpi 300 --spread 0.03 -o rows"
    expect run_command(command, input: "n\n42\n4242\n424242\n") == CommandResult {
      exit_code: 4,
      stderr: "record 3 (line 4): code 1 is too small, at 0.169333 mm a module\n"
        + "236 x 59 dots, 30 bytes a row\n2 of 3 records printed\n",
    }

    expect read_file("again") == "n\r\n424242\r\n"
  })
}

test "a record whose code is blank is set aside, and other data isn't trimmed" with scenarios {
  design = `
    {"width": 50, "height": 14, "codes": [
      {"kind": "bar", "data": "{tracking}", "box": {"x": 0, "y": 1, "width": 50, "height": 12}}]}
    `
  with_design(design, () => {
    write_file("day", "name,tracking\nAnn,4820\nBo, \nCy,\"\t \r\n\"\nDi, 7 \n")
    options = "--dot 0.125 --spread 0.04 -o rows"
    expect run_command("design --table day --rejects again {options}") == CommandResult {
      exit_code: 4,
      stderr: "record 2 (line 3): code 1 has no data\nrecord 3 (line 4): code 1 has no data\n"
        + "400 x 112 dots, 50 bytes a row\n2 of 4 records printed\n",
    }

    expect read_file("again") == "name,tracking\r\nBo, \r\nCy,\"\t \r\n\"\r\n"
    labels = ["4820", " 7 "].flat_map(data => {
      box = Area { x: 0, y: 1, width: 50, height: 12 }
      filled = Design { width: 50, height: 14, codes: [Code { kind: :bar, box, data }] }
      plain = plain_label(filled, Printer { dot: Dot(0.125), spread: 0.04 })
      concat(["P4\n400 112\n", packed(plain.picture)])
    })

    expect read_file_bytes("rows") == labels
  })
}

test "a CR just before a name fails only the records whose value doesn't complete it"
    with scenarios {
  design = `
    {"width": 8, "height": 19, "texts": [
      {"text": "A\r{x}", "box": {"x": 1, "y": 0, "width": 7, "height": 19}}]}
    `
  with_design(design, () => {
    write_file("day", "x\nB\n\"\nB\"\n")
    expect run_command("{run_day} --rejects again") == CommandResult {
      exit_code: 4,
      stdout: "P4\n8 19\n8DD|DDD\0\0\0xDDxDDx\0\0",
      stderr: "record 1 (line 2): text 1 has U+000D, which isn't in the font\n"
        + "8 x 19 dots, 1 byte a row\n1 of 2 records printed\n",
    }

    expect read_file("again") == "x\r\nB\r\n"
  })
}

type Cell = Int where 0 <= it < 8
type Rows = List<(Cell, Cell)> where 1 <= it.size <= 5

test "a run does with each record what the command does with it alone" (
  rows: Rows,
  turn: Turn,
  format: Format,
) with scenarios {
  design = `
    {"width": 20, "height": 8, "codes": [
      {"kind": "bar", "data": "{a}", "min_module": 0.254,
       "box": {"x": 0, "y": 0, "width": 20, "height": 2}}],
     "texts": [{"text": "{b}", "min_size": 2, "box": {"x": 0, "y": 3, "width": 9, "height": 5}}]}
    `
  cells = ["42", " 7", "\"", "a,", "1\n2", "424242", "é", ""]
  options = "--dpi 300 --spread 0.03 --turn {turn} --format {format.name} -o rows"
  with_design(design, () => {
    var source = "b,a\n", labels = List<u8>(), report = "", set_aside = List<List<Text>>()
    for i, row in rows {
      (a, b) = (cells[row.0], cells[row.1])
      values: Values = Map.of_pairs([("a", a), ("b", b)])
      alone = run_command("design - {options}", input: json.encode(values))
      if alone.exit_code == 0 {
        labels.extend(read_file_bytes("rows") else panic("it was written"))
      } else {
        reason = alone.stderr.trim_prefix("dotlabel: rejected: ").trim_prefix("dotlabel: design: ")
        report.add("record {i + 1} (line {source.count("\n") + 1}): {reason}")
        set_aside.push([b, a])
      }

      source.add([b, a].map(cell => `"` + cell.replace(`"`, `""`) + `"`).join(",") + "\n")
    }

    printed = rows.size - set_aside.size
    size = if turn % 180 == 0 { "236 x 94 dots, 30 bytes" } else { "94 x 236 dots, 12 bytes" }
    if printed > 0 { report.add("{size} a row\n") }
    expect run_command("design --table - --rejects again {options}", source) == CommandResult {
      exit_code: if set_aside.is_empty() { 0 } else { 4 },
      stderr: "{report}{printed} of {rows.size} records printed\n",
    }

    expect read_file_bytes("rows") == labels
    again = csv.rows(read_file("again") else panic("it's always written"), ',')
    expect again[0] == ["b", "a"] and again[1..] == set_aside
  })
}

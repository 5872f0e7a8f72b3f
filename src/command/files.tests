// Where the command reads and writes, and what it does with a file that it can't or mustn't use.
import file_details
import io
import server/scenarios {
  CommandResult, check_all_or_nothing, read_file, read_file_bytes, run_command, write_file,
}
import ./helpers { blank, day, failed, one_bar_code, run_day, with_day, with_design }

test "bad input is refused" with scenarios {
  with_design(blank, () => {
    expect run_command("missing --dot 1 --spread 0") == failed(2, "missing: no such file or folder")
    expect run_command("design --dot 0 --spread 0").exit_code == 2
    expect run_command("design --dot 1 --spread 0 -o design")
      == failed(2, "--out names one of the inputs")
    write_file("design", `{"width": -1, "height": 2}`)
    expect run_command("design --dot 1 --spread 0")
      == failed(2, `design: "width": has to be from 0 to 10000 mm`)
  })
}

test "a length that's out of range is named with its code, counting from 1" with scenarios {
  design = `
    {"width": 40, "height": 20, "codes": [
      {"kind": "square", "data": "a", "box": {"x": 0, "y": 0, "width": 20, "height": 20}},
      {"kind": "square", "data": "b", "box": {"x": -1, "y": 0, "width": 20, "height": 20}}]}
    `
  with_design(design, () => {
    expect run_command("design --dot 0.125 --spread 0")
      == failed(2, `design: code 2: "box.x": has to be from 0 to 10000 mm`)
  })
}

test "the data comes from a file or from standard input" with scenarios {
  with_design(one_bar_code, () => {
    options = "--dot 0.125 --spread 0 -o rows"
    expect run_command("design {options}").exit_code == 0
    fixed = read_file_bytes("rows")

    write_file("template", one_bar_code.replace("42", `4{n}`))
    write_file("values", `{"n": "2", "unused": ""}`)
    for source in ["values", "-"] {
      write_file("rows", "")
      expect run_command("template {source} {options}", input: `{"n": "2"}`).exit_code == 0
      expect read_file_bytes("rows") == fixed
    }
  })
}

test "missing, empty or malformed data is refused" with scenarios {
  with_design(one_bar_code.replace("42", `{n}`), () => {
    command = "design - --dot 0.125 --spread 0"
    expect run_command(command, input: `{}`)
      == failed(2, `design: code 1 needs {n}, which isn't in the data`)
    expect run_command(command, input: `{"n": ""}`) == failed(2, "design: code 1 has no data")
    expect run_command(command, input: `{"n": 7}`) == failed(2, `-: "n": must be a string`)

    write_file("values", `{"n": "7"}`)
    expect run_command("design values --dot 0.125 --spread 0 -o values")
      == failed(2, "--out names one of the inputs")
  })
}

test "output that can't be written is reported" with scenarios {
  with_design(blank, () => {
    expect run_command("design --dot 1 --spread 0 -o no/rows")
      == failed(3, "no/rows: no such file or folder")
    expect run_command("design --dot 1 --spread 0 -o {"a".repeat(300)}").exit_code == 3
  })
}

test "a path that can't be used exits with 2 as an input, and 3 as the output" with scenarios {
  path = each("no/file", "design/file", "folder", "loop", "locked", "a".repeat(300))
  with_design(blank, () => {
    io.make_folders("folder")
    scenarios.main_host().edit_disk(disk => disk.denied.push("locked"))
    file_details.make_symlink("loop", "loop")
    write_file("values", `{}`)

    options = "--dot 1 --spread 0"
    for inputs in ["design", "design values", "design -"] {
      expect run_command("{inputs} {options} -o {path}", input: `{}`).exit_code == 3
    }

    expect run_command("{path} {options} -o rows").exit_code == 2
    expect run_command("design {path} {options} -o rows").exit_code == 2
  })
}

test "whatever fails, the output file is whole or absent" with scenarios {
  with_design(blank, () => check_all_or_nothing("design --dot 1 --spread 0 -o rows"))
}

test "a table can't be given with DATA, or be the output" with scenarios {
  with_day(() => {
    expect run_command("{run_day} -") == failed(2, "give just one of DATA and --table (see --help)")
    expect run_command("{run_day} -o {each("day", "design")}")
      == failed(2, "--out names one of the inputs")
  })
}

test "the rejects need a table, and can't be an input or the labels" with scenarios {
  with_day(() => {
    expect run_command("design --dot 1 --spread 0 --rejects again")
      == failed(2, "--rejects needs --table (see --help)")
    for input in ["day", "design"] {
      expect run_command("{run_day} --rejects {input}")
        == failed(2, "--rejects names one of the inputs")
    }

    file_details.make_symlink("out", "link")
    for (rejects, out) in [("./out", "out"), ("link", "out"), ("out", "link")] {
      expect run_command("{run_day} --rejects {rejects} -o {out}")
        == failed(2, "--rejects names the same file as --out")
    }

    expect read_file("out") is none and read_file("day") == day
  })
}

test "no label is written if the rejects can't be" with scenarios {
  path = each("no/file", "design/file", "folder", "loop", "locked", "a".repeat(300))
  with_day(() => {
    io.make_folders("folder")
    scenarios.main_host().edit_disk(disk => disk.denied.push("locked"))
    file_details.make_symlink("loop", "loop")

    for out in ["", "-o rows"] {
      ended = run_command("{run_day} --rejects {path} {out}")
      expect ended.exit_code == 3 and ended.stdout == "" and read_file("rows") is none
    }
  })
}

test "rejects that can't be written are named, after the failed records" with scenarios {
  with_day(() => {
    write_file("day", "bin\nA\nWW\n")
    expect run_command("{run_day} --rejects missing/rejects.csv") == CommandResult {
      exit_code: 3,
      stderr: "record 2 (line 3): text 1 doesn't fit its box, even at the smallest size\n"
        + "dotlabel: missing/rejects.csv: no such file or folder\n",
    }
  })
}

test "whatever fails, the rejects are whole or absent, and so are a run's labels" with scenarios {
  with_day(() => {
    write_file("good", "bin\nA\nB")
    outputs = each("day --rejects again", "good -o rows")
    check_all_or_nothing("design --dot 1 --spread 0 --table {outputs}")
  })
}

test "yesterday's labels and rejects never linger" with scenarios {
  with_day(() => {
    command = "{run_day} --rejects again -o rows"
    expect run_command(command).exit_code == 4
    write_file("day", "bin\nA")
    expect run_command(command).exit_code == 0 and read_file("again") == "bin\r\n"

    write_file("day", "bin\né")
    expect run_command(command) == CommandResult {
      exit_code: 4,
      stderr: "record 1 (line 2): text 1 has U+00E9, which isn't in the font\n"
        + "0 of 1 records printed\n",
    }

    expect read_file("rows") == "" and read_file("again") == "bin\r\né\r\n"
  })
}

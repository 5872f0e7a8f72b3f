// The command's options, and the limits on their values.
import server/scenarios { CommandResult, read_file, read_file_bytes, run_command, write_file }
import ./helpers { blank, failed, one_letter, parcel, parcel_data, with_day, with_design }

test "the dot and the spread are taken right up to their limits" with scenarios {
  with_design(`{"width": 10000, "height": 0.001}`, () => {
    expect run_command("design --dot 0.001 --spread 10000 -o rows").exit_code == 0
    expect run_command("design --dot 0.000999 --spread 0").exit_code == 2
    expect run_command("design --dot 0.001 --spread 10000.000001").exit_code == 2
    expect run_command("design --dot 0.001 --spread -0.000001").exit_code == 2
    write_file("design", `{"width": 10000, "height": 10000}`)
    expect run_command("design --dot 10000 --spread 0").stdout == "P4\n1 1\n\0"
    expect run_command("design --dot 10000.000001 --spread 0").exit_code == 2

    // This is one row more than the largest label, which test/largest.sh prints.
    write_file("design", `{"width": 8192, "height": 8192.125}`)
    expect run_command("design --dot 0.125 --spread 0")
      == failed(1, "rejected: the label has more than 4,294,967,296 dots")
  })
}

test "just one of --dot and --dpi is needed" with scenarios {
  with_design(inch_square, () => {
    expect run_command("design {each("", "--dpi 254 --dot 0.1")} --spread 0 -o rows")
      == failed(2, "give just one of --dot and --dpi (see --help)")
  })
}

test "a dpi is a whole number from 1 to 25400" with scenarios {
  with_design(`{"width": 10000, "height": 0.001}`, () => {
    for dpi in ["0", "-300", "25401", "203.2", "many", "", "99999999999999999999"] {
      ended = run_command("design --spread 0 -o rows --dpi {dpi}")
      expect ended.exit_code == 2 and ended.stderr.contains("--dpi")
    }

    expect run_command("design --dpi 25400 --spread 10000 -o rows")
      == CommandResult { stderr: "10000000 x 1 dots, 1,250,000 bytes a row\n" }
    expect run_command("design --dpi 25399 --spread 10000 -o rows")
      == CommandResult { stderr: "9999606 x 1 dots, 1,249,951 bytes a row\n" }
    write_file("design", `{"width": 25.4, "height": 25.4}`)
    expect run_command("design --dpi 1 --spread 0").stdout == "P4\n1 1\n\0"
  })
}

const inch_square = `
  {"width": 25.4, "height": 25.4, "codes": [
    {"kind": "square", "data": "42", "box": {"x": 0, "y": 0, "width": 25.4, "height": 25.4}}]}
  `

test "an inch has all of its dots with --dpi, and one fewer with a rounded --dot" with scenarios {
  with_design(inch_square, () => {
    (option, module) = each(("--dpi 300", 20), ("--dot 0.084667", 19))
    expect run_command("design {option} --spread 0 -o rows") == CommandResult {
      stderr: "300 x 300 dots, 38 bytes a row\n"
        + "code 1 reads back at {module} dots a module, trimmed by 0\n",
    }
  })
}

test "a tie in the trim is exact with --dpi" with scenarios {
  design = `
    {"width": 25.4, "height": 5, "codes": [
      {"kind": "bar", "data": "42", "box": {"x": 0, "y": 0, "width": 25.4, "height": 5}}]}
    `
  with_design(design, () => {
    (spread, trim) = each(("0.03175", 1), ("0.031751", 2))
    expect run_command("design --dpi 600 --spread {spread} -o rows") == CommandResult {
      stderr: "600 x 118 dots, 75 bytes a row\n"
        + "code 1 reads back at 10 dots a module, trimmed by {trim}\n",
    }
  })
}

test "a dpi that can be written as a dot gives the same bytes, report and exit code"
    with scenarios {
  (dpi, dot) = each((25, "1.016"), (100, "0.254"), (254, "0.1"), (320, "0.079375"))
  options = "design values --spread {each("0.03", "0.254")}"
  with_design(parcel, () => {
    write_file("values", parcel_data)
    expect run_command("{options} --dpi {dpi} -o a") == run_command("{options} --dot {dot} -o b")
    expect read_file_bytes("a") == read_file_bytes("b")
  })
}

test "a label can be turned by quarters" with scenarios {
  with_design(blank, () => {
    expect run_command("design --dot 1 --spread 0 --turn 270") == CommandResult {
      stdout: "P4\n2 9\n" + "\0".repeat(9),
      stderr: "2 x 9 dots, 1 byte a row\n",
    }

    expect run_command("design --dot 1 --spread 0 --turn 45").exit_code == 2
  })
}

test "a table that's given twice is refused, and neither replaces the other" with scenarios {
  with_design(one_letter, () => {
    write_file("mon.csv", "bin\nA\n")
    write_file("tue.csv", "bin\nB\n")
    expect run_command("design --table mon.csv --table tue.csv --dot 1 --spread 0")
      == failed(2, "--table was given twice (see --help)")
  })
}

test "no option can be given twice, even with the same value" with scenarios {
  (option, value) = each(
    ("--table", "day"),
    ("--dot", "1"),
    ("--dpi", "25"),
    ("--spread", "0"),
    ("--turn", "0"),
    ("--format", "pbm"),
    ("--out", "rows"),
    ("--rejects", "again"),
  )
  grid = if option == "--dpi" { "--dpi 25" } else { "--dot 1" }
  command = "design --table day {grid} --spread 0 --turn 0 --format pbm -o rows --rejects again"
  with_day(() => {
    expect run_command("{command} {option}{each(" ", "=")}{value}")
      == failed(2, "{option} was given twice (see --help)")
    expect read_file("rows") is none and read_file("again") is none
    expect run_command(command).exit_code == 4
  })
}

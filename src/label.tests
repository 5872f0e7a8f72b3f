// Checks the rules in NOTES.md on whole labels, by counting their dots.
import ./bar_code
import ./design { Area, Kind }
import ./divider { Divider }
import ./geometry { turns }
import ./pictures { cells_of, draw, is_black, picture_of }
import ./printer { Dot, Length }
import ./samples { area }

// Generated jobs, whose dots are counted.

type DotMicrons = Int where 100 <= it <= 260
type CoarseDpi = Int where 98 <= it <= 254
type Pitch = microns(DotMicrons) | dpi(CoarseDpi)
type SpreadMicrons = Int where 0 <= it <= 150
type Slack = Int where 0 <= it <= 12_000
type Letter = a | b | digit | wide

data Job {
  pitch: Pitch,
  spread: SpreadMicrons,
  left: Slack,
  bar_slack: Slack,
  square_slack: Slack,
  letters: [Letter; 3],
}

fn microns(count: Int) -> Length { Length.units(count * 1000) }

fn Job.printer(self) -> Printer {
  dot = match @pitch {
    :microns(count) => Dot(microns(count))
    :dpi(dpi) => Dot.at_dpi(dpi)
  }

  Printer { dot, spread: microns(@spread) }
}

// Returns the ticks in the dot and in the spread.
fn Job.ticks(self) -> (Int, Int) { (@printer().dot.ticks, @printer().spread_ticks()) }

// The two boxes touch, and each has room for its code at one dot a module, or more.
fn Job.design(self) -> Design {
  data = @letters.map(letter => ["a", "B", "7", "é"][Int(letter)]).join("")
  left = microns(@left)
  (width, side) = (33 + microns(3 * @bar_slack), 5.5 + microns(@square_slack))
  codes: List<Code> = [
    Code { kind: :bar, data, box: area(left, 0, width, 1.5) },
    Code { kind: :square, data, box: area(left, 1.5, side + 0.7, side) },
  ]
  Design { width: left + width, height: 1.5 + side, codes }
}

// The text's box is the whole label, which is made large enough for it at the smallest size.
fn Job.design_with_text(self) -> Design {
  var design = @design()
  design.width += 8
  design.height += 14
  box = Area { x: 0, y: 0, width: design.width, height: design.height }
  design.texts.push(TextBlock { box, text: "MM_M ".repeat(12), size: 3, align: :right })
  design
}

// Returns the dots in each bar and space on a row, from the first bar to the last.
fn runs_on_row(bitmap: Bitmap, y: Int) -> List<Int> {
  var runs: List<Int> = [0]
  for x in 0..bitmap.width {
    if is_black(bitmap, x, y) == (runs.size % 2 == 1) { runs.push(0) }
    runs[runs.size - 1] += 1
  }

  copy runs[1..runs.size - 1]
}

test "bars of one nominal width have the same dots, and so do spaces" (job: Job) {
  design = job.design()
  label = lay_out(design, job.printer())
  Sizing { module, trim } = label.sizings[0]
  var expected = List<Int>()
  for i, width in bar_code.encode(design.codes[0].data) {
    expected.push(width * module + if i % 2 == 0 { -trim } else { trim })
  }

  expect runs_on_row(label.bitmap, job.printer().ticks_in(0.75) / job.printer().dot.ticks)
    == expected
}

test "every dot's ink is in a box, and clear of that box's margins" (job: Job) {
  design = job.design()
  printer = job.printer()
  (dot, spread) = job.ticks()
  label = lay_out(design, printer)
  for y in 0..label.bitmap.height {
    i = if y * dot < printer.ticks_in(1.5) { 0 } else { 1 }
    (across, down) = [(10, 0), (2, 2)][i]
    box = design.codes[i].box
    module = label.sizings[i].module * dot
    for x in 0..label.bitmap.width {
      if not is_black(label.bitmap, x, y) { continue }
      expect x * dot - spread - across * module >= printer.ticks_in(box.x)
      expect y * dot - spread - down * module >= printer.ticks_in(box.y)
      expect (x + 1) * dot + spread + across * module <= printer.ticks_in(box.x + box.width)
      expect (y + 1) * dot + spread + down * module <= printer.ticks_in(box.y + box.height)
    }
  }
}

test "a label is rejected just when bars or strokes print half a unit off" (job: Job, turn: Turn) {
  sizings = lay_out(job.design(), job.printer()).sizings
  (dot, spread) = job.ticks()
  first_bad = sizings.find_where(sizing => {
    error = 2 * spread - sizing.trim * dot
    2 * error.abs() >= sizing.module * dot
  })

  design = job.design_with_text()
  text = fit_text(design.texts[0], obstacles_of(design.codes, job.printer()), job.printer())
  scale = text?.scale() else panic("the label is large enough for its text")
  errors = List.filled_by(scale, trim => (2 * spread - trim * dot).abs())
  if first_bad is some(i) {
    expect render(design, job.printer(), turn) fails :unreadable(number, _) and number == i + 1
  } else if errors.all(error => 2 * error >= scale * dot) {
    expect render(design, job.printer(), turn) fails :would_blot(1)
  } else {
    expect render(design, job.printer(), turn).sizings == sizings
  }
}

test "text adds no ink to a code's box" (job: Job) {
  design = job.design_with_text()
  with_text = lay_out(design, job.printer()).bitmap
  without = lay_out(Design { ..design, texts: [] }, job.printer()).bitmap
  expect with_text != without
  (dot, spread) = job.ticks()
  for code in design.codes {
    window = Page { bitmap: without, printer: job.printer() }.window(code.box.dots(job.printer()))
    for y in 0..without.height {
      for x in 0..without.width {
        if is_black(with_text, x, y) == is_black(without, x, y) { continue }
        ink = Rect(x * dot, y * dot, dot, dot)
        expect not ink.grown(spread).overlaps(window)
      }
    }
  }
}

test "a turned label has the upright one's dots" (job: Job, turn: Turn) {
  upright = lay_out(job.design_with_text(), job.printer()).bitmap
  (width, height) = (upright.width, upright.height)
  expected = match turn {
    0 => picture_of(upright)
    90 => draw(height, width, (x, y) => is_black(upright, y, height - 1 - x))
    180 => draw(width, height, (x, y) => is_black(upright, width - 1 - x, height - 1 - y))
    else => draw(height, width, (x, y) => is_black(upright, width - 1 - y, x))
  }

  expect picture_of(lay_out(job.design_with_text(), job.printer(), turn).bitmap) == expected
}

// Reading codes back.

test "a code that holds other data doesn't count as reading back" {
  printer = Printer { dot: Dot(0.125) }
  code = Code { kind: each(Kind.all), data: "1234", box: area(0, 0, 20, 5) }
  label = render(Design { width: 20, height: 5, codes: [code] }, printer)
  expect reads_back(label, code, printer)
  expect not reads_back(label, Code { ..code, data: "1235" }, printer)
}

test "a speck in any corner of a finished code's box stops just that code reading back" {
  printer = Printer { dot: Dot(each(0.125, 0.02)), spread: 0.01 }
  codes: List<Code> = [
    Code { kind: :bar, data: "1234", box: area(0, 0, 60, 5) },
    Code { kind: :square, data: "1234", box: area(1, 6, 20, 20) },
  ]
  label = render(Design { width: 60, height: 30, codes }, printer, each(turns))
  for i, code in codes {
    box = label.sheet.turned(code.box.dots(printer)).grown(-1)
    for left in [box.x.start, box.x.end - 1] {
      for top in [box.y.start, box.y.end - 1] {
        var spoiled = copy label
        speck = Stamp { cells: cells_of(["#"]), left, top, cell_width: 1, cell_height: 1, trim: 0 }
        speck.draw(edit spoiled.bitmap)
        expect not reads_back(spoiled, code, printer) and reads_back(spoiled, codes[1 - i], printer)
      }
    }
  }
}

// Text: its size, blots, and texts that meet.

fn text_label(text: Str, size: Length?) -> List<Text> {
  block = TextBlock { box: area(0, 0, 10, 18), text, size }
  picture_of(
    render(Design { width: 10, height: 18, texts: [block] }, Printer { dot: Dot(1) }).bitmap
  )
}

test "text is as large as its size and its box allow, or else is rejected" {
  expect text_label("T", none)[0] == "##########"
  expect text_label("T", 14)[0] == "##########"
  expect text_label("T", 13)[0] == "#####....."
  expect text_label("T", 1)[0] == "#####....."
  expect text_label("TT", none) fails :no_room_for_text(1)
}

// Each text has a row to itself, with room for up to 4 dots a cell at 300 dpi.
fn stacked(texts: [(Str, Length)]) -> Design {
  var design = Design { width: 30, height: 30 }
  for i, (text, size) in texts {
    design.texts.push(TextBlock { box: area(0, microns(4000 * i), 10, 4), text, size })
  }

  design
}

test "text blots from exactly half a cell off, and isn't enlarged to pass" {
  // At 3 dots a cell, 2 are trimmed, so the limit is a spread of 1.75 dots, or 0.14816... mm.
  // At 2 dots a cell it's 1 dot, and at 4 it's 2.5.
  (size, last_unblotted) = each((1200, 84_666), (1800, 148_166), (2400, 211_666))
  design = stacked([("8B06", microns(size))])
  printer = Printer { dot: Dot.at_dpi(300), spread: Length.units(last_unblotted) }
  expect render(design, printer) succeeds
  expect render(design, Printer {
    ..printer,
    spread: Length.units(last_unblotted + 1),
  }) fails :would_blot(1)
}

test "the first blot is the reason, but only if there's no other" {
  printer = Printer { dot: Dot(0.125), spread: 0.125 }
  design = stacked([("", 1), (" \r\n ", 1), ("8", 3), ("8", 2), ("8", 1)])
  expect render(design, printer) fails :would_blot(4)
  expect render(stacked([("8", 1), ("88888888888888", 1)]), printer) fails :no_room_for_text(2)

  code = Code { kind: :square, data: "42", box: area(20, 0, 3, 3) }
  expect render(Design { ..design, codes: [code] }, printer) fails :unreadable(1, _)
}

fn text_at(x: Length, y: Length, text: Str) -> TextBlock {
  TextBlock { box: area(x, y, 5, 19), text }
}

test "a text is checked right after its dividers, and the first text that it meets is named" {
  printer = Printer { dot: Dot(1) }

  // The last text meets the third on its first line, and the second on its next.
  texts: List<TextBlock> = [
    text_at(20, 0, "H"),
    text_at(10, 10, "H"),
    text_at(0, 0, "H"),
    text_at(5, 0, "H H"),
  ]
  var design = Design { width: 30, height: 30, texts }
  design.texts.push(text_at(25, 0, "too long"))
  expect render(design, printer) fails :text_on_text(4, 2)

  design.dividers.push(Divider { x: 7, y: 17, width: 1, height: 1 })
  expect render(design, printer) fails :divider_on_text(1, 4)
}

test "texts meet across a gap of exactly twice the spread" {
  // The trim leaves three dots between the texts, which at 300 dpi are 0.254 mm.
  box = Area { x: 0, y: 0, width: 2.032, height: 3.048 }
  texts: List<TextBlock> = [
    TextBlock { box: Area { ..box, x: 2.032, width: 5 }, text: "HH" },
    TextBlock { box, text: "H", align: :right },
  ]
  design = Design { width: 8, height: 4, texts }
  printer = Printer { dot: Dot.at_dpi(300), spread: 0.126999 }
  expect render(design, printer, each(turns)) succeeds
  expect render(design, Printer { ..printer, spread: 0.127 }) fails :text_on_text(2, 1)
}

test "a text's own letters aren't compared" {
  design = Design { width: 30, height: 30, texts: [text_at(0, 0, "g H")] }
  expect lay_out(design, Printer { dot: Dot(1), spread: 2 }) succeeds
}

// Least sizes.

fn bar_code_of_at_least(min_module: Length, data: Str) -> Design {
  code = Code { kind: :bar, data, min_module, box: area(0, 0, 20, 5) }
  Design { width: 20, height: 5, codes: [code] }
}

test "a module is compared with its least exactly, before the trim" {
  printer = Printer { dot: Dot.at_dpi(300), spread: 0.03 }
  expect render(bar_code_of_at_least(0.254, "4242"), printer).sizings
    == [Sizing { module: 3, trim: 1 }]
  expect render(bar_code_of_at_least(0.254001, "4242"), printer) fails :code_too_small(1, size)
    and size == 0.254

  // One dot is 0.0846666... mm, which would pass if it were rounded to the nearest nanometer.
  (long, dry) = ("42".repeat(9), Printer { ..printer, spread: 0 })
  expect render(bar_code_of_at_least(0.084666, long), dry) succeeds
  expect render(bar_code_of_at_least(0.084667, long), dry) fails :code_too_small(1, dot)
    and dot == 0.084666
}

test "a least size is the last reason, with codes before texts and blank texts left out" {
  printer = Printer { dot: Dot(0.125) }
  var design = stacked([(" \n", 3), ("8", 2.625), ("8", 2), ("8", 1)])
  for edit block in design.texts { block.min_size = block.size }
  expect render(design, printer) fails :text_too_small(3, capital) and capital == 1.75

  for i in 0..3 {
    box = area(20, microns(10_000 * i), 9, 9)
    design.codes.push(Code { kind: :square, data: "42", box, min_module: microns(1000 * i) })
  }

  expect render(design, printer) fails :code_too_small(2, _)
  expect render(design, Printer { ..printer, spread: 0.04 }) fails :would_blot(4)
  expect render(design, Printer { ..printer, spread: 0.5 }) fails :unreadable(1, _)
  design.texts[3].text = "8".repeat(14)
  expect render(design, printer) fails :no_room_for_text(4)
}

// Dividers.

test "a divider may touch any side of a code's box, but its ink can't get in" {
  code = Code { kind: each(Kind.all), data: "42", box: area(1, 1, 20, 5) }
  divider = each(
    Divider { x: 0, y: 0, width: 22, height: 1 },
    Divider { x: 0, y: 6, width: 22, height: 1 },
    Divider { x: 0, y: 0, width: 1, height: 7 },
    Divider { x: 21, y: 6, width: 1, height: 1 },
  )
  design = Design { width: 22, height: 7, codes: [code], dividers: [divider] }
  (dry, turn) = (Printer { dot: Dot(0.125) }, each(turns))
  expect render(design, dry, turn) succeeds
  expect render(design, Printer { ..dry, spread: 0.000001 }, turn) fails :divider_on_code(1, 1)
}

test "a divider that widens a bar is rejected, though the code would read back" {
  (design, printer) = (bar_code_of_at_least(0, "42"), Printer { dot: Dot(0.05) })
  var label = render(design, printer)
  last_bar = label.bitmap.black_columns(label.bitmap.bounds()).last() else panic("it has bars")
  divider = Divider { x: microns(50 * last_bar.end), y: 0, width: 0.05, height: 5 }
  label.bitmap.blacken(divider.dots(printer, label.sheet.width, label.sheet.height))
  expect reads_back(label, design.codes[0], printer)
  expect render(Design { ..design, dividers: [divider] }, printer) fails :divider_on_code(1, 1)
}

test "a divider may cross a text's box, but not meet a letter" {
  texts: List<TextBlock> = [TextBlock { box: area(2, 2, 17, 19), text: "F F\ng" }]
  (design, printer) = (Design { width: 22, height: 22, texts }, Printer { dot: Dot(1) })
  above = Divider { x: 0, y: 0, width: 22, height: 1 }
  underline = Divider { ..above, y: 10 }
  between_words = Divider { x: 8, y: 0, width: 5, height: 22 }
  expect render(Design { ..design, dividers: [above, underline, between_words] }, printer) succeeds

  harmful = each(
    Divider { ..above, y: 0.5, height: 0.2 },      // Only the rounding takes this up to the Fs.
    Divider { ..above, y: 20 },                    // This is on the tail of the g.
    Divider { x: 15, y: 8, width: 6, height: 1 },  // This makes an E, and covers no dot of the F.
    Divider { x: 19, y: 9, width: 1, height: 1 },  // This is at the F's blank corner.
    Divider { ..underline, y: 9 },
    Divider { ..between_words, x: 7 },
    Divider { ..between_words, width: 6 },
    Divider { ..above, height: 22 },
  )
  expect render(
    Design { ..design, dividers: [above, harmful] },
    printer,
    each(turns),
  ) fails :divider_on_text(2, 1)
}

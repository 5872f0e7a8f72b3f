import ./printer { Dot, Length }

const dry = Printer { dot: Dot(1) }

// Lists each line as "words@left,top".
fn flowed(text: Str, box: Rect, obstacles: [Rect] = [], max_scale: Int = 1) -> Text? {
  fitted = try fit(text, box, obstacles, max_scale, :left, dry)
  fitted.lines.map(line => "{line.words}@{line.left},{line.top}").join(" ")
}

test "lines break between words, and at each newline" {
  // Five characters take 29 dots, and three lines take 29 too.
  expect flowed("ab cd ef", Rect(0, 0, 29, 29)) == "ab cd@0,0 ef@0,10"
  expect flowed("ab cd ef", Rect(0, 0, 28, 29)) == "ab@0,0 cd@0,10 ef@0,20"
  expect flowed(" a  b \r\n\n c\n", Rect(0, 0, 29, 29)) == "a  b@0,0 c@0,20"
  expect flowed(" \n", Rect(0, 0, 0, 0)) == ""
}

test "text that doesn't fit is never cut" {
  expect flowed("abcdef", Rect(0, 0, 29, 99)) is none
  expect flowed("ab cd ef", Rect(0, 0, 28, 28)) is none
}

test "text flows past both sides of an obstacle, and below it" {
  expect flowed("ab cd efg hi", Rect(0, 0, 40, 29), [Rect(11, 0, 18, 11)])
    == "ab@0,0 cd@29,0 efg hi@0,20"
}

test "the scale is the largest that fits, up to the limit" {
  expect fit("ab", Rect(0, 0, 44, 99), [], 9, :left, dry)?.scale() == 4
  expect fit("ab", Rect(0, 0, 43, 99), [], 9, :left, dry)?.scale() == 3
  expect fit("ab", Rect(0, 0, 44, 99), [], 2, :left, dry)?.scale() == 2
  expect fit("ab", Rect(0, 0, 44, 35), [], 9, :left, dry)?.scale() == 3
}

test "a piece is aligned in its gap" {
  piece = Piece { words: "a", gap: Span { start: 10, end: 30 }, top: 0 }
  lefts = Align.all.map(align => piece.line(2, align, dry).stamp().left)
  expect lefts == [10, 15, 20]
}

type Place = Int where 0 <= it <= 150
type Extent = Int where 1 <= it <= 60
type Spread = Int where 0 <= it <= 2

table Word | text: Str {
  short    | "a "
  medium   | "bcd "
  long     | "efghij  "
  newline  | "\n"
}

test "all the words are there, in order, inside the box and clear of everything else" (
  words: List<Word>,
  blocks: List<(Place, Place, Extent, Extent)>,
  align: Align,
  spread: Spread,
) {
  text = words.map(word => word.text).join("")
  printer = Printer { dot: Dot(1), spread: Length.units(spread * 600_000) }
  var taken = blocks.map(((x, y, width, height)) => Rect(x, y, width, height))

  // There's always room below the obstacles.
  box = Rect(20, 20, 130, 210 + 10 * words.size)
  fitted = fit(text, box, taken, 9, align, printer) else panic("it fits at the smallest scale")
  expect fitted.lines.map(line => line.words).join(" ").words().list() == text.words().list()

  var previous = (0, 0)
  for line in fitted.lines {
    bounds = line.stamp().bounds()
    expect box.contains(bounds) and not taken.any(other => other.overlaps(bounds))
    expect (bounds.y.start, bounds.x.start) > previous
    previous = (bounds.y.start, bounds.x.start)
    taken.push(bounds)
  }
}

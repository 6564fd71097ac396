// A slow and plain auditor, written from the spec, that shares nothing with the program.
//
// It works on a picture with a character for each square and for each gap between two squares. A
// bar is a wall in a gap, just as a black square is a wall in a square. A half turn reverses the
// picture, and the words of a line are whatever lies between its walls.

pub data Cell { content: Content, bar_right: Bool, bar_below: Bool }

// There are only two letters, so that answers often repeat.
pub table Content | symbol: Char {
  a               | 'A'
  b               | 'B'
  black           | '#'
}

type Point = (Int, Int)

data Word { direction: Text, letters: Text, points: List<Point> }

// What the command line asks for. The style is its name.
pub data House { style: Text, min_length: Int?, round_up: Bool }

pub data Picture { height: Int, width: Int, marks: Map<Point, Char> }

// Bars that wouldn't lie between two letters are left out, since the spec has no such bars.
pub fn picture_of(rows: [List<Cell>]) -> Picture {
  var marks = Map<Point, Char>()
  for r, row in rows {
    for c, cell in row {
      marks[(2 * r, 2 * c)] = cell.content.symbol
      if cell.content is :black { continue }
      if cell.bar_right and c + 1 < row.size and row[c + 1].content is not :black {
        marks[(2 * r, 2 * c + 1)] = '|'
      }

      if cell.bar_below and r + 1 < rows.size and rows[r + 1][c].content is not :black {
        marks[(2 * r + 1, 2 * c)] = '_'
      }
    }
  }

  Picture { height: 2 * rows.size - 1, width: 2 * rows[0].size - 1, marks }
}

fn Picture.at(self, point: Point) -> Char { @marks.get(point) else ' ' }
fn Picture.is_letter(self, point: Point) -> Bool { @at(point) is 'A' | 'B' | '?' }

fn Picture.squares(self) -> List<Point> {
  var squares = List<Point>()
  for y in 0..@height by 2 {
    for x in 0..@width by 2 { squares.push((y, x)) }
  }

  squares
}

pub fn Picture.has_letters(self) -> Bool { @squares().any(point => @is_letter(point)) }

// Returns a draft, with a ? for each letter whose square is marked, counting in reading order.
pub fn Picture.erased(self, is_erased: [Bool]) -> Picture {
  var marks = copy @marks
  for index, point in @squares() {
    if is_erased[index] and @is_letter(point) { marks[point] = '?' }
  }

  Picture { height: @height, width: @width, marks }
}

pub fn Picture.file(self) -> Text {
  var text = ""
  for (y, x) in @squares() {
    text.add("{@at((y, x))}{@at((y + 1, x))}{@at((y, x + 1))}")
    if x == @width - 1 { text.add("\n") }
  }

  text
}

fn Picture.words(self) -> List<Word> {
  var words = List<Word>()
  for y in 0..@height by 2 {
    words += @words_along("across", List.filled_by(@width, x => (y, x)))
  }

  for x in 0..@width by 2 {
    words += @words_along("down", List.filled_by(@height, y => (y, x)))
  }

  words.sorted_by(word => (word.direction == "down", word.points[0]))
}

fn Picture.words_along(self, direction: Str, line: [Point]) -> List<Word> {
  var words = List<Word>()
  for stretch in line.split_where(point => @at(point) is '#' | '|' | '_') {
    points = stretch.filter(point => @is_letter(point))
    letters = points.map(point => "{@at(point)}").join("")
    if points.size >= 2 { words.push(Word { direction, letters, points }) }
  }

  words
}

fn number(word: Word, words: [Word]) -> Int {
  Set.of(words.map(other => other.points[0])).count(start => start <= word.points[0])
}

fn location(point: Point) -> Text { "row {point.0 / 2 + 1}, column {point.1 / 2 + 1}" }

// Draws the picture inside a frame. Each of its squares becomes three characters on two lines.
fn Picture.drawing(self, words: [Word]) -> Text {
  var text = ""
  for y in -1..=@height {
    for line in 0..if y % 2 == 0 { 2 } else { 1 } {
      for x in -1..=@width { text.add(@piece((y, x), line, words)) }
      text.add("\n")
    }
  }

  text
}

fn Picture.piece(self, point: Point, line: Int, words: [Word]) -> Text {
  (y, x) = point
  is_wall = y == -1 or y == @height or x == -1 or x == @width or @at(point) != ' '
  match (y % 2 == 0, x % 2 == 0) {
    (false, false) => "+"
    (false, true) => if is_wall { "---" } else { "   " }
    (true, false) => if is_wall { "|" } else { " " }
    (true, true) if not @is_letter(point) => "###"
    (true, true) if line == 1 => " {@at(point)} "
    (true, true) => match words.first_where(word => word.points[0] == point) {
      some(word) => "{number(word, words)}".pad_end(3)
      none => "   "
    }
  }
}

fn listing(title: Str, words: [Word]) -> Text {
  chosen = words.filter(word => word.direction == title.lower_ascii())
  widest = chosen.map(word => "{number(word, words)}".size).max() else return "{title}: none\n"
  var text = "{title}\n"
  for word in chosen {
    label = "{number(word, words)}".pad_start(widest)
    text.add("  {label}  {word.letters} ({word.points.size})\n")
  }

  text
}

fn Picture.asymmetries(self) -> List<Text> {
  var faults = List<Text>()
  kinds = [('#', "black square", "at"), ('|', "bar", "right of"), ('_', "bar", "below")]
  for (wall, name, side) in kinds {
    for point in @marks.keys().sorted() {
      opposite = (@height - 1 - point.0, @width - 1 - point.1)
      if @at(point) == wall and @at(opposite) != wall {
        faults.push(
          "the {name} {side} {location(point)} has no partner {side} {location(opposite)}"
        )
      }
    }
  }

  faults
}

// Each letter begins as an area of its own, and each word merges the areas that it touches.
fn Picture.cut_off(self, words: [Word]) -> List<Text> {
  var areas: List<List<Point>> = @squares().filter(point => @is_letter(point)).map(point => [point])
  for word in words {
    merged = areas.filter(area => area.any(point => word.points.has(point))).flat_map(area => area)
    areas.retain(area => not merged.has(area[0]))
    areas.push(merged.sorted())
  }

  main = areas.sorted_by(area => (-area.size, area[0]))[0]
  areas.sorted().filter(area => area != main).map(area => {
    "an area of {area.size.with_noun("square")} is cut off at {spans(area).join("; ")}"
  })
}

fn spans(area: [Point]) -> List<Text> {
  area.filter(((y, x)) => not area.has((y, x - 2))).map(((y, x)) => {
    var end = x
    while area.has((y, end + 2)) { end += 2 }
    if end == x { location((y, x)) } else { "row {y / 2 + 1}, columns {x / 2 + 1}-{end / 2 + 1}" }
  })
}

fn duplicates(words: [Word]) -> List<Text> {
  var faults = List<Text>()
  for word in words {
    same = words.filter(other => other.letters == word.letters)
    if word.letters.contains("?") or same.size == 1 or same[0] != word { continue }
    uses = same.map(use => "{number(use, words)} {use.direction} ({location(use.points[0])})")
    faults.push("{word.letters} is at {uses.join(" and ")}")
  }

  faults
}

fn Picture.unchecked(self, words: [Word], words_needed: Int) -> List<Text> {
  var faults = List<Text>()
  for point in @squares().filter(square => @is_letter(square)) {
    crossing = words.filter(word => word.points.has(point))
    if crossing.size >= words_needed { continue }
    lacks = match crossing.first() {
      none => "across or down"
      some(word) => if word.direction == "across" { "down" } else { "across" }
    }

    faults.push("{@at(point)} at {location(point)} has no {lacks} word")
  }

  faults
}

fn heading(word: Word, words: [Word]) -> Text {
  "{number(word, words)} {word.direction} {word.letters} ({location(word.points[0])})"
}

fn short_words(words: [Word], house: House) -> List<Text> {
  needed = house.min_length else if house.style == "barred" { 4 } else { 3 }
  words.filter(word => word.points.size < needed).map(word => {
    "{heading(word, words)} has {word.points.size} letters, and needs {needed}"
  })
}

fn is_checked(point: Point, words: [Word]) -> Bool {
  words.count(word => word.points.has(point)) == 2
}

// Writes each word with an x for each unchecked letter and a - for each checked one, and looks for
// what the style forbids.
fn checking(words: [Word], house: House) -> List<Text> {
  var faults = List<Text>()
  for word in words {
    marks = word.points.map(point => if is_checked(point, words) { "-" } else { "x" }).join("")
    share = F64(marks.size) / if house.style == "british" { 2.0 } else { 3.0 }
    allowed = if house.round_up { share.ceil() } else { share.floor() }
    var reasons = List<Text>()
    if F64(marks.count("x")) > allowed { reasons.push("too many ({allowed} allowed)") }
    if house.style == "british" {
      if marks.contains("xxx") { reasons.push("three in a row") }
      if marks.starts_with("xx") or marks.ends_with("xx") { reasons.push("two at an end") }
    } else if marks.contains("xx") {
      reasons.push("two in a row")
    }

    if reasons.is_empty() { continue }
    places = List.filled_by(marks.size, i => i + 1).filter(place => marks[place - 1] == 'x')
    at = places.map(place => "{place}").join(", ")
    faults.push("{heading(word, words)} is unchecked at {at}: {reasons.join("; ")}")
  }

  faults
}

fn Picture.tally(self, words: [Word]) -> Text {
  (letters, blacks) =
    (@squares().filter(point => @is_letter(point)), @marks.values().count(mark => mark == '#'))
  "{words.size.with_noun("entry", "entries")}, {blacks.with_noun("black square")}, "
    + "{letters.size.with_noun("letter")}, "
    + "{letters.count(point => not is_checked(point, words))} unchecked"
}

// Returns the whole report, for a grid with no more than 999 squares.
pub fn Picture.report(self, house: House?, is_draft: Bool) -> Text {
  words = @words()
  var text = "{@drawing(words)}\n{listing("Across", words)}\n{listing("Down", words)}\n", total = 0
  is_lenient = house is some(given) and given.style != "american"
  var checks: List<(Text, List<Text>)> = [
    ("Symmetry", @asymmetries()),
    ("Connection", @cut_off(words)),
    ("Duplicate answers", duplicates(words)),
    ("Unchecked squares", @unchecked(words, if is_lenient { 1 } else { 2 })),
  ]

  if is_draft {
    text.add("Draft: {@file().count("?").with_noun("unfilled square")}\n")
  }

  if house is some(chosen) {
    text.add("Style {chosen.style}: {@tally(words)}\n")
    checks.push(("Short entries", short_words(words, chosen)))
    if is_lenient { checks.push(("Checking", checking(words, chosen))) }
  }

  for (title, faults) in checks {
    text.add("{title}: {if faults.is_empty() { "ok" } else { faults.size.with_noun("fault") }}\n")
    for fault in faults { text.add("  {fault}\n") }
    total += faults.size
  }

  "{text}\n{if total == 0 { "No faults" } else { total.with_noun("fault") }} found.\n"
}

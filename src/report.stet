// Writes an audit out for a person to read.
import ./audit { Audit }
import ./checking { Checking }
import ./drawing
import ./grid { Direction, Grid, Place, unfilled }
import ./numbering { Entry }
import ./style { Rules }
import ./symmetry

// The report's parts are set apart by blank lines.
pub fn render(grid: Grid, audit: Audit, is_draft: Bool = false) -> Text {
  parts: List<Text> = [
    drawing.draw(grid),
    entry_list("Across", audit.across),
    entry_list("Down", audit.down),
    findings(grid, audit, is_draft),
    verdict(audit.fault_count()),
  ]

  parts.join("\n")
}

// Gives the counts for a draft and for a style, and then the result of each check that applies.
fn findings(grid: Grid, audit: Audit, is_draft: Bool) -> Text {
  var sections = List<Text>()
  if is_draft { sections.push(draft_line(grid)) }
  if audit.rules is some(rules) { sections.push(style_line(grid, audit, rules)) }
  sections.append(common_checks(grid, audit))
  if audit.rules is some(rules) { sections.append(style_checks(audit, rules)) }
  sections.join("")
}

fn common_checks(grid: Grid, audit: Audit) -> List<Text> {
  [
    check_result("Symmetry", symmetry_faults(grid, audit)),
    check_result("Connection", audit.cut_off_areas.map(cut_off_area)),
    check_result("Duplicate answers", audit.repeated_answers.map(repeated_answer)),
    check_result("Unchecked squares", audit.unchecked_squares.map(place => unchecked(grid, place))),
  ]
}

fn style_checks(audit: Audit, rules: Rules) -> List<Text> {
  short = audit.short_entries.map(entry => short_entry(entry, rules))
  var checks: List<Text> = [check_result("Short entries", short)]
  if rules.style.allows_unchecked {
    badly_checked = audit.badly_checked_entries.map(found => badly_checked_entry(found, rules))
    checks.push(check_result("Checking", badly_checked))
  }

  checks
}

fn entry_list(title: Str, entries: [Entry]) -> Text {
  last = entries.last() else return "{title}: none\n"
  number_width = "{last.number}".size
  section(title, entries.map(entry => entry_line(entry, number_width)))
}

fn entry_line(entry: Entry, number_width: Int) -> Text {
  number = "{entry.number}".pad_start(number_width)
  "{number}  {entry.word()} ({entry.answer.size})"
}

fn draft_line(grid: Grid) -> Text {
  count = grid.places().count(place => grid.letter(place) == unfilled)
  "Draft: {count.with_noun("unfilled square")}\n"
}

// This counts every unchecked square, whether or not it's a fault.
fn style_line(grid: Grid, audit: Audit, rules: Rules) -> Text {
  places = grid.places()
  counts: List<Text> = [
    (audit.across.size + audit.down.size).with_noun("entry", "entries"),
    places.count(place => not grid.has_letter(place)).with_noun("black square"),
    places.count(place => grid.has_letter(place)).with_noun("letter"),
    "{checking.unchecked_squares(grid).size.with_commas()} unchecked",
  ]

  "Style {rules.style.name}: {counts.join(", ")}\n"
}

fn symmetry_faults(grid: Grid, audit: Audit) -> List<Text> {
  audit.unmatched_black_squares.map(place => unmatched_black_square(grid, place))
    + audit.unmatched_bars_right.map(place => unmatched_bar(grid, place, :across))
    + audit.unmatched_bars_below.map(place => unmatched_bar(grid, place, :down))
}

fn unmatched_black_square(grid: Grid, place: Place) -> Text {
  "the black square at {place} has no partner at {symmetry.turn(grid, place)}"
}

fn unmatched_bar(grid: Grid, place: Place, direction: Direction) -> Text {
  side = match direction {
    :across => "right of"
    :down => "below"
  }

  "the bar {side} {place} has no partner {side} {symmetry.turn_bar(grid, place, direction)}"
}

// Gives the area's squares a row at a time, as in "row 1, columns 2-4; row 2, column 4".
fn cut_off_area(area: List<Place>) -> Text {
  places = area.sorted_by(place => (place.row, place.column))
  var runs = List<Text>(), first = 0
  for index, place in places {
    if places.get(index + 1) == place.next(:across) { continue }
    runs.push(run_of_squares(places[first], place))
    first = index + 1
  }

  "an area of {area.size.with_noun("square")} is cut off at {runs.join("; ")}"
}

fn run_of_squares(first: Place, last: Place) -> Text {
  if first == last { return "{first}" }
  "row {first.row + 1}, columns {first.column + 1}-{last.column + 1}"
}

fn repeated_answer(uses: List<Entry>) -> Text {
  locations = uses.map(entry => "{entry.number} {entry.direction.name} ({entry.start})")
  "{uses[0].word()} is at {locations.join(" and ")}"
}

fn unchecked(grid: Grid, place: Place) -> Text {
  letter = grid.letter(place) else panic("only a letter can be unchecked")
  missing = Direction.all.filter(direction => not checking.has_word(grid, place, direction))
  "{letter} at {place} has no {missing.map(direction => direction.name).join(" or ")} word"
}

fn short_entry(entry: Entry, rules: Rules) -> Text {
  "{entry_name(entry)} has {entry.answer.size} letters, and needs {rules.shortest()}"
}

fn badly_checked_entry(found: Checking, rules: Rules) -> Text {
  var positions = List<Text>()
  for index, is_unchecked in found.unchecked {
    if is_unchecked { positions.push("{index + 1}") }
  }

  reasons: List<Text> = found.reasons.map(reason => match reason {
    :too_many => "too many ({rules.allowance(found.entry.answer.size)} allowed)"
    :three_in_a_row => "three in a row"
    :two_at_an_end => "two at an end"
    :two_in_a_row => "two in a row"
  })

  "{entry_name(found.entry)} is unchecked at {positions.join(", ")}: {reasons.join("; ")}"
}

fn entry_name(entry: Entry) -> Text {
  "{entry.number} {entry.direction.name} {entry.word()} ({entry.start})"
}

fn check_result(title: Str, faults: [Text]) -> Text {
  outcome = if faults.is_empty() { "ok" } else { faults.size.with_noun("fault") }
  section("{title}: {outcome}", faults)
}

fn verdict(fault_count: Int) -> Text {
  if fault_count == 0 { "No faults found.\n" } else { "{fault_count.with_noun("fault")} found.\n" }
}

fn section(title: Str, lines: [Text]) -> Text {
  var text = "{title}\n"
  for line in lines { text.add("  {line}\n") }
  text
}

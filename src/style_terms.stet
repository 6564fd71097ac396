// The house styles' rules, for claims to use. Like terms.stet, they call none of the code that they
// judge, and they don't read the table of styles.
import ./grid { Grid, Place }
import ./numbering { Entry }
import ./style { Reason, Rules }
import ./terms { is_in_no_entry, is_unchecked, runs_on }

pub spec fn is_too_short(entry: Entry, rules: Rules?) -> Bool {
  rules is some(chosen) and match chosen.min_length {
    some(length) => entry.answer.size < length
    none => entry.answer.size < if chosen.style is :barred { 4 } else { 3 }
  }
}

pub spec fn is_british_or_barred(rules: Rules?) -> Bool {
  rules is some(chosen) and chosen.style is :british | :barred
}

// Whether a square belongs under Unchecked squares.
pub spec fn is_unchecked_fault(grid: Grid, place: Place, rules: Rules?) -> Bool {
  if is_british_or_barred(rules) { is_in_no_entry(grid, place) } else { is_unchecked(grid, place) }
}

// Whether an entry belongs under Checking.
pub spec fn is_badly_checked(grid: Grid, entry: Entry, rules: Rules?) -> Bool {
  is_british_or_barred(rules)
    and rules is some(chosen)
    and breaks_any(unchecked_letters(grid, entry), chosen)
}

// Says of each of an entry's letters whether no word crosses it.
pub spec fn unchecked_letters(grid: Grid, entry: Entry) -> [Bool] {
  range_list(0, entry.answer.size).map(index => not is_crossed(grid, entry, index))
}

pub spec fn is_crossed(grid: Grid, entry: Entry, index: Int) -> Bool {
  (row, column) = (entry.start.row, entry.start.column)
  match entry.direction {
    :across =>
      runs_on(grid, row, column + index, :down) or runs_on(grid, row - 1, column + index, :down)
    :down =>
      runs_on(grid, row + index, column, :across) or runs_on(grid, row + index, column - 1, :across)
  }
}

pub spec fn breaks_any(unchecked: [Bool], rules: Rules) -> Bool {
  breaks(unchecked, rules, :too_many)
    or breaks(unchecked, rules, :three_in_a_row)
    or breaks(unchecked, rules, :two_at_an_end)
    or breaks(unchecked, rules, :two_in_a_row)
}

pub spec fn breaks(unchecked: [Bool], rules: Rules, reason: Reason) -> Bool {
  length = unchecked.size
  match reason {
    :too_many => is_too_many(unchecked.count(it => it), length, rules)
    :three_in_a_row => rules.style is :british
      and any i in 0..length - 2 { unchecked[i] and unchecked[i + 1] and unchecked[i + 2] }
    :two_at_an_end => rules.style is :british
      and length >= 2
      and ((unchecked[0] and unchecked[1]) or (unchecked[length - 2] and unchecked[length - 1]))
    :two_in_a_row => rules.style is :barred
      and any i in 0..length - 1 { unchecked[i] and unchecked[i + 1] }
  }
}

// Rounded down, a count is too many if it's over the style's share of the length. Rounded up, it's
// too many if one fewer would still reach that share.
pub spec fn is_too_many(count: Int, length: Int, rules: Rules) -> Bool {
  if rules.style is :american { return count > 0 }
  parts = if rules.style is :british { 2 } else { 3 }
  if rules.rounds_up { (count - 1) * parts >= length } else { count * parts > length }
}

// The house styles, and what each asks of an entry.
import ./numbering { Entry }
import ./style_terms { breaks, breaks_any, is_too_many, is_too_short }

// A style that allows unchecked letters judges them by the entry, and not square by square.
pub table Style | shortest: MinLength | allows_unchecked: Bool {
  american      | 3                   | false
  british       | 3                   | true
  barred        | 4                   | true
}

pub type MinLength = Int where 2 <= it <= 99

// A style, and the changes that were asked of it.
pub data Rules { style: Style, min_length: MinLength? = none, rounds_up: Bool = false }

// The ways in which an entry can be badly checked, in the order that they're reported.
pub type Reason = too_many | three_in_a_row | two_at_an_end | two_in_a_row

pub fn Rules.shortest(self) -> MinLength { @min_length else @style.shortest }

// Returns how many letters may be unchecked in an entry of this length.
pub fn Rules.allowance(self, length: Size) -> Size {
  claim every count: Int { (count > result) == is_too_many(count, length, self) }

  match @style {
    :american => 0
    :british => if @rounds_up { length.ceil_div(2) } else { length / 2 }
    :barred => if @rounds_up { length.ceil_div(3) } else { length / 3 }
  }
}

pub fn short_entries(entries: [Entry], rules: Rules) -> List<Entry> {
  claim result == entries.filter(entry => is_too_short(entry, rules))

  entries.filter(entry => entry.answer.size < rules.shortest())
}

// Returns what's wrong with an entry's checking, given whether each of its letters is unchecked.
pub fn reasons(unchecked: [Bool], rules: Rules) -> List<Reason> {
  claim result == Reason.all.filter(reason => breaks(unchecked, rules, reason))
  claim result.is_empty() == not breaks_any(unchecked, rules)

  Reason.all.filter(reason => match reason {
    :too_many => unchecked.count(it => it) > rules.allowance(unchecked.size)
    :three_in_a_row => rules.style is :british and has_run(unchecked, 3)
    :two_at_an_end => rules.style is :british and has_two_at_an_end(unchecked)
    :two_in_a_row => rules.style is :barred and has_run(unchecked, 2)
  })
}

fn has_run(unchecked: [Bool], length: Size) -> Bool {
  claim result == any start in 0..=unchecked.size - length {
    every i in start..start + length { unchecked[i] }
  }

  for end in length..=unchecked.size {
    if not unchecked[end - length..end].has(false) { return true }
  }

  false
}

fn has_two_at_an_end(unchecked: [Bool]) -> Bool { unchecked is [true, true, ..] | [.., true, true] }

// Finds the unchecked squares: letters that lack an across word or a down word. With a house style,
// it finds the entries that have too many of them, or have them in the wrong places.
import ./grid { Direction, Grid, Place }
import ./numbering { Entry }
import ./style { Reason, Rules }
import ./style_terms {
  breaks, is_badly_checked, is_british_or_barred, is_crossed, is_unchecked_fault, unchecked_letters,
}
import ./terms { is_in_no_entry, is_in_reading_order, is_unchecked, is_whole_word, lies_in_word }

// `unchecked` says of each of the entry's letters whether it's unchecked.
pub data Checking { entry: Entry, unchecked: List<Bool>, reasons: List<Reason> }

pub fn unchecked_squares(grid: Grid) -> List<Place> {
  claim every place: Place { result.has(place) == is_unchecked(grid, place) }
  claim is_in_reading_order(result)
  claim result.size == grid.places().count(place => is_unchecked(grid, place))

  grid.places().filter(place => lacks_a_word(grid, place))
}

pub fn letters_in_no_entry(grid: Grid) -> List<Place> {
  claim every place: Place { result.has(place) == is_in_no_entry(grid, place) }
  claim is_in_reading_order(result)
  claim result.size == grid.places().count(place => is_in_no_entry(grid, place))

  grid.places().filter(place => {
    grid.has_letter(place)
      and not has_word(grid, place, :across)
      and not has_word(grid, place, :down)
  })
}

pub fn badly_checked_entries(grid: Grid, entries: [Entry], rules: Rules) -> List<Checking> {
  proved require is_british_or_barred(rules)
  proved require every entry in entries { is_entry_of(grid, entry) }
  claim result.map(found => found.entry)
    == entries.filter(entry => is_badly_checked(grid, entry, rules))
  claim every found in result { is_accurate(grid, found, rules) }

  entries
    .map(entry => checking_of(grid, entry, rules))
    .filter(found => not found.reasons.is_empty())
}

// Whether these are just the entry's unchecked letters, and just the rules that it breaks, in
// order.
pub spec fn is_accurate(grid: Grid, found: Checking, rules: Rules) -> Bool {
  found.unchecked == unchecked_letters(grid, found.entry)
    and found.reasons == Reason.all.filter(reason => breaks(found.unchecked, rules, reason))
}

pub spec fn is_entry_of(grid: Grid, entry: Entry) -> Bool {
  entry.answer.size >= 2 and is_whole_word(grid, entry.start, entry.direction, entry.answer)
}

fn checking_of(grid: Grid, entry: Entry, rules: Rules) -> Checking {
  proved require is_entry_of(grid, entry)
  claim result.entry == entry and is_accurate(grid, result, rules)

  unchecked = List.filled_by(entry.answer.size, index => {
    lacks_a_word(grid, entry.start.ahead(entry.direction, index))
  })

  reasons = style.reasons(unchecked, rules)
  Checking { entry, unchecked, reasons }
}

fn lacks_a_word(grid: Grid, place: Place) -> Bool {
  grid.has_letter(place) and not (has_word(grid, place, :across) and has_word(grid, place, :down))
}

pub fn has_word(grid: Grid, place: Place, direction: Direction) -> Bool {
  claim result == lies_in_word(grid, place, direction)

  grid.joins_next(place, direction) or grid.joins_previous(place, direction)
}

// No rules let an entry pass with all of its letters unchecked.
pub proof fn is_crossed_somewhere(grid: Grid, entry: Entry, rules: Rules?) {
  require is_entry_of(grid, entry), not is_badly_checked(grid, entry, rules)
  require not is_unchecked_fault(grid, entry.start, rules)
  claim any index in 0..entry.answer.size { is_crossed(grid, entry, index) }

  // One of the first two letters is checked, whatever the style.
  prove is_crossed(grid, entry, 0) or is_crossed(grid, entry, 1)
}

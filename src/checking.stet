// Finds the unchecked squares: letters that lack an across word or a down word. With a house style,
// it finds the entries that have too many of them, or have them in the wrong places.
import ./grid { Direction, Grid, Place }
import ./numbering { Entry }
import ./style { Reason, Rules }
import ./terms { is_fully_checked, is_in_reading_order, is_unchecked, lies_in_word }

// `unchecked` says of each of the entry's letters whether it's unchecked.
pub data Checking { entry: Entry, unchecked: List<Bool>, reasons: List<Reason> }

pub fn unchecked_squares(grid: Grid) -> List<Place> {
  claim every place: Place { result.has(place) == is_unchecked(grid, place) }
  claim is_in_reading_order(result)
  claim result.size == grid.places().count(place => is_unchecked(grid, place))
  claim result.is_empty() == is_fully_checked(grid)

  grid.places().filter(place => lacks_a_word(grid, place))
}

pub fn letters_in_no_entry(grid: Grid) -> List<Place> {
  grid.places().filter(place => {
    grid.has_letter(place)
      and not has_word(grid, place, :across)
      and not has_word(grid, place, :down)
  })
}

pub fn badly_checked_entries(grid: Grid, entries: [Entry], rules: Rules) -> List<Checking> {
  entries
    .map(entry => checking_of(grid, entry, rules))
    .filter(found => not found.reasons.is_empty())
}

fn checking_of(grid: Grid, entry: Entry, rules: Rules) -> Checking {
  unchecked = List.filled_by(entry.answer.size, index => {
    lacks_a_word(grid, entry.start.ahead(entry.direction, index))
  })

  reasons = style.reasons(unchecked, rules)
  Checking { entry, unchecked, reasons }
}

fn lacks_a_word(grid: Grid, place: Place) -> Bool {
  grid.has_letter(place) and not (has_word(grid, place, :across) and has_word(grid, place, :down))
}

pub fn has_word(grid: Grid, place: Place, direction: Direction) -> Bool {
  claim result == lies_in_word(grid, place, direction)

  grid.joins_next(place, direction) or grid.joins_previous(place, direction)
}

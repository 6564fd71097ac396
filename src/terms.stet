// The spec's terms, for claims to use. They read the grid's fields directly, and call none of the
// code that they judge, so that one slip can't change both.
import ./grid { Direction, Grid, Place }

pub spec fn is_white(grid: Grid, row: Int, column: Int) -> Bool {
  0 <= row < grid.rows.size
    and 0 <= column < grid.width
    and grid.rows[row][column].letter is not none
}

// Whether a word runs from this square into the next, with no edge, black square or bar to end it.
pub spec fn runs_on(grid: Grid, row: Int, column: Int, direction: Direction) -> Bool {
  is_white(grid, row, column) and match direction {
    :across => is_white(grid, row, column + 1) and not grid.rows[row][column].has_bar_right
    :down => is_white(grid, row + 1, column) and not grid.rows[row][column].has_bar_below
  }
}

// The same, for the square that's `steps` further along from `start`.
pub spec fn runs_on_from(grid: Grid, start: Place, direction: Direction, steps: Int) -> Bool {
  match direction {
    :across => runs_on(grid, start.row, start.column + steps, :across)
    :down => runs_on(grid, start.row + steps, start.column, :down)
  }
}

pub spec fn begins_word(grid: Grid, place: Place, direction: Direction) -> Bool {
  runs_on_from(grid, place, direction, 0) and not runs_on_from(grid, place, direction, -1)
}

// Whether these are the letters from `start` up to the first edge, black square or bar.
pub spec fn is_whole_word(grid: Grid, start: Place, direction: Direction, letters: [Char]) -> Bool {
  (every i in 0..letters.size { letter_from(grid, start, direction, i) == letters[i] })
    and (every i in 0..letters.size - 1 { runs_on_from(grid, start, direction, i) })
    and not runs_on_from(grid, start, direction, letters.size - 1)
}

spec fn letter_from(grid: Grid, start: Place, direction: Direction, steps: Int) -> Char? {
  row = if direction is :down { start.row + steps } else { start.row }
  column = if direction is :across { start.column + steps } else { start.column }
  if is_white(grid, row, column) { grid.rows[row][column].letter } else { none }
}

pub spec fn reads_before(a: Place, b: Place) -> Bool {
  a.row < b.row or (a.row == b.row and a.column < b.column)
}

// This also means that no place is listed twice.
pub spec fn is_in_reading_order(places: [Place]) -> Bool {
  every j in 0..places.size {
    every i in 0..j { reads_before(places[i], places[j]) }
  }
}

pub spec fn is_black(grid: Grid, row: Int, column: Int) -> Bool {
  0 <= row < grid.rows.size and 0 <= column < grid.width and not is_white(grid, row, column)
}

pub spec fn is_barred(grid: Grid, row: Int, column: Int, direction: Direction) -> Bool {
  0 <= row < grid.rows.size and 0 <= column < grid.width and match direction {
    :across => grid.rows[row][column].has_bar_right
    :down => grid.rows[row][column].has_bar_below
  }
}

pub spec fn has_bars_only_between_letters(grid: Grid) -> Bool {
  every place: Place {
    (not is_barred(grid, place.row, place.column, :across)
        or (is_white(grid, place.row, place.column)
          and is_white(grid, place.row, place.column + 1)))
      and (not is_barred(grid, place.row, place.column, :down)
        or (is_white(grid, place.row, place.column)
          and is_white(grid, place.row + 1, place.column)))
  }
}

pub spec fn is_unmatched_black(grid: Grid, place: Place) -> Bool {
  is_black(grid, place.row, place.column)
    and not is_black(grid, grid.rows.size - 1 - place.row, grid.width - 1 - place.column)
}

// A half turn takes a bar on a square's right to the opposite square's left, and one below to
// above.
pub spec fn is_unmatched_bar(grid: Grid, place: Place, direction: Direction) -> Bool {
  row = grid.rows.size - 1 - place.row
  column = grid.width - 1 - place.column
  is_barred(grid, place.row, place.column, direction) and not match direction {
    :across => is_barred(grid, row, column - 1, :across)
    :down => is_barred(grid, row - 1, column, :down)
  }
}

// Whether two squares are side by side in a word.
pub spec fn are_linked(grid: Grid, a: Place, b: Place) -> Bool {
  is_followed_by(grid, a, b) or is_followed_by(grid, b, a)
}

spec fn is_followed_by(grid: Grid, a: Place, b: Place) -> Bool {
  (b.row == a.row and b.column == a.column + 1 and runs_on(grid, a.row, a.column, :across))
    or (b.row == a.row + 1 and b.column == a.column and runs_on(grid, a.row, a.column, :down))
}

// Each square but the first is linked to an earlier one, so there's a way from any to any other.
pub spec fn is_connected(grid: Grid, area: [Place]) -> Bool {
  area.size > 0 and every j in 1..area.size {
    any i in 0..j { are_linked(grid, area[i], area[j]) }
  }
}

// Whether no word leads out of an area.
pub spec fn is_sealed(grid: Grid, area: [Place]) -> Bool {
  every inside in area {
    every other: Place {
      if are_linked(grid, inside, other) { area.has(other) }
    }
  }
}

// Whether no area is larger than this one, and it begins before any other of its size.
pub spec fn is_main_area(areas: [List<Place>], main: Int) -> Bool {
  0 <= main < areas.size and every other, area in areas {
    other == main
      or area.size < areas[main].size
      or (area.size == areas[main].size and begins_before(areas[main], area))
  }
}

// Whether one area has a square that comes before all those of another.
spec fn begins_before(a: [Place], b: [Place]) -> Bool {
  any first in a {
    every place in b { reads_before(first, place) }
  }
}

pub spec fn lies_in_word(grid: Grid, place: Place, direction: Direction) -> Bool {
  runs_on_from(grid, place, direction, 0) or runs_on_from(grid, place, direction, -1)
}

pub spec fn is_unchecked(grid: Grid, place: Place) -> Bool {
  is_white(grid, place.row, place.column)
    and (not lies_in_word(grid, place, :across) or not lies_in_word(grid, place, :down))
}

pub spec fn is_in_no_entry(grid: Grid, place: Place) -> Bool {
  is_white(grid, place.row, place.column)
    and not lies_in_word(grid, place, :across)
    and not lies_in_word(grid, place, :down)
}

// Whether the pattern looks the same after a half turn. This compares each square with the one that
// takes its place, and so doesn't depend on what counts as an unmatched square or bar.
pub spec fn is_symmetric(grid: Grid) -> Bool {
  every place: Place { looks_the_same_turned(grid, place) }
}

spec fn looks_the_same_turned(grid: Grid, place: Place) -> Bool {
  row = grid.rows.size - 1 - place.row
  column = grid.width - 1 - place.column
  is_white(grid, place.row, place.column) == is_white(grid, row, column)
    and is_barred(grid, place.row, place.column, :across)
      == is_barred(grid, row, column - 1, :across)
    and is_barred(grid, place.row, place.column, :down) == is_barred(grid, row - 1, column, :down)
}

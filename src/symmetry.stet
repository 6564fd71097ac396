// Finds what keeps a grid's pattern from looking the same after a half turn.
import ./grid { Direction, Grid, Place }
import ./terms { is_in_reading_order, is_symmetric, is_unmatched_bar, is_unmatched_black }

// Returns the black squares that a half turn would put on a letter.
pub fn unmatched_black_squares(grid: Grid) -> List<Place> {
  claim every place: Place { result.has(place) == is_unmatched_black(grid, place) }
  claim is_in_reading_order(result)
  claim result.size == grid.places().count(place => is_unmatched_black(grid, place))

  grid.places().filter(place => not grid.has_letter(place) and grid.has_letter(turn(grid, place)))
}

// Returns the squares that are followed by a bar which a half turn would put where there's none.
pub fn unmatched_bars(grid: Grid, direction: Direction) -> List<Place> {
  claim every place: Place {
    result.has(place) == is_unmatched_bar(grid, place, direction)
  }

  claim is_in_reading_order(result)
  claim result.size == grid.places().count(place => is_unmatched_bar(grid, place, direction))

  grid.places().filter(place => {
    grid.has_bar_after(place, direction)
      and not grid.has_bar_after(turn_bar(grid, place, direction), direction)
  })
}

pub fn turn(grid: Grid, place: Place) -> Place {
  Place { row: grid.height() - 1 - place.row, column: grid.width - 1 - place.column }
}

// Returns the square that the bar after `place` would follow. A half turn swaps the squares on a
// bar's two sides, so that's where the second of them goes.
pub fn turn_bar(grid: Grid, place: Place, direction: Direction) -> Place {
  turn(grid, place.next(direction))
}

// Nothing is reported exactly when the pattern looks the same after a half turn.
pub proof fn finds_every_asymmetry(grid: Grid) {
  spec black = unmatched_black_squares(grid)
  spec right = unmatched_bars(grid, :across)
  spec below = unmatched_bars(grid, :down)
  claim is_symmetric(grid) == (black.is_empty() and right.is_empty() and below.is_empty())
}

// Finds the unchecked squares: letters that lack an across word or a down word.
import ./grid { Direction, Grid, Place }
import ./terms { is_fully_checked, is_in_reading_order, is_unchecked, lies_in_word }

pub fn unchecked_squares(grid: Grid) -> List<Place> {
  claim every place: Place { result.has(place) == is_unchecked(grid, place) }
  claim is_in_reading_order(result)
  claim result.size == grid.places().count(place => is_unchecked(grid, place))
  claim result.is_empty() == is_fully_checked(grid)

  grid.places().filter(place => {
    grid.has_letter(place) and not (has_word(grid, place, :across) and has_word(grid, place, :down))
  })
}

pub fn has_word(grid: Grid, place: Place, direction: Direction) -> Bool {
  claim result == lies_in_word(grid, place, direction)

  grid.joins_next(place, direction) or grid.joins_previous(place, direction)
}

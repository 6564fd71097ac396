// Gathers all that there is to say about a grid.
import ./checking { Checking }
import ./connection
import ./duplicates
import ./grid { Grid, Place }
import ./numbering { Entry }
import ./style { Rules }
import ./symmetry
import ./terms {
  is_connected, is_fully_checked, is_in_reading_order, is_symmetric, is_unchecked, is_unmatched_bar,
  is_unmatched_black, is_white,
}

pub data Audit {
  rules: Rules?,
  across: List<Entry>,
  down: List<Entry>,
  unmatched_black_squares: List<Place>,
  unmatched_bars_right: List<Place>,
  unmatched_bars_below: List<Place>,
  cut_off_areas: List<List<Place>>,
  repeated_answers: List<List<Entry>>,
  unchecked_squares: List<Place>,  // just those that are faults
  short_entries: List<Entry>,
  badly_checked_entries: List<Checking>,
}

// With no rules, the grid is audited without a house style.
pub fn audit(grid: Grid, rules: Rules?) -> Audit {
  claim never panics

  // A grid passes exactly when it meets all four checks.
  claim (result.fault_count() == 0)
    == (is_symmetric(grid)
      and connection.areas(grid).size <= 1
      and duplicates.has_no_repeats(result.across + result.down)
      and is_fully_checked(grid))

  // However a grid comes to pass, no letter in it is out of a solver's reach.
  claim if result.fault_count() == 0 {
    every area in connection.areas(grid) {
      is_connected(grid, area) and every place: Place {
        if is_white(grid, place.row, place.column) { area.has(place) }
      }
    }
  }

  claim result.across == numbering.entries(grid, :across)
  claim result.down == numbering.entries(grid, :down)

  // Each list has all the faults of its own kind and no others, and has each of them once.
  claim every place: Place {
    result.unmatched_black_squares.has(place) == is_unmatched_black(grid, place)
      and result.unmatched_bars_right.has(place) == is_unmatched_bar(grid, place, :across)
      and result.unmatched_bars_below.has(place) == is_unmatched_bar(grid, place, :down)
      and result.unchecked_squares.has(place) == is_unchecked(grid, place)
  }

  claim is_in_reading_order(result.unmatched_black_squares)
    and is_in_reading_order(result.unmatched_bars_right)
    and is_in_reading_order(result.unmatched_bars_below)
    and is_in_reading_order(result.unchecked_squares)

  claim result.cut_off_areas == connection.cut_off_areas(grid)
  claim result.repeated_answers == duplicates.repeated_answers(result.across + result.down)

  // Every fault counts once. So does a repeated answer, and every area but one.
  spec places = grid.places()
  claim result.fault_count()
    == places.count(place => is_unmatched_black(grid, place))
      + places.count(place => is_unmatched_bar(grid, place, :across))
      + places.count(place => is_unmatched_bar(grid, place, :down))
      + max(connection.areas(grid).size - 1, 0)
      + result.repeated_answers.size
      + places.count(place => is_unchecked(grid, place))

  proof symmetry.finds_every_asymmetry(grid)
  across = numbering.entries(grid, :across)
  down = numbering.entries(grid, :down)
  entries = across + down
  (unchecked_squares, badly_checked_entries) = match rules {
    some(chosen) if chosen.style.allows_unchecked =>
      (checking.letters_in_no_entry(grid), checking.badly_checked_entries(grid, entries, chosen))
    else => (checking.unchecked_squares(grid), List<Checking>())
  }

  Audit {
    rules,
    across,
    down,
    unmatched_black_squares: symmetry.unmatched_black_squares(grid),
    unmatched_bars_right: symmetry.unmatched_bars(grid, :across),
    unmatched_bars_below: symmetry.unmatched_bars(grid, :down),
    cut_off_areas: connection.cut_off_areas(grid),
    repeated_answers: duplicates.repeated_answers(entries),
    unchecked_squares,
    short_entries: if rules is some(chosen) { style.short_entries(entries, chosen) } else { [] },
    badly_checked_entries,
  }
}

pub fn Audit.fault_count(self) -> Int {
  @unmatched_black_squares.size
    + @unmatched_bars_right.size
    + @unmatched_bars_below.size
    + @cut_off_areas.size
    + @repeated_answers.size
    + @unchecked_squares.size
    + @short_entries.size
    + @badly_checked_entries.size
}

// Gathers all that there is to say about a grid.
import ./checking { Checking }
import ./connection
import ./duplicates
import ./grid { Grid, Place }
import ./numbering { Entry }
import ./style { Rules }
import ./style_terms { is_badly_checked, is_crossed, is_too_short, is_unchecked_fault }
import ./symmetry
import ./terms {
  is_connected, is_in_no_entry, is_in_reading_order, is_symmetric, is_unmatched_bar,
  is_unmatched_black, is_white,
}

pub data Audit {
  rules: Rules?,
  across: List<Entry>,
  down: List<Entry>,
  unmatched_black_squares: List<Place>,
  unmatched_bars_right: List<Place>,
  unmatched_bars_below: List<Place>,
  cut_off_areas: List<List<Place>>,
  repeated_answers: List<List<Entry>>,
  unchecked_squares: List<Place>,  // just those that are faults
  short_entries: List<Entry>,
  badly_checked_entries: List<Checking>,
}

// With no rules, the grid is audited without a house style.
pub fn audit(grid: Grid, rules: Rules?) -> Audit {
  claim never panics

  // A grid passes exactly when it meets every check that applies.
  claim (result.fault_count() == 0)
    == (is_symmetric(grid)
      and connection.areas(grid).size <= 1
      and duplicates.has_no_repeats(result.across + result.down)
      and (every place: Place { not is_unchecked_fault(grid, place, rules) })
      and every entry in result.across + result.down {
        not is_too_short(entry, rules) and not is_badly_checked(grid, entry, rules)
      })

  // However a grid comes to pass, no letter in it is out of a solver's reach.
  claim if result.fault_count() == 0 {
    every area in connection.areas(grid) {
      is_connected(grid, area) and every place: Place {
        if is_white(grid, place.row, place.column) { area.has(place) }
      }
    }
  }

  // Nor has it a letter that no clue leads to, or an answer that no other helps to solve.
  claim if result.fault_count() == 0 {
    (every place: Place { not is_in_no_entry(grid, place) })
      and every entry in result.across + result.down {
        any index in 0..entry.answer.size { is_crossed(grid, entry, index) }
      }
  }

  // This lets a proof about an audit use what's known of its parts.
  claim numbering.entries(grid, :across) returns _
    and numbering.entries(grid, :down) returns _
    and connection.cut_off_areas(grid) returns _

  claim result.rules == rules
  claim result.across == numbering.entries(grid, :across)
  claim result.down == numbering.entries(grid, :down)

  // Each list has all the faults of its own kind and no others, and has each of them once.
  claim every place: Place {
    result.unmatched_black_squares.has(place) == is_unmatched_black(grid, place)
      and result.unmatched_bars_right.has(place) == is_unmatched_bar(grid, place, :across)
      and result.unmatched_bars_below.has(place) == is_unmatched_bar(grid, place, :down)
      and result.unchecked_squares.has(place) == is_unchecked_fault(grid, place, rules)
  }

  claim is_in_reading_order(result.unmatched_black_squares)
    and is_in_reading_order(result.unmatched_bars_right)
    and is_in_reading_order(result.unmatched_bars_below)
    and is_in_reading_order(result.unchecked_squares)

  claim result.unmatched_black_squares == symmetry.unmatched_black_squares(grid)
    and result.unmatched_bars_right == symmetry.unmatched_bars(grid, :across)
    and result.unmatched_bars_below == symmetry.unmatched_bars(grid, :down)

  claim result.cut_off_areas == connection.cut_off_areas(grid)
  claim result.repeated_answers == duplicates.repeated_answers(result.across + result.down)

  claim result.short_entries
    == (result.across + result.down).filter(entry => is_too_short(entry, rules))
  claim result.badly_checked_entries.map(found => found.entry)
    == (result.across + result.down).filter(entry => is_badly_checked(grid, entry, rules))
  claim every found in result.badly_checked_entries {
    rules is some(chosen) and checking.is_accurate(grid, found, chosen)
  }

  // Every fault counts once. So does a repeated answer, and every area but one.
  spec places = grid.places()
  claim result.fault_count()
    == places.count(place => is_unmatched_black(grid, place))
      + places.count(place => is_unmatched_bar(grid, place, :across))
      + places.count(place => is_unmatched_bar(grid, place, :down))
      + max(connection.areas(grid).size - 1, 0)
      + result.repeated_answers.size
      + places.count(place => is_unchecked_fault(grid, place, rules))
      + result.short_entries.size
      + result.badly_checked_entries.size

  proof symmetry.finds_every_asymmetry(grid)
  across = numbering.entries(grid, :across)
  down = numbering.entries(grid, :down)
  entries = across + down
  (unchecked_squares, badly_checked_entries) = match rules {
    some(chosen) if chosen.style.allows_unchecked =>
      (checking.letters_in_no_entry(grid), checking.badly_checked_entries(grid, entries, chosen))
    else => (checking.unchecked_squares(grid), List<Checking>())
  }

  short_entries = if rules is some(chosen) { style.short_entries(entries, chosen) } else { [] }
  prove unchecked_squares.size == places.count(place => is_unchecked_fault(grid, place, rules))
  prove unchecked_squares.is_empty()
    == every place: Place { not is_unchecked_fault(grid, place, rules) }
  prove badly_checked_entries.is_empty()
    == every entry in entries { not is_badly_checked(grid, entry, rules) }
  prove if unchecked_squares.is_empty() and badly_checked_entries.is_empty() {
    every entry in entries {
      any index in 0..entry.answer.size { is_crossed(grid, entry, index) }
    }
  } by {
    prove every entry in entries {
      any index in 0..entry.answer.size { is_crossed(grid, entry, index) }
    } by {
      checking.is_crossed_somewhere(grid, entry, rules)
    }
  }

  Audit {
    rules,
    across,
    down,
    unmatched_black_squares: symmetry.unmatched_black_squares(grid),
    unmatched_bars_right: symmetry.unmatched_bars(grid, :across),
    unmatched_bars_below: symmetry.unmatched_bars(grid, :down),
    cut_off_areas: connection.cut_off_areas(grid),
    repeated_answers: duplicates.repeated_answers(entries),
    unchecked_squares,
    short_entries,
    badly_checked_entries,
  }
}

// A style changes nothing that a solver sees, and hides no fault but an unchecked letter of an
// entry.
pub proof fn style_hides_nothing(grid: Grid, rules: Rules) {
  spec plain = audit(grid, none)
  spec styled = audit(grid, rules)
  claim styled.across == plain.across and styled.down == plain.down
  claim styled.unmatched_black_squares == plain.unmatched_black_squares
    and styled.unmatched_bars_right == plain.unmatched_bars_right
    and styled.unmatched_bars_below == plain.unmatched_bars_below
    and styled.cut_off_areas == plain.cut_off_areas
    and styled.repeated_answers == plain.repeated_answers

  claim every place: Place {
    if is_in_no_entry(grid, place) { styled.unchecked_squares.has(place) }
  }
}

pub fn Audit.fault_count(self) -> Int {
  @unmatched_black_squares.size
    + @unmatched_bars_right.size
    + @unmatched_bars_below.size
    + @cut_off_areas.size
    + @repeated_answers.size
    + @unchecked_squares.size
    + @short_entries.size
    + @badly_checked_entries.size
}

// Proves what an audit's count of faults means, and that a style hides none. Nothing here is run.
import ./audit { audit }
import ./checking
import ./connection
import ./duplicates
import ./grid { Grid, Place }
import ./style { Rules }
import ./style_terms { is_badly_checked, is_crossed, is_too_short, is_unchecked_fault }
import ./symmetry
import ./terms {
  is_connected, is_in_no_entry, is_symmetric, is_unmatched_bar, is_unmatched_black, is_white,
}

// A grid passes exactly when it meets every check that applies.
pub proof fn passes_exactly_when_sound(grid: Grid, rules: Rules?) {
  spec found = audit(grid, rules)
  claim (found.fault_count() == 0)
    == (is_symmetric(grid)
      and connection.areas(grid).size <= 1
      and duplicates.has_no_repeats(found.across + found.down)
      and (every place: Place { not is_unchecked_fault(grid, place, rules) })
      and every entry in found.across + found.down {
        not is_too_short(entry, rules) and not is_badly_checked(grid, entry, rules)
      })

  symmetry.finds_every_asymmetry(grid)
  prove found.short_entries.is_empty()
    == every entry in found.across + found.down { not is_too_short(entry, rules) }
}

pub proof fn passing_grid_can_be_solved(grid: Grid, rules: Rules?) {
  spec found = audit(grid, rules)

  // However a grid comes to pass, no letter in it is out of a solver's reach.
  claim if found.fault_count() == 0 {
    every area in connection.areas(grid) {
      is_connected(grid, area) and every place: Place {
        if is_white(grid, place.row, place.column) { area.has(place) }
      }
    }
  }

  // Nor has it a letter that no clue leads to, or an answer that no other helps to solve.
  claim if found.fault_count() == 0 {
    (every place: Place { not is_in_no_entry(grid, place) })
      and every entry in found.across + found.down {
        any index in 0..entry.answer.size { is_crossed(grid, entry, index) }
      }
  }

  if found.fault_count() == 0 {
    prove every entry in found.across + found.down {
      any index in 0..entry.answer.size { is_crossed(grid, entry, index) }
    } by {
      checking.is_crossed_somewhere(grid, entry, rules)
    }
  }
}

// A repeated answer is one fault, and so is every area but one.
pub proof fn each_fault_counts_once(grid: Grid, rules: Rules?) {
  spec found = audit(grid, rules)
  spec places = grid.places()
  claim found.fault_count()
    == places.count(place => is_unmatched_black(grid, place))
      + places.count(place => is_unmatched_bar(grid, place, :across))
      + places.count(place => is_unmatched_bar(grid, place, :down))
      + max(connection.areas(grid).size - 1, 0)
      + found.repeated_answers.size
      + places.count(place => is_unchecked_fault(grid, place, rules))
      + found.short_entries.size
      + found.badly_checked_entries.size
}

// A style changes nothing that a solver sees, and hides no fault but an unchecked letter of an
// entry.
pub proof fn style_hides_nothing(grid: Grid, rules: Rules) {
  spec plain = audit(grid, none)
  spec styled = audit(grid, rules)
  claim styled.across == plain.across and styled.down == plain.down
  claim styled.unmatched_black_squares == plain.unmatched_black_squares
    and styled.unmatched_bars_right == plain.unmatched_bars_right
    and styled.unmatched_bars_below == plain.unmatched_bars_below
    and styled.cut_off_areas == plain.cut_off_areas
    and styled.repeated_answers == plain.repeated_answers

  claim every place: Place {
    if is_in_no_entry(grid, place) { styled.unchecked_squares.has(place) }
  }
}

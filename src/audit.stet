// Gathers all that there is to say about a grid. verdict.stet proves what its count of faults
// means.
import ./checking { Checking }
import ./connection
import ./duplicates
import ./grid { Grid, Place }
import ./numbering { Entry }
import ./style { Rules }
import ./style_terms { is_badly_checked, is_too_short, is_unchecked_fault }
import ./symmetry
import ./terms { is_in_reading_order, is_unmatched_bar, is_unmatched_black }

pub data Audit {
  rules: Rules?,
  across: List<Entry>,
  down: List<Entry>,
  unmatched_black_squares: List<Place>,
  unmatched_bars_right: List<Place>,
  unmatched_bars_below: List<Place>,
  cut_off_areas: List<List<Place>>,
  repeated_answers: List<List<Entry>>,
  unchecked_squares: List<Place>,  // just those that are faults
  short_entries: List<Entry>,
  badly_checked_entries: List<Checking>,
}

// With no rules, the grid is audited without a house style.
pub fn audit(grid: Grid, rules: Rules?) -> Audit {
  claim never panics

  claim result.rules == rules
  claim result.across == numbering.entries(grid, :across)
  claim result.down == numbering.entries(grid, :down)

  // Each list has all the faults of its own kind and no others, and has each of them once.
  claim every place: Place {
    result.unmatched_black_squares.has(place) == is_unmatched_black(grid, place)
      and result.unmatched_bars_right.has(place) == is_unmatched_bar(grid, place, :across)
      and result.unmatched_bars_below.has(place) == is_unmatched_bar(grid, place, :down)
      and result.unchecked_squares.has(place) == is_unchecked_fault(grid, place, rules)
  }

  claim is_in_reading_order(result.unmatched_black_squares)
    and is_in_reading_order(result.unmatched_bars_right)
    and is_in_reading_order(result.unmatched_bars_below)
    and is_in_reading_order(result.unchecked_squares)

  claim result.unchecked_squares.size
    == grid.places().count(place => is_unchecked_fault(grid, place, rules))
  claim result.cut_off_areas == connection.cut_off_areas(grid)
  claim result.repeated_answers == duplicates.repeated_answers(result.across + result.down)
  claim result.repeated_answers.is_empty() == duplicates.has_no_repeats(result.across + result.down)
  claim result.short_entries
    == (result.across + result.down).filter(entry => is_too_short(entry, rules))
  claim result.badly_checked_entries.map(found => found.entry)
    == (result.across + result.down).filter(entry => is_badly_checked(grid, entry, rules))
  claim every found in result.badly_checked_entries {
    rules is some(chosen) and checking.is_accurate(grid, found, chosen)
  }

  // The claims above say what the symmetry lists hold, in the spec's terms. This says where they
  // come from, so that verdict.stet can count them, and show that no style changes them.
  claim result.unmatched_black_squares == symmetry.unmatched_black_squares(grid)
    and result.unmatched_bars_right == symmetry.unmatched_bars(grid, :across)
    and result.unmatched_bars_below == symmetry.unmatched_bars(grid, :down)

  // This lets a proof about an audit use what's known of its parts.
  claim numbering.entries(grid, :across) returns _
    and numbering.entries(grid, :down) returns _
    and symmetry.unmatched_black_squares(grid) returns _
    and symmetry.unmatched_bars(grid, :across) returns _
    and symmetry.unmatched_bars(grid, :down) returns _
    and connection.cut_off_areas(grid) returns _

  across = numbering.entries(grid, :across)
  down = numbering.entries(grid, :down)
  entries = across + down
  Audit {
    rules,
    across,
    down,
    unmatched_black_squares: symmetry.unmatched_black_squares(grid),
    unmatched_bars_right: symmetry.unmatched_bars(grid, :across),
    unmatched_bars_below: symmetry.unmatched_bars(grid, :down),
    cut_off_areas: connection.cut_off_areas(grid),
    repeated_answers: duplicates.repeated_answers(entries),
    unchecked_squares: unchecked_faults(grid, rules),
    short_entries: length_faults(entries, rules),
    badly_checked_entries: checking_faults(grid, entries, rules),
  }
}

// Under a style that allows unchecked letters, one is only a fault by itself if it's in no entry.
fn unchecked_faults(grid: Grid, rules: Rules?) -> List<Place> {
  if rules is some(chosen) and chosen.style.allows_unchecked {
    checking.letters_in_no_entry(grid)
  } else {
    checking.unchecked_squares(grid)
  }
}

// Without a style, no entry is too short.
fn length_faults(entries: [Entry], rules: Rules?) -> List<Entry> {
  if rules is some(chosen) { style.short_entries(entries, chosen) } else { [] }
}

// Only a style that allows unchecked letters judges them by the entry.
fn checking_faults(grid: Grid, entries: [Entry], rules: Rules?) -> List<Checking> {
  proved require every entry in entries { checking.is_entry_of(grid, entry) }

  if rules is some(chosen) and chosen.style.allows_unchecked {
    checking.badly_checked_entries(grid, entries, chosen)
  } else {
    []
  }
}

pub fn Audit.fault_count(self) -> Int {
  @unmatched_black_squares.size
    + @unmatched_bars_right.size
    + @unmatched_bars_below.size
    + @cut_off_areas.size
    + @repeated_answers.size
    + @unchecked_squares.size
    + @short_entries.size
    + @badly_checked_entries.size
}

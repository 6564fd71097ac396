// Proves that a draft's audit still stands when it's filled in. Nothing here is run.
//
// A name that begins with is_, are_ or has_ defines a term. The rest are lemmas, each named for
// what it proves.
import ./audit { audit }
import ./connection
import ./grid { Direction, Grid, Place }
import ./numbering { Entry }
import ./style { Rules }
import ./style_terms { is_badly_checked, is_too_short, unchecked_letters }
import ./terms { is_barred, is_connected, is_in_reading_order, is_sealed, is_white, reads_before }

// Whether two grids differ only in what's written in their white squares.
pub spec fn has_same_pattern(a: Grid, b: Grid) -> Bool {
  a.rows.size == b.rows.size and a.width == b.width and every row in 0..a.rows.size {
    every column in 0..a.width {
      is_white(a, row, column) == is_white(b, row, column)
        and is_barred(a, row, column, :across) == is_barred(b, row, column, :across)
        and is_barred(a, row, column, :down) == is_barred(b, row, column, :down)
    }
  }
}

// Whether two lists of entries differ only in their letters.
pub spec fn are_same_slots(a: [Entry], b: [Entry]) -> Bool {
  a.size == b.size and every i in 0..a.size { is_same_slot(a[i], b[i]) }
}

spec fn is_same_slot(a: Entry, b: Entry) -> Bool {
  a.number == b.number
    and a.direction == b.direction
    and a.start == b.start
    and a.answer.size == b.answer.size
}

// Whether two lists have the same areas in the same order, however each orders its squares.
pub spec fn are_same_areas(a: [List<Place>], b: [List<Place>]) -> Bool {
  a.size == b.size and every i in 0..a.size { is_same_area(a[i], b[i]) }
}

spec fn is_same_area(a: [Place], b: [Place]) -> Bool {
  a.size == b.size and (every place in a { b.has(place) }) and every place in b { a.has(place) }
}

pub proof fn filling_keeps_numbers(draft: Grid, filled: Grid, direction: Direction) {
  require has_same_pattern(draft, filled)
  claim numbering.numbered_squares(draft) == numbering.numbered_squares(filled)
  claim are_same_slots(numbering.entries(draft, direction), numbering.entries(filled, direction))

  reading_order_fixes_the_list(
    numbering.numbered_squares(draft),
    numbering.numbered_squares(filled),
  )
  a = numbering.entries(draft, direction)
  b = numbering.entries(filled, direction)
  reading_order_fixes_the_list(a.map(entry => entry.start), b.map(entry => entry.start))
}

pub proof fn filling_keeps_square_faults(draft: Grid, filled: Grid, rules: Rules?) {
  require has_same_pattern(draft, filled)

  spec a = audit(draft, rules)
  spec b = audit(filled, rules)
  claim a.unmatched_black_squares == b.unmatched_black_squares
    and a.unmatched_bars_right == b.unmatched_bars_right
    and a.unmatched_bars_below == b.unmatched_bars_below
    and a.unchecked_squares == b.unchecked_squares

  reading_order_fixes_the_list(a.unmatched_black_squares, b.unmatched_black_squares)
  reading_order_fixes_the_list(a.unmatched_bars_right, b.unmatched_bars_right)
  reading_order_fixes_the_list(a.unmatched_bars_below, b.unmatched_bars_below)
  reading_order_fixes_the_list(a.unchecked_squares, b.unchecked_squares)
}

pub proof fn filling_keeps_entry_faults(draft: Grid, filled: Grid, rules: Rules?) {
  require has_same_pattern(draft, filled)

  spec a = audit(draft, rules)
  spec b = audit(filled, rules)
  claim are_same_slots(a.across, b.across) and are_same_slots(a.down, b.down)
  claim are_same_slots(a.short_entries, b.short_entries)
  claim a.badly_checked_entries.size == b.badly_checked_entries.size
    and every i, found in a.badly_checked_entries {
      other = b.badly_checked_entries[i]
      is_same_slot(found.entry, other.entry)
        and found.unchecked == other.unchecked
        and found.reasons == other.reasons
    }

  filling_keeps_numbers(draft, filled, :across)
  filling_keeps_numbers(draft, filled, :down)
  filling_keeps_entries_at_fault(draft, filled, a.across + a.down, b.across + b.down, rules)
  prove every i, found in a.badly_checked_entries {
    found.unchecked == b.badly_checked_entries[i].unchecked
  } by {
    filling_keeps_unchecked_letters(draft, filled, found.entry, b.badly_checked_entries[i].entry)
  }
}

pub proof fn filling_keeps_cut_off_areas(draft: Grid, filled: Grid) {
  require has_same_pattern(draft, filled)
  claim are_same_areas(connection.cut_off_areas(draft), connection.cut_off_areas(filled))

  filling_keeps_areas(draft, filled)
}

// No fill mends a draft's pattern, and the only new fault that one can bring is a repeated answer.
pub proof fn filling_keeps_fault_count(draft: Grid, filled: Grid, rules: Rules?) {
  require has_same_pattern(draft, filled)

  spec a = audit(draft, rules)
  spec b = audit(filled, rules)
  claim a.fault_count() - a.repeated_answers.size == b.fault_count() - b.repeated_answers.size

  filling_keeps_square_faults(draft, filled, rules)
  filling_keeps_entry_faults(draft, filled, rules)
  filling_keeps_cut_off_areas(draft, filled)
}

proof fn filling_keeps_entries_at_fault(
  draft: Grid,
  filled: Grid,
  a: [Entry],
  b: [Entry],
  rules: Rules?,
) {
  require has_same_pattern(draft, filled), are_same_slots(a, b)
  decreases a.size
  claim are_same_slots(
    a.filter(entry => is_too_short(entry, rules)),
    b.filter(entry => is_too_short(entry, rules)),
  )
  claim are_same_slots(
    a.filter(entry => is_badly_checked(draft, entry, rules)),
    b.filter(entry => is_badly_checked(filled, entry, rules)),
  )

  if a.size > 0 {
    last = a.size - 1
    filling_keeps_entries_at_fault(draft, filled, a[..last], b[..last], rules)
    filling_keeps_unchecked_letters(draft, filled, a[last], b[last])
  }
}

proof fn filling_keeps_unchecked_letters(draft: Grid, filled: Grid, a: Entry, b: Entry) {
  require has_same_pattern(draft, filled), is_same_slot(a, b)
  claim unchecked_letters(draft, a) == unchecked_letters(filled, b)
}

// Two lists of the same places, each in reading order, are equal.
proof fn reading_order_fixes_the_list(a: [Place], b: [Place]) {
  require is_in_reading_order(a), is_in_reading_order(b)
  require every place: Place { a.has(place) == b.has(place) }
  claim a == b

  same_members_sorted(a, b, (first, second) => reads_before(first, second))
}

proof fn filling_keeps_areas(draft: Grid, filled: Grid) {
  require has_same_pattern(draft, filled)

  spec a = connection.areas(draft)
  spec b = connection.areas(filled)
  claim are_same_areas(a, b)

  prove every area in a {
    any other in b { other[0] == area[0] and is_same_area(area, other) }
  } by {
    each_area_finds_a_twin(draft, filled, area)
  }

  reading_order_fixes_the_list(a.map(area => area[0]), b.map(area => area[0]))
}

// Each area of one grid is an area of the other, and begins at the same square.
proof fn each_area_finds_a_twin(one: Grid, other: Grid, area: [Place]) {
  require has_same_pattern(one, other), connection.areas(one).has(area)
  claim any twin in connection.areas(other) { twin[0] == area[0] and is_same_area(area, twin) }

  prove every twin in connection.areas(other) {
    if twin.has(area[0]) { is_same_area(area, twin) }
  } by {
    if twin.has(area[0]) { overlapping_areas_coincide(one, other, area, twin) }
  }
}

// Two areas that share a square are the same.
proof fn overlapping_areas_coincide(one: Grid, other: Grid, a: [Place], b: [Place]) {
  require has_same_pattern(one, other)
  require is_connected(one, a), is_sealed(one, a), a.all_distinct(place => place)
  require is_connected(other, b), is_sealed(other, b), b.all_distinct(place => place)
  require b.has(a[0])
  claim is_same_area(a, b)

  connection.stays_on_one_side(one, b, a, a.size)
  connection.stays_on_one_side(other, a, b, b.size)
  pigeonhole(a, place => place, b)
  pigeonhole(b, place => place, a)
}

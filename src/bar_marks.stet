// Puts the bars that a file marks into its grid, and refuses one that's misplaced or repeated.
import ./grid { Direction, Grid, Place, Square }
import ./notation {
  Bar, are_well_placed, has_bar_mistake, has_just, is_repeat, letters_of, lies_between_letters,
}
import ./problems { Position, Problem }

// A bar as it was written. It can only be checked once the squares on both its sides are read.
pub data BarMark { after: Place, direction: Direction, position: Position }

pub fn add_bars(edit grid: Grid, bars: [BarMark]) {
  proved require every squares in grid.rows { has_no_bars(squares) }
  spec written = as_written(bars)
  spec letters = letters_of(old grid.rows)
  claim succeeds == are_well_placed(written, letters)
  claim if succeeds { letters_of(grid.rows) == letters and has_just(grid, written) }
  claim if fails problem { has_bar_mistake(written, letters, problem) }

  for index, bar in bars {
    invariant letters_of(grid.rows) == letters
    invariant has_just(grid, written[..index])
    invariant every i in 0..index {
      lies_between_letters(written[i], letters) and not is_repeat(written, i)
    }

    add_bar(edit grid, bar)
  }
}

fn add_bar(edit grid: Grid, bar: BarMark) {
  if not grid.has_letter(bar.after) or not grid.has_letter(bar.after.next(bar.direction)) {
    fail Problem.misplaced_bar(bar.position)
  }

  if grid.has_bar_after(bar.after, bar.direction) { fail Problem.repeated_bar(bar.position) }
  edit square = grid.rows[bar.after.row][bar.after.column]
  match bar.direction {
    :across => square.has_bar_right = true
    :down => square.has_bar_below = true
  }
}

pub spec fn as_written(bars: [BarMark]) -> [Bar] {
  bars.map(bar => Bar {
    line: bar.position.line,
    character: bar.position.character,
    row: bar.after.row,
    column: bar.after.column,
    direction: bar.direction,
  })
}

pub spec fn has_no_bars(squares: [Square]) -> Bool {
  every square in squares { not square.has_bar_right and not square.has_bar_below }
}

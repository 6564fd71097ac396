// Gathers all that there is to say about a grid.
import ./checking
import ./connection
import ./duplicates
import ./grid { Grid, Place }
import ./numbering { Entry }
import ./symmetry

pub data Audit {
  across: List<Entry>,
  down: List<Entry>,
  unmatched_black_squares: List<Place>,
  unmatched_bars_right: List<Place>,
  unmatched_bars_below: List<Place>,
  cut_off_areas: List<List<Place>>,
  repeated_answers: List<List<Entry>>,
  unchecked_squares: List<Place>,
}

pub fn audit(grid: Grid) -> Audit {
  across = numbering.entries(grid, :across)
  down = numbering.entries(grid, :down)
  repeated_answers = duplicates.repeated_answers(across + down)
  Audit {
    across,
    down,
    unmatched_black_squares: symmetry.unmatched_black_squares(grid),
    unmatched_bars_right: symmetry.unmatched_bars(grid, :across),
    unmatched_bars_below: symmetry.unmatched_bars(grid, :down),
    cut_off_areas: connection.cut_off_areas(grid),
    repeated_answers,
    unchecked_squares: checking.unchecked_squares(grid),
  }
}

pub fn Audit.fault_count(self) -> Int {
  @unmatched_black_squares.size
    + @unmatched_bars_right.size
    + @unmatched_bars_below.size
    + @cut_off_areas.size
    + @repeated_answers.size
    + @unchecked_squares.size
}

// Gathers all that there is to say about a grid.
import ./grid { Grid }
import ./numbering { Entry }

pub data Audit { across: List<Entry>, down: List<Entry> }

pub fn audit(grid: Grid) -> Audit {
  Audit { across: numbering.entries(grid, :across), down: numbering.entries(grid, :down) }
}

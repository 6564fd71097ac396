// A filled crossword grid, and the ways to move around in it.

// Rows and columns count from 0 here, and from 1 when they're shown. A place may be off the grid.
pub data Place { row: Int, column: Int }

pub Place is Shown {
  fn text(self) -> Text { "row {@row + 1}, column {@column + 1}" }
}

// A square with no letter is black.
pub data Square { letter: Char? }

pub data Grid { width: Size, rows: List<List<Square>> }
  where every squares in rows { squares.size == width }

pub fn Grid.height(self) -> Size { @rows.size }

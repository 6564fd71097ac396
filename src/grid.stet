// A crossword grid, and the ways to move around in it.
import ./terms { is_in_reading_order }

pub type Direction = across | down

// Rows and columns count from 0 here, and from 1 when they're shown. A place may be off the grid.
pub data Place { row: Int, column: Int }

pub Place is Shown {
  fn text(self) -> Text { "row {@row + 1}, column {@column + 1}" }
}

pub fn Place.next(self, direction: Direction) -> Place {
  match direction {
    :across => Place { row: @row, column: @column + 1 }
    :down => Place { row: @row + 1, column: @column }
  }
}

pub fn Place.previous(self, direction: Direction) -> Place {
  match direction {
    :across => Place { row: @row, column: @column - 1 }
    :down => Place { row: @row - 1, column: @column }
  }
}

pub fn Place.ahead(self, direction: Direction, steps: Int) -> Place {
  match direction {
    :across => Place { row: @row, column: @column + steps }
    :down => Place { row: @row + steps, column: @column }
  }
}

// What a draft's white square holds until it's filled. It counts as a letter, and is shown as one.
pub const unfilled: Char = '?'

// A square with no letter is black.
pub data Square { letter: Char?, has_bar_right: Bool = false, has_bar_below: Bool = false }

pub fn Square.has_bar_after(self, direction: Direction) -> Bool {
  match direction {
    :across => @has_bar_right
    :down => @has_bar_below
  }
}

pub data Grid { width: Size, rows: List<List<Square>> }
  where every squares in rows { squares.size == width }

pub fn Grid.height(self) -> Size { @rows.size }

pub fn Grid.contains(self, place: Place) -> Bool {
  0 <= place.row < @height() and 0 <= place.column < @width
}

// Returns none for a black square, and for a place that's off the grid.
pub fn Grid.letter(self, place: Place) -> Char? {
  if @contains(place) { @rows[place.row][place.column].letter } else { none }
}

pub fn Grid.has_letter(self, place: Place) -> Bool { @letter(place) is not none }

pub fn Grid.has_bar_after(self, place: Place, direction: Direction) -> Bool {
  @contains(place) and @rows[place.row][place.column].has_bar_after(direction)
}

// Whether a word runs on from this square to the next. Entries, checking and connection all go by
// this, which is what makes a bar count as much as a black square.
pub fn Grid.joins_next(self, place: Place, direction: Direction) -> Bool {
  @has_letter(place) and @has_letter(place.next(direction)) and not @has_bar_after(place, direction)
}

pub fn Grid.joins_previous(self, place: Place, direction: Direction) -> Bool {
  @joins_next(place.previous(direction), direction)
}

pub fn Grid.places(self) -> List<Place> {
  claim every place: Place { result.has(place) == @contains(place) }
  claim is_in_reading_order(result)

  var places = List<Place>()
  for row in 0..@height() {
    for column in 0..@width {
      // The places so far are those before this one in reading order.
      invariant every place: Place {
        places.has(place)
          == (@contains(place)
            and (place.row < row or (place.row == row and place.column < column)))
      }

      places.push(Place { row, column })
    }
  }

  places
}

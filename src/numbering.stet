// Finds a grid's entries, and gives them their numbers.
import ./grid { Direction, Grid, Place }
import ./terms { begins_word, is_in_reading_order, is_whole_word, runs_on_from }

pub data Entry { number: Int, direction: Direction, start: Place, answer: List<Char> }

// Returns the squares that get a number. The first is number 1, and so on.
pub fn numbered_squares(grid: Grid) -> List<Place> {
  claim every place: Place {
    result.has(place) == (begins_word(grid, place, :across) or begins_word(grid, place, :down))
  }

  claim is_in_reading_order(result)

  grid.places()
    .filter(place => begins_entry(grid, place, :across) or begins_entry(grid, place, :down))
}

// Returns the entries that run in one direction, in order of their numbers. It's inline so that
// each direction gets a loop of its own, which is faster.
pub inline fn entries(grid: Grid, direction: Direction) -> List<Entry> {
  // Every word is listed, and only once.
  claim every place: Place {
    begins_word(grid, place, direction) == result.any(entry => entry.start == place)
  }

  claim every j in 0..result.size {
    every i in 0..j { result[i].number < result[j].number }
  }

  // Each is whole, and has the number of its first square, whichever way it runs.
  claim every entry in result {
    entry.direction == direction
      and entry.answer.size >= 2
      and is_whole_word(grid, entry.start, direction, entry.answer)
      and numbered_squares(grid).get(entry.number - 1) == entry.start
  }

  starts = numbered_squares(grid)
  var found = List<Entry>()
  for index, start in starts {
    invariant every entry in found {
      1 <= entry.number <= index
        and entry.start == starts[entry.number - 1]
        and begins_word(grid, entry.start, direction)
    }

    invariant every i in 0..index {
      if begins_word(grid, starts[i], direction) { found.any(entry => entry.start == starts[i]) }
    }

    if begins_entry(grid, start, direction) {
      answer = read_answer(grid, start, direction)
      found.push(Entry { number: index + 1, direction, start, answer })
    }
  }

  found
}

fn begins_entry(grid: Grid, place: Place, direction: Direction) -> Bool {
  grid.joins_next(place, direction) and not grid.joins_previous(place, direction)
}

fn read_answer(grid: Grid, start: Place, direction: Direction) -> List<Char> {
  claim is_whole_word(grid, start, direction, result)
  claim if runs_on_from(grid, start, direction, 0) { result.size >= 2 }

  var answer = List<Char>(), place = start
  loop {
    invariant match direction {
      :across => place.row == start.row and place.column == start.column + answer.size
      :down => place.row == start.row + answer.size and place.column == start.column
    }

    answer.push(grid.letter(place) else panic("an entry only has lettered squares"))
    if not grid.joins_next(place, direction) { return answer }
    place = place.next(direction)
  }
}

pub fn Entry.word(self) -> Text {
  claim result.char_list() == @answer

  var word = ""
  for letter in @answer { word.push_char(letter) }
  word
}

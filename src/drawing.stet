// Draws the numbered grid, so that its constructor can see how the file was read. The only lines
// are the grid's edge and its bars.
import unicode
import ./grid { Direction, Grid, Place }
import ./numbering
import ./terms { begins_word }

const min_square_width = 3

pub fn draw(grid: Grid) -> Text {
  numbers = square_numbers(grid)
  width = max("{numbers.size}".size, min_square_width)
  var picture = "+" + ("-".repeat(width) + "+").repeat(grid.width) + "\n"
  for row in 0..grid.height() { picture.add(draw_row(grid, row, numbers, width)) }
  picture
}

fn square_numbers(grid: Grid) -> Map<Place, Int> {
  // Just the squares that begin an entry show a number, and it's the one in the list of entries.
  claim every place: Place {
    result.has(place) == (begins_word(grid, place, :across) or begins_word(grid, place, :down))
  }

  claim every entry in numbering.entries(grid, :across) + numbering.entries(grid, :down) {
    result.get(entry.start) == entry.number
  }

  starts = numbering.numbered_squares(grid)
  var numbers = Map<Place, Int>()
  for index, start in starts {
    invariant every place: Place { numbers.has(place) == starts[..index].has(place) }
    invariant every i in 0..index { numbers.get(starts[i]) == i + 1 }

    numbers[start] = index + 1
  }

  numbers
}

// A row takes three lines: its numbers, its letters, and the bars or the edge below it.
fn draw_row(grid: Grid, row: Int, numbers: Map<Place, Int>, width: Int) -> Text {
  var top = "|", middle = "|", bottom = "+"
  for column in 0..grid.width {
    place = Place { row, column }
    if grid.letter(place) is some(letter) {
      label = if numbers.get(place) is some(number) { "{number}" } else { "" }
      top.add(label.pad_end(width))
      middle.add(unicode.center("{letter}", width))
    } else {
      top.add("#".repeat(width))
      middle.add("#".repeat(width))
    }

    is_closed_right = column == grid.width - 1 or grid.has_bar_after(place, :across)
    right = if is_closed_right { "|" } else { " " }
    top.add(right)
    middle.add(right)

    is_closed_below = row == grid.height() - 1 or grid.has_bar_after(place, :down)
    below = if is_closed_below { "-" } else { " " }
    bottom.add("{below.repeat(width)}+")
  }

  "{top}\n{middle}\n{bottom}\n"
}

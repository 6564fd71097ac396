// Finds the letters that black squares and bars cut off from the rest of a grid.
import graph
import ./grid { Direction, Grid, Place }
import ./terms { are_linked, is_connected, is_main_area, is_sealed, is_white, reads_before }

// Returns every area but the largest. Of two that tie, the earlier one counts as larger.
pub fn cut_off_areas(grid: Grid) -> List<List<Place>> {
  spec all = areas(grid)
  claim if all.size == 0 {
    result.size == 0
  } else {
    any main in 0..all.size { result == all.without(main) and is_main_area(all, main) }
  }

  var found = areas(grid)
  if found.find_max_by(area => area.size) is some(largest) { found.remove(largest) }
  found
}

// Divides the letters into areas, which are listed in the reading order of their first squares.
pub fn areas(grid: Grid) -> List<List<Place>> {
  // Each letter is in exactly one area.
  claim every place: Place {
    result.any(area => area.has(place)) == is_white(grid, place.row, place.column)
  }

  claim every j in 0..result.size {
    every i in 0..j {
      every place in result[j] { not result[i].has(place) }
    }
  }

  // An area lists each of its squares once, so its size is the number of its letters.
  claim every area in result { area.all_distinct(place => place) }

  // An area begins at its first square in reading order, and those are in reading order too.
  claim every area in result {
    area.size > 0 and every place in area { not reads_before(place, area[0]) }
  }

  claim every j in 0..result.size {
    every i in 0..j { reads_before(result[i][0], result[j][0]) }
  }

  // There's a way between any two squares of an area, and no way out of it.
  claim every area in result { is_connected(grid, area) and is_sealed(grid, area) }

  var found = List<List<Place>>(), seen = Set<Place>()
  places = grid.places()
  for index, start in places {
    invariant every place: Place { seen.has(place) == found.any(area => area.has(place)) }
    invariant every i in 0..index {
      if is_white(grid, places[i].row, places[i].column) { seen.has(places[i]) }
    }

    invariant every area in found {
      area.size > 0 and any i in 0..index { area[0] == places[i] }
    }

    if not grid.has_letter(start) or seen.has(start) { continue }
    area = area_around(grid, start)
    prove every earlier in found {
      every place in area { not earlier.has(place) }
    } by {
      stays_on_one_side(grid, earlier, area, area.size)
    }

    seen.extend(area)
    found.push(area)
  }

  found
}

fn area_around(grid: Grid, start: Place) -> List<Place> {
  proved require is_white(grid, start.row, start.column)
  claim is_connected(grid, result) and is_sealed(grid, result) and result[0] == start
  claim every place in result { is_white(grid, place.row, place.column) }
  claim result.all_distinct(place => place)

  reached = graph.reachable([start], place => neighbors(grid, place))
  area = reached.keys()
  prove every place in area { neighbors(grid, place) returns _ }
  prove every place in area {
    every other in neighbors(grid, place) { reached.has(other) }
  }

  prove every place in area {
    every other: Place {
      if are_linked(grid, place, other) { neighbors(grid, place).has(other) }
    }
  }

  prove every other: Place {
    if reached.has(other) { area.has(other) }
  }

  area
}

fn neighbors(grid: Grid, place: Place) -> List<Place> {
  claim every other: Place { result.has(other) == are_linked(grid, place, other) }

  if not grid.has_letter(place) { return [] }
  var found = List<Place>()
  for direction in Direction.all {
    if grid.joins_next(place, direction) { found.push(place.next(direction)) }
    if grid.joins_previous(place, direction) { found.push(place.previous(direction)) }
  }

  found
}

// A connected area is all inside a sealed one, or all outside it. This says so of its first `count`
// squares.
pub proof fn stays_on_one_side(grid: Grid, sealed: [Place], area: [Place], count: Int) {
  require is_sealed(grid, sealed), is_connected(grid, area)
  require 0 <= count <= area.size
  decreases count
  claim every i in 0..count { sealed.has(area[i]) == sealed.has(area[0]) }

  if count > 0 { stays_on_one_side(grid, sealed, area, count - 1) }
}

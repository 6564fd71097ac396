// These compare the report on a grid's text with the model's.
import random
import ./audit as auditor
import ./model { Cell, Content, House, Picture }
import ./reader { read_grid }
import ./style { Style }

type Side = Int where 1 <= it <= 7

// Cuts the first cells into rows of this width. Any that are left over aren't used.
fn picture_from(cells: [Cell], height: Int, width: Int) -> Picture {
  model.picture_of(List.filled_by(height, row => copy cells[row * width..(row + 1) * width]))
}

// Returns the program's report.
fn report_on(text: Str, rules: Rules?, is_draft: Bool) -> Text {
  grid = read_grid(text, is_draft)
  render(grid, auditor.audit(grid, rules), is_draft)
}

// Compares the program's report with the model's, without a style and then with each of these.
fn expect_agreement(picture: Picture, styles: [Rules], is_draft: Bool = false) {
  text = picture.file()
  if not picture.has_letters() {
    expect read_grid(text, is_draft) fails :no_letters
    return
  }

  expect report_on(text, none, is_draft) == picture.report(none, is_draft)
  for rules in styles {
    house = House {
      style: rules.style.name,
      min_length: rules.min_length,
      round_up: rules.rounds_up,
    }

    expect report_on(text, rules, is_draft) == picture.report(house, is_draft)
  }
}

test "matches the model on any grid" (height: Side, width: Side, cells: [Cell; 49], rules: Rules) {
  expect_agreement(picture_from(cells, height, width), [rules])
}

test "matches the model on any draft" (
  height: Side,
  width: Side,
  cells: [Cell; 49],
  is_erased: [Bool; 49],
  rules: Rules,
) {
  filled = picture_from(cells, height, width)
  for erased in [is_erased, [false; 49], [true; 49]] {
    expect_agreement(filled.erased(erased), [rules], is_draft: true)
  }
}

// The grids above are mostly walls. These have long words and numbers of three digits, and are
// symmetric but for the one square that's changed.
test "matches the model on a full-size grid, and on a draft of it" (
  seed: u64,
  changed: u16,
  replacement: Cell,
  rules: Rules,
) {
  side = 21
  var rng = random.new(seed)
  var cells = List.filled_by(side * side, _ => Cell {
    content: if rng.below(2) == 0 { :a } else { :b },
    bar_right: false,
    bar_below: false,
  })

  for _ in 0..50 {
    index = rng.below(cells.size - side)
    opposite = cells.size - 1 - index
    match rng.below(3) {
      0 => for at in [index, opposite] { cells[at].content = :black }
      1 => for at in [index, opposite - 1] { cells[at].bar_right = true }
      else => for at in [index, opposite - side] { cells[at].bar_below = true }
    }
  }

  cells[Int(changed) % cells.size] = replacement
  filled = picture_from(cells, side, side)
  expect_agreement(filled, [rules])

  draft = filled.erased(List.filled_by(cells.size, _ => rng.below(4) == 0))
  expect_agreement(draft, [rules], is_draft: true)
}

test "matches the model on every pattern of six squares" {
  (height, width) = each((2, 3), (3, 2), (1, 6), (6, 1))
  kinds = [
    Cell { content: :black, bar_right: false, bar_below: false },
    Cell { content: :a, bar_right: false, bar_below: false },
    Cell { content: :a, bar_right: true, bar_below: false },
    Cell { content: :b, bar_right: false, bar_below: true },
    Cell { content: :b, bar_right: true, bar_below: true },
  ]

  for pattern in 0..kinds.size.pow(6) {
    cells = List.filled_by(6, index => kinds[pattern / kinds.size.pow(index) % kinds.size])
    expect_agreement(picture_from(cells, height, width), [])
  }
}

// The entry is the first line of the grid. A black square beside a letter leaves it unchecked.
test "matches the model on every way to check an entry of up to nine letters" {
  length = each(2..=9)
  styles = Style.all.flat_map(style => [Rules { style }, Rules { style, rounds_up: true }])
  letter = Cell { content: :a, bar_right: false, bar_below: false }
  for pattern in 0..1 << length {
    beside = List.filled_by(length, index => {
      Cell { ..letter, content: if (pattern >> index) % 2 == 0 { :b } else { :black } }
    })

    expect_agreement(model.picture_of([List.filled(length, letter), beside]), styles)
    expect_agreement(model.picture_of(beside.map(cell => [letter, cell])), styles)
  }
}

// Hebrew has 22 letters, and five of them take another form at the end of a word.
const hebrew_letters = "אבגדהוזחטיכלמנסעפצקרשת".char_list()
const hebrew_endings = "אבגדהוזחטיךלםןסעףץקרשת".char_list()

// The model only has A and B, so each Hebrew letter takes a turn as its B.
test "a Hebrew letter gets the same report in either form, wherever it is" (
  height: Side,
  width: Side,
  cells: [Cell; 49],
  is_final: [Bool; 49],
  rules: Rules?,
  is_draft: Bool,
) {
  picture = picture_from(cells, height, width)
  if not picture.has_letters() { return }
  pieces = picture.file().split('B').map(piece => "{piece}")
  for index, letter in hebrew_letters {
    var mixed = copy pieces[0]
    for at, piece in pieces[1..] {
      mixed.add("{if is_final[at] { hebrew_endings[index] } else { letter }}{piece}")
    }

    expect report_on(mixed, rules, is_draft) == report_on(pieces.join("{letter}"), rules, is_draft)
  }
}

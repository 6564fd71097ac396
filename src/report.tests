// These compare the report on a grid's text with the model's.
import ./audit as auditor
import ./model { Cell, Content }
import ./reader { read_grid }

type Side = Int where 1 <= it <= 7

fn expect_agreement(rows: [List<Cell>]) {
  picture = model.picture_of(rows)
  if not picture.has_letters() {
    expect read_grid(picture.file()) fails :no_letters
    return
  }

  grid = read_grid(picture.file())
  expect render(grid, auditor.audit(grid)).cut_text("\n\n").1 == picture.report()
}

test "matches the model on any grid" (height: Side, width: Side, cells: [Cell; 49]) {
  expect_agreement(List.filled_by(height, row => copy cells[row * width..(row + 1) * width]))
}

test "matches the model on every pattern of six squares" {
  (height, width) = each((2, 3), (3, 2), (1, 6), (6, 1))
  kinds = [
    Cell { content: :black, bar_right: false, bar_below: false },
    Cell { content: :a, bar_right: false, bar_below: false },
    Cell { content: :a, bar_right: true, bar_below: false },
    Cell { content: :b, bar_right: false, bar_below: true },
    Cell { content: :b, bar_right: true, bar_below: true },
  ]

  for pattern in 0..kinds.size.pow(6) {
    cells = List.filled_by(6, index => kinds[pattern / kinds.size.pow(index) % kinds.size])
    expect_agreement(List.filled_by(height, row => copy cells[row * width..(row + 1) * width]))
  }
}

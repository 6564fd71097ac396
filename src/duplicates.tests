import ./numbering
import ./reader { read_grid }

fn repeats(text: Str, is_draft: Bool = false) -> Text {
  grid = read_grid(text, is_draft)
  repeated_answers(numbering.entries(grid, :across) + numbering.entries(grid, :down))
    .map(uses => uses.map(entry => "{entry.number} {entry.direction.name}").join(", "))
    .join("; ")
}

test "an answer is reported once, with all its uses" {
  expect repeats("AB#CD|AB#CD#AB") == "1 across, 3 across, 5 across; 2 across, 4 across"
}

test "an across answer can repeat a down one, in any case" {
  expect repeats("CAT\na##\nt##") == "1 across, 1 down"
  expect repeats("Maß#MAẞ") == "1 across, 2 across"
}

test "a part of an answer, its reverse and a lone letter aren't repeats" {
  expect repeats(each("CAT#CATS", "TOP#POT", "A#A|A", "ÉTÉ#ETE")) == ""
}

test "an entry with an unfilled square repeats nothing" {
  expect repeats(each("??\n??", "C?T#C?T", "C?T#CAT", "CA?\nA##\n?##"), is_draft: true) == ""
}

test "a draft's filled entries are still compared" {
  expect repeats("CAT#C?T#CAT#C?T", is_draft: true) == "1 across, 3 across"
}

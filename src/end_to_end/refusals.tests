// Files that are refused for their lines, their characters or their bars.
import server/scenarios
import /src/refusal_texts { stray_message }
import ./steps { expect_refusal, expect_report, run_on }

test "a blank line between two rows is refused, and the first one is named" with scenarios {
  (options, grid, line) = each(
    ("", "CAT\nORE\nWED\n\nBIG\nANY\nTKS\n", 4),
    ("", "CAT\n   \nWED\n", 2),
    ("", "CAT\r\n\r\nORE\r\n\r\nWED\r\n\r\n", 2),
    ("--draft ", "\nC??\n \t \n\n???\n", 3),
  )

  expect_refusal("{options}grid.txt", grid, "line {line}: a blank line can't lie between two rows")
}

test "blank lines before the first row and after the last don't matter" with scenarios {
  expected = run_on("-", "CAT\nORE\nWED\n").stdout
  expect_report("grid.txt", "\n \nCAT\nORE\nWED\n\t\n\n", exit_code: 0, expected)
}

test "a stray character isn't skipped, even if the rest would be a sound grid" with scenarios {
  expect_refusal("grid.txt", "A*B\nCD\n", stray_message("line 1, character 2", "'*'"))
}

test "an unfilled square is refused without --draft, and the message names it" with scenarios {
  options = each("", "--style american ", "--style british --round-up ")
  message = stray_message("line 2, character 2", "'?' (an unfilled square needs --draft)")
  expect_refusal("{options}grid.txt", "CAB\nO?E\nWED\n", message)
}

test "a . is refused in a draft too, and the message says how to write an unfilled square"
    with scenarios {
  (arguments, grid, position) = each(
    ("--draft grid.txt", "CAB\nO?E\nW.D\n", "line 3, character 2"),
    ("--draft -", "C.T\n", "line 1, character 2"),
  )

  expect_refusal(arguments, grid, stray_message(position, "'.'", is_draft: true))
}

test "a short row is refused with its line in the file, counting blank lines" with scenarios {
  message = "line 3: this row has 2 squares, but the first has 3"
  expect_refusal("grid.txt", "\nCAT\nOR\nWED\n", message)
}

test "a bar beside a black square is refused with its character, counting spaces" with scenarios {
  message = "line 2, character 4: a bar has to lie between two letters"
  expect_refusal("grid.txt", "C A T\nO R|#\nW E D\n", message)
}

import ./helpers { outline, rows_of }
import ./partners { with_moves }
import ./weave { weave }

fn woven(first: Str, second: Str, cut: Cut = Cut { left: 0, right: 0 }) -> Text {
  (left, right) = (rows_of(1, first), rows_of(2, second))
  outline(
    weave(left, right, align(left, right, cut, Mismatches(with_moves(left), with_moves(right))))
  )
}

expect woven("1a5 1a5 2b7", "1a5 1a5 2b7 3c1") == "a12 a12 b12 c2"
expect woven("1a5 3c1", "2b7 3c1") == "a1 b2 c12"
expect woven("1a5", "2a5") == "a1 a2"
expect woven("", "") == ""

test "with nothing to tell repeats apart, the earliest after the cut are paired" {
  expect woven("1a5 1a5", "1a5") == "a12 a1"
  expect woven("1a5", "1a5 1a5") == "a12 a2"
  expect woven("1a5 1a5", "1a5", Cut { left: 1, right: 0 }) == "a1 a12"
}

test "balances and wording tell repeats apart" {
  expect woven("1a5=90", "1a5=95 1a5=90") == "a2 a12"
  expect woven("1a5 1b5", "1b5") == "a1 b12"
}

test "no plan can merge a statement with itself, or lose a row" (plan: List<Step>) {
  rows = rows_of(1, "1a5 1a5 1a5")
  expect outline(weave(rows[..2], rows[2..], plan)) == "a1 a1 a1"
}

import ./helpers { coffee }

// Leaves out the stretches that only have a balance in them.
fn verdicts(rows: [Row]) -> List<(Verdict, List<Int?>)> {
  stretches_of(rows).filter(it => not it.rows.is_empty()).map(it => (it.verdict, it.moves))
}

test "each printed balance ends a stretch" {
  rows = [coffee(before: 1000, after: 650), coffee(100), coffee(400, after: 950)]
  expect verdicts(rows) == [(:verified, [-350]), (:verified, [-100, 400])]
}

test "rows before the first balance and after the last are unchecked" {
  rows = [coffee(after: 650), coffee(sign: :printed(:money_out))]
  expect verdicts(rows) == [(:unchecked, [none]), (:unchecked, [-350])]
}

test "one cent out is a difference" {
  expect verdicts([coffee(before: 1000, after: 651)]) == [(:differs, [none])]
}

test "a printed sign that the balances contradict is a difference" {
  rows = [coffee(sign: :printed(:money_in), before: 1000, after: 650)]
  expect verdicts(rows) == [(:differs, [350])]
}

test "one answer settles a payment and its refund" {
  expect verdicts([coffee(before: 0), coffee(after: 0)]) == [(:ambiguous, [none, none])]
  rows = [coffee(sign: :answered(:money_out), before: 0), coffee(after: 0)]
  expect verdicts(rows) == [(:verified, [-350, 350])]
}

test "two balances with nothing between them have to be equal" {
  stretches = stretches_of([coffee(before: 1000, after: 650), coffee(before: 600, after: 250)])
  expect stretches.map(it => it.verdict) == [:unchecked, :verified, :differs, :verified]
}

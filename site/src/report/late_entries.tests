// A purchase at the end of one period may be listed on the next statement, under its own date.
import ../helpers { table_of, workbook_of }
import ./report { report_of }

test "a late bus fare isn't taken for the one on the statement before" {
  february = "1 Feb 2026 to 28 Feb 2026\n27 Feb BUS -2.00\n28 Feb TEA -1.00"
  march = "1 Mar 2026 to 31 Mar 2026\n27 Feb BUS -2.00\n2 Mar CAFE -3.50"
  expect table_of([february, march]) == [
    "2026-02-27 BUS −2.00 _ unchecked A2",
    "2026-02-28 TEA −1.00 _ unchecked A3",
    "2026-02-27 BUS −2.00 _ unchecked B2",
    "2026-03-02 CAFE −3.50 _ unchecked B3",
  ]
}

type Day = Int where 25 <= it <= 28

data Fare { day: Day, is_late: Bool }

fn statement(heading: Str, lines: [Text], opening: Int, has_balances: Bool = true) -> Text {
  (top, foot) = ("Opening balance {opening}.00", "Closing balance {opening - 2 * lines.size}.00")
  if has_balances {
    "{heading}\n{top}\n{foot}\n{lines.join("\n")}"
  } else {
    "{heading}\n{lines.join("\n")}"
  }
}

test "statements for one month and the next keep every fare, whichever are late" (
  drawn: List<Fare>,
  has_balances: Bool,
  is_pasted_backward: Bool,
) {
  fares = drawn.first_items(6).sorted_by(it => it.day)
  on_time = fares.filter(it => not it.is_late).map(it => "{it.day} Feb BUS -2.00")
  late = fares.filter(it => it.is_late).map(it => "{it.day} Feb BUS -2.00")
  var texts: List<Text> = [
    statement("1 Feb 2026 to 28 Feb 2026", on_time, 100, has_balances: has_balances),
    statement(
      "1 Mar 2026 to 31 Mar 2026",
      late + ["2 Mar BUS -2.00"],
      100 - 2 * on_time.size,
      has_balances: has_balances,
    ),
  ]
  if is_pasted_backward { texts.reverse() }
  report = report_of(workbook_of(texts))
  expect report.entries.size == fares.size + 1
  expect on_time.is_empty() or report.findings.all(it => it.kind is not :difference | :gap)
}

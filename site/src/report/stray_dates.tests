// A date that's alone on its line may be the end of a description, or the top of a page.
import ../helpers { outline, table_of, workbook_of }
import ./fixtures { march_heading }
import ./report { report_of }

fn buses_after(lines: Str) -> Text {
  text = """
    {march_heading}
    4 Mar Card Payment to Corner Cafe On 3.40
    {lines}
    Card Payment to City Buses 2.00 94.60
    9 Mar GYM 20.00 74.60
    """
  rows = table_of([text])
  expect outline([text]) == [] and rows.size == 3 and rows.all(it => it.contains("verified"))
  rows[1].cut_text(" −").0
}

test "a date that would put a row out of order isn't taken" {
  expect buses_after(each("02 Mar", "Page 1 of 2\n31 March 2026"))
    == "2026-03-04 Card Payment to City Buses"
}

test "one that keeps them in order is" {
  expect buses_after("6 Mar") == "2026-03-06 Card Payment to City Buses"
}

fn days_of(text: Text) -> List<Int> {
  report_of(workbook_of([text])).entries
    .sorted_by(it => it.sources[0].line)
    .map(it => Int(it.date.day))
}

test "where dates are usually alone on their lines, a late entry keeps its own" {
  expect days_of("{march_heading}\n4 Mar\nCAFE -1.00\n2 Mar\nBUS -1.00\n9 Mar\nGYM -1.00")
    == [4, 2, 9]
  expect days_of(
    "{march_heading}\n3 Mar TEA -1.00\n4 Mar\nCAFE -1.00\n6 Mar\nTEA -1.00\n2 Mar\nBUS -1.00\n9 Mar\nGYM -1.00"
  ) == [3, 4, 6, 2, 9]
}

test "with one dated row, the balances say which way is out of order" {
  expect days_of("{march_heading}\n4 Mar CAFE On 3.40\n02 Mar\nBUS 2.00 94.60") == [4, 4]
  expect days_of("{march_heading}\n4 Mar CAFE -3.40\n02 Mar\nBUS -2.00") == [4, 2]
}

test "the date above may be that of a row whose amount is still to come" {
  expect days_of(
    "{march_heading}\n3 Mar TEA -1.00\n4 Mar CAFE On\n02 Mar\nLEEDS -3.40\n9 Mar GYM -1.00"
  ) == [3, 4, 9]
}

test "each section has its own order" {
  deposits = "Deposits\n4 Mar PAY 1.00\n02 Mar\nPAY 1.00\n20 Mar PAY 1.00"
  expect days_of("{march_heading}\n{deposits}\nFees\n3 Mar\nATM 1.00\n9 Mar ATM 1.00")
    == [4, 4, 20, 3, 9]
}

type Day = Int where 1 <= it <= 31
type Wait = Int where 1 <= it <= 3

table Stray | text: Str {
  wrapped   | "# Mar"
  page      | "Page 1 of 2\n# March 2026"
  numeric   | "Page 1 of 2\n2026-03-#\nDate Description Amount Balance"
}

// A day's rows after its first have no date, and may have a stray one above them.
data Printed { wait: Wait, others: List<(Stray, Day)?> }

test "whatever dates stray among the rows, each keeps its day unless the date could be its own" (
  drawn: (Printed, Printed, List<Printed>),
  is_newest_first: Bool,
) {
  var days = List<(Int, Printed)>(), last = 8
  for it in [drawn.0, drawn.1] + drawn.2.first_items(3) {
    last += it.wait
    days.push((last, it))
  }

  if is_newest_first { days.reverse() }
  var lines = List<Text>(), truth = List<Int>()
  for at, (day, it) in days {
    lines.push("{day} Mar SHOP -1.00")
    truth.push(day)
    next = days.get(at + 1)?.0 else if is_newest_first { 1 } else { 31 }
    for other in it.others.first_items(2) {
      if other is some((stray, date)) and not (min(day, next) <= date <= max(day, next)) {
        lines.push(stray.text.replace("#", date.zero_pad(2)))
      }

      lines.push("BUS -2.00")
      truth.push(day)
    }
  }

  report = report_of(workbook_of(["{march_heading}\n{lines.join("\n")}"]))
  expect report.entries.map(it => Int(it.date.day)) == truth.sorted()
}

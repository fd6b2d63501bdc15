// A date that's alone on its line may be the end of a description, or the top of a page.
import ../helpers { outline, table_of, workbook_of }
import ./report { report_of }

const march = "Statement period 1 March 2026 to 31 March 2026\nOpening balance 100.00"

fn buses_after(lines: Str) -> Text {
  text = """
    {march}
    4 Mar Card Payment to Corner Cafe On 3.40
    {lines}
    Card Payment to City Buses 2.00 94.60
    9 Mar GYM 20.00 74.60
    """
  rows = table_of([text])
  expect outline([text]) == [] and rows.size == 3 and rows.all(it => it.contains("verified"))
  rows[1].cut_text(" −").0
}

test "a date that would put a row out of order isn't taken" {
  expect buses_after(each("02 Mar", "Page 1 of 2\n31 March 2026"))
    == "2026-03-04 Card Payment to City Buses"
}

test "one that keeps them in order is" {
  expect buses_after("6 Mar") == "2026-03-06 Card Payment to City Buses"
}

type Day = Int where 1 <= it <= 31
type Wait = Int where 1 <= it <= 3

table Stray | text: Str {
  wrapped   | "# Mar"
  page      | "Page 1 of 2\n# March 2026"
  numeric   | "Page 1 of 2\n2026-03-#\nDate Description Amount Balance"
}

// A day's rows after its first have no date, and may have a stray one above them.
data Printed { wait: Wait, others: List<(Stray, Day)?> }

test "whatever dates stray among the rows, each keeps its day unless the date could be its own" (
  drawn: (Printed, Printed, List<Printed>),
  is_newest_first: Bool,
) {
  var days = List<(Int, Printed)>(), last = 8
  for it in [drawn.0, drawn.1] + drawn.2.first_items(3) {
    last += it.wait
    days.push((last, it))
  }

  if is_newest_first { days.reverse() }
  var lines = List<Text>(), truth = List<Int>()
  for at, (day, it) in days {
    lines.push("{day} Mar SHOP -1.00")
    truth.push(day)
    next = days.get(at + 1)?.0 else if is_newest_first { 1 } else { 31 }
    for other in it.others.first_items(2) {
      if other is some((stray, date)) and not (min(day, next) <= date <= max(day, next)) {
        lines.push(stray.text.replace("#", date.zero_pad(2)))
      }

      lines.push("BUS -2.00")
      truth.push(day)
    }
  }

  report = report_of(workbook_of(["{march}\n{lines.join("\n")}"]))
  expect report.entries.map(it => Int(it.date.day)) == truth.sorted()
}

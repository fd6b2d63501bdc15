// A date that's alone on its line may be the end of a description, or the top of a page.
import ../helpers { outline, table_of }

const march = "Statement period 1 March 2026 to 31 March 2026\nOpening balance 100.00"

fn buses_after(lines: Str) -> Text {
  text = """
    {march}
    4 Mar Card Payment to Corner Cafe On 3.40
    {lines}
    Card Payment to City Buses 2.00 94.60
    9 Mar GYM 20.00 74.60
    """
  rows = table_of([text])
  expect outline([text]) == [] and rows.size == 3 and rows.all(it => it.contains("verified"))
  rows[1].cut_text(" −").0
}

test "a date that would put a row out of order isn't taken" {
  expect buses_after(each("02 Mar", "Page 1 of 2\n31 March 2026"))
    == "2026-03-04 Card Payment to City Buses"
}

test "one that keeps them in order is" {
  expect buses_after("6 Mar") == "2026-03-06 Card Payment to City Buses"
}

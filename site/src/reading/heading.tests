import ./helpers { read_lines }
import ./own_dates { runs_of }
import ./printed_date { DayOfYear }

fn period(text: Str, order: DateOrder = :day_first) -> Text {
  found = period_among(clues_in(read_lines(text), order))?.days else return "none"
  "{found.from} {found.to}"
}

// Returns the date that a transaction on the 30th of December gets under this heading.
fn december(text: Str) -> Text {
  lines = read_lines(text)
  clues = clues_in(lines, :day_first)
  if clues.is_empty() { return "none" }
  "{runs_of(clues, [lines.size + 1])[0].supply([DayOfYear { month: 12, day: 30 }]).dates[0]}"
}

test "a period is read in its usual forms" {
  for text in [
    "Statement period: 15 December 2025 to 14 January 2026",
    "15 Dec - 14 Jan 2026",
    "December 15, 2025 through January 14, 2026",
    "Period 15/12/2025-14/01/2026",
  ] {
    expect period(text) == "2025-12-15 2026-01-14"
  }
}

expect period("01/02/26 to 02/01/26", :month_first) == "2026-01-02 2026-02-01"
expect period("1 Feb to 31 Jan 2026") == "2025-02-01 2026-01-31"

test "the statement's own period outranks an offer's" {
  expect period("Offer 1 Jan 2026 to 1 Jan 2027\nStatement 1 Dec 2025 to 31 Dec 2025")
    == "2025-12-01 2025-12-31"
}

test "one date, or just a month, is enough for the year" {
  expect december("Statement date 14 January 2026") == "2025-12-30"
  expect december("Statement for January 2026") == "2025-12-30"
  expect december("December 2025") == "2025-12-30"
  expect december("Opening balance on 1 March 2026 10.00") == "2026-12-30"
}

expect december("Customer since 3 May 2009\nPayment due 5 Feb 2026") == "none"

test "a sort code gives neither a year nor an order of dates" {
  expect december("20-11-45 12345678") == "none"
  expect dates_in(read_lines("Sort code: 11-20-45")) == []
  expect december("Statement date 14-01-26") == "2025-12-30"
}

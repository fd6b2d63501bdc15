fn printed(text: Str, years: LooseYears = :any_length) -> PrintedDate? {
  read_date(text.words().list().map(word => Text(word)), years)
}

fn read(text: Str, order: DateOrder = :day_first) -> DayOfYear? { printed(text)?.in_order(order) }

test "dates with no year" {
  for text in [
    "3 Jan", "03 JAN SHOP", "Jan 3", "3rd January", "Sat 3 Jan", "03/01", "03.01.", "03-Jan",
    "03JAN",
  ] {
    expect read(text) == DayOfYear { month: 1, day: 3 }
  }
}

test "dates with a year" {
  for text in [
    "3 Jan 2026", "3 Jan 26", "Jan. 3, 2026", "3/1/26", "03.01.2026", "2026-01-03", "03JAN26",
  ] {
    expect read(text) == DayOfYear { month: 1, day: 3, year: 2026 }
  }
}

test "what only looks like a date" {
  for text in [
    "", "03.01", "13/13", "32 Jan", "3 MARKET ST", "MAY FAIR", "Mon", "2026-13-01", "40-12-76",
  ] {
    expect read(text) is none
  }
}

test "the order only matters where either number could be the month" {
  expect read("03/01", :month_first) == DayOfYear { month: 3, day: 1 }
  expect read("13/01", :month_first) == DayOfYear { month: 1, day: 13 }
  expect read("01/13", :day_first) == DayOfYear { month: 1, day: 13 }
  expect read("2026-01-03", :month_first) == DayOfYear { month: 1, day: 3, year: 2026 }
}

test "a number after the month isn't always a year" {
  expect printed("03 Jan 04 Jan SHOP")?.word_count == 2
  expect printed("03 Jan 24 HOUR GYM", :four_digits)?.word_count == 2
  expect printed("03 Jan 2020 VISION", :never_read)?.word_count == 2
  expect printed("Sat 3 Jan 2026 SHOP")?.word_count == 4
}

test "no text makes it panic" (text: Text) { _ = read(text) }

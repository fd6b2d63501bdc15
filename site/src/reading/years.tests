type Step = Int where -30 <= it <= 200
type Offset = Int where 0 <= it <= 4000

fn date(text: Str) -> Date { Date.parse(text) else panic("not a date") }

fn on(day: time.Day, month: time.Month, year: Int? = none) -> DayOfYear {
  DayOfYear { month, day, year }
}

fn written(dates: [Date]) -> Text { dates.map(it => "{it}").join(" ") }

test "the year turns over in January, from whichever end is known" {
  days = [on(30, 12), on(2, 1)]
  expect written(starting_in(days, Period.of_year(2025))) == "2025-12-30 2026-01-02"
  expect written(ending_in(days, Period.of_year(2025))) == "2024-12-30 2025-01-02"
}

test "a late entry from December doesn't jump a year ahead" {
  expect written(starting_in([on(2, 1), on(31, 12), on(3, 1)], Period.of_month(2026, 1)))
    == "2026-01-02 2025-12-31 2026-01-03"
}

test "a printed year outranks the period, in both directions" {
  expect written(starting_in([on(30, 12), on(2, 1, 2019), on(5, 1)], Period.of_year(2026)))
    == "2018-12-30 2019-01-02 2019-01-05"
}

test "the 29th of February doesn't drag a statement to a leap year" {
  expect written(starting_in([on(29, 2), on(1, 3)], Period.of_year(2026)))
    == "2026-02-28 2026-03-01"
}

expect written(starting_in([], Period.of_year(2026))) == ""

test "dates that have lost their years get them back" (offset: Offset, steps: List<Step>) {
  var dates: List<Date> = [date("2020-01-01").plus_days(offset) else panic("in range")]
  for step in steps {
    dates.push(dates[dates.size - 1].plus_days(step) else panic("in range"))
  }

  days = dates.map(it => on(it.day, it.month))
  expect starting_in(days, Period.of_year(dates[0].year)) == dates
  expect ending_in(days, Period.of_year(dates[dates.size - 1].year)) == dates
}

type Day = Int where 0 <= it <= 180

test "so do those of half a year, in any order" (offset: Offset, days_on: List<Day>) {
  dates = days_on.map(it => date("2020-01-01").plus_days(offset + it) else panic("in range"))
  period = Period.spanning(dates) else return
  days = dates.map(it => on(it.day, it.month))
  expect starting_in(days, Period.of_year(period.from.year), is_unordered: true) == dates
  expect ending_in(days, Period.of_year(period.to.year), is_unordered: true) == dates
}

import ../helpers { today }
import ./heading { Clue }
import ./own_dates { runs_of }

const new_year = [DayOfYear { month: 1, day: 20 }, DayOfYear { month: 12, day: 19 }]

const unordered = Undated {
  days: new_year.list(),
  is_reversed: false,
  runs: [],
  first_year: none,
  pasted_on: today,
  is_unordered: true,
}

fn dates(statements: [Undated]) -> Text {
  date_all(statements).flat_map(it => it.dates).map(it => "{it}").join(" ")
}

test "unordered days have December before January, wherever the year comes from" {
  month = Clue { line: 1, kind: :month, days: Period.of_month(2024, 1) }
  expect dates([Undated { ..unordered, runs: runs_of([month], [2, 3]) }]) == "2024-01-20 2023-12-19"
  expect dates([Undated { ..unordered, first_year: 2021 }]) == "2022-01-20 2021-12-19"
  expect dates([unordered]) == "2026-01-20 2025-12-19"

  one_year = Undated { ..unordered, days: [new_year[0], DayOfYear { ..new_year[1], year: 2019 }] }
  expect dates([one_year]) == "2020-01-20 2019-12-19"
  expect dates([one_year, unordered]) == "2020-01-20 2019-12-19 2020-01-20 2019-12-19"
}

test "a printed period of a whole year has January first" {
  period = Clue { line: 1, kind: :period, days: Period.of_year(2025) }
  expect dates([Undated { ..unordered, runs: runs_of([period], [2, 3]) }])
    == "2025-01-20 2025-12-19"
}

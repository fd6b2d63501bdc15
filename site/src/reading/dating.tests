import ../helpers { today }

const new_year = [DayOfYear { month: 1, day: 20 }, DayOfYear { month: 12, day: 19 }]

const unordered = Undated {
  days: new_year.list(),
  is_reversed: false,
  clue: none,
  first_year: none,
  pasted_on: today,
  is_unordered: true,
}

fn dates(statements: [Undated]) -> Text {
  date_all(statements).flat_map(it => it.dates).map(it => "{it}").join(" ")
}

test "unordered days have December before January, wherever the year comes from" {
  month = Clue { line: 1, anchor: :last_in(Period.of_month(2024, 1)) }
  expect dates([Undated { ..unordered, clue: month }]) == "2024-01-20 2023-12-19"
  expect dates([Undated { ..unordered, first_year: 2021 }]) == "2022-01-20 2021-12-19"
  expect dates([unordered]) == "2026-01-20 2025-12-19"

  one_year = Undated { ..unordered, days: [new_year[0], DayOfYear { ..new_year[1], year: 2019 }] }
  expect dates([one_year]) == "2020-01-20 2019-12-19"
  expect dates([one_year, unordered]) == "2020-01-20 2019-12-19 2020-01-20 2019-12-19"
}

test "a printed period of a whole year has January first" {
  period = Period.of_year(2025)
  clue = Clue { line: 1, anchor: :all_in(period), period }
  expect dates([Undated { ..unordered, clue }]) == "2025-01-20 2025-12-19"
}

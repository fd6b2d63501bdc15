// Supplies the years that a statement doesn't print.
import time { Date }

import ./period { Period }
import ./printed_date { DayOfYear, in_year, year_length }

// A transaction is expected between this long before the one above it, and this long after.
const days_back = 60
const days_on = 240

// Says which of a statement's transactions are in a period, or as near to it as they can be.
pub type Anchor = first_in(Period) | last_in(Period) | all_in(Period)

pub fn Anchor.period(self) -> Period {
  match self {
    :first_in(period) | :last_in(period) | :all_in(period) => period
  }
}

// Dates `days`, which are in no order and have no years. They're taken to begin after the longest
// part of the year that has none of them.
pub fn supply_unordered(days: [DayOfYear], anchor: Anchor) -> List<Date> {
  var sorted = days.sorted_by(day => day.position())
  start = List.filled_by(sorted.size, at => at).max_by(at => {
    previous = sorted[(at - 1).floor_mod(sorted.size)]
    (sorted[at].position() - previous.position()).floor_mod(year_length)
  }) else return []

  sorted.rotate_left(start)
  period = Period.spanning(supply_years(sorted, anchor)) else panic("there's a date for each day")
  days.map(day => nearest(day, period))
}

// Dates `days`, which are oldest first. If any has its year, that's used in place of the anchor.
pub fn supply_years(days: [DayOfYear], anchor: Anchor) -> List<Date> {
  if days.is_empty() { return [] }
  (pivot, period) = match anchor {
    :first_in(period) => (0, period)
    :last_in(period) => (days.size - 1, period)
    :all_in(period) => return in_period(days, period) else supply_years(days, :first_in(period))
  }

  start = days.find_where(day => day.year is not none) else pivot
  var dates = List.filled(days.size, nearest(days[start], period))
  for at in start + 1..days.size {
    dates[at] = nearest(days[at], Period.around(dates[at - 1], days_back, days_on))
  }

  for at in reverse 0..start {
    dates[at] = nearest(days[at], Period.around(dates[at + 1], days_on, days_back))
  }

  dates
}

// Returns none if that would put them out of order, as when they run on for more than a year.
fn in_period(days: [DayOfYear], period: Period) -> List<Date>? {
  dates = days.map(day => nearest(day, period))
  for at in 1..dates.size {
    if time.days_between(dates[at], dates[at - 1]) > days_back { return none }
  }

  dates
}

// Puts the day in the earliest of the years that bring it nearest to the period.
pub fn nearest(day: DayOfYear, period: Period) -> Date {
  if day.year is some(printed) { return in_year(day, printed) }
  years = [period.from.year - 1, period.from.year, period.from.year + 1]
  years.map(year => in_year(day, year)).min_by(date => period.distance_to(date))
    else panic("there are three years")
}

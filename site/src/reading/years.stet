// Gives each day the year that brings it nearest to a period, or to the day beside it. Unlike
// bounds.stet's `earliest_in`, these always find one.
import time { Date }

import ./period { Period }
import ./printed_date { DayOfYear, in_year, year_length }

// A transaction is expected between this long before the one above it, and this long after. That's
// further back than `days_out_of_order`, so that a row which is somewhat more out of order keeps
// its year and gets a warning, instead of being moved by a year.
const days_back = 60
const days_on = 240

// Puts the first day as near to the period as it can be, and the rest after it. The days are oldest
// first, unless they're unordered. If any has its year, that's used in place of the period.
pub fn starting_in(days: [DayOfYear], period: Period, is_unordered: Bool = false) -> List<Date> {
  if is_unordered {
    return date_unordered(days, sorted => outward_from(0, sorted, period))
  }

  outward_from(0, days, period)
}

// The same, for the last day, with the rest before it.
pub fn ending_in(days: [DayOfYear], period: Period, is_unordered: Bool = false) -> List<Date> {
  last = days.size - 1
  if is_unordered {
    return date_unordered(days, sorted => outward_from(last, sorted, period))
  }

  outward_from(last, days, period)
}

// Dates `days`, which are in no order and have no years. They're taken to begin after the longest
// part of the year that has none of them, and `date_in_order` gets them in that order.
pub fn date_unordered(
  days: [DayOfYear],
  date_in_order: fn([DayOfYear]) -> List<Date>,
) -> List<Date> {
  var sorted = days.sorted_by(day => day.position())
  start = List.filled_by(sorted.size, at => at).max_by(at => {
    previous = sorted[(at - 1).floor_mod(sorted.size)]
    (sorted[at].position() - previous.position()).floor_mod(year_length)
  }) else return []

  sorted.rotate_left(start)
  period = Period.spanning(date_in_order(sorted)) else panic("there's a date for each day")
  each_nearest(days, period)
}

fn outward_from(pivot: Int, days: [DayOfYear], period: Period) -> List<Date> {
  if days.is_empty() { return [] }
  start = days.find_where(day => day.year is not none) else pivot
  var dates = List.filled(days.size, nearest(days[start], period))
  for at in start + 1..days.size {
    dates[at] = nearest(days[at], Period.around(dates[at - 1], days_back, days_on))
  }

  for at in reverse 0..start {
    dates[at] = nearest(days[at], Period.around(dates[at + 1], days_on, days_back))
  }

  dates
}

// Whether one is further before the date above it than a transaction is expected to be.
pub fn has_long_step_back(dates: [Date]) -> Bool {
  for at in 1..dates.size {
    if time.days_between(dates[at], dates[at - 1]) > days_back { return true }
  }

  false
}

pub fn each_nearest(days: [DayOfYear], period: Period) -> List<Date> {
  days.map(day => nearest(day, period))
}

// Puts the day in the earliest of the years that bring it nearest to the period.
pub fn nearest(day: DayOfYear, period: Period) -> Date {
  if day.year is some(printed) { return in_year(day, printed) }
  years = [period.from.year - 1, period.from.year, period.from.year + 1]
  years.map(year => in_year(day, year)).min_by(date => period.distance_to(date))
    else panic("there are three years")
}

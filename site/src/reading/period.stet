// A run of days.
import time { Date }

import ./printed_date { DayOfYear, in_year }

// Both days are included.
pub data Period { from: Date, to: Date }

pub fn Period.around(date: Date, before: Int, after: Int) -> Period {
  Period { from: date.plus_days(-before) else date, to: date.plus_days(after) else date }
}

pub fn Period.of_month(year: Int, month: time.Month) -> Period {
  Period {
    from: in_year(DayOfYear { month, day: 1 }, year),
    to: in_year(DayOfYear { month, day: 31 }, year),
  }
}

pub fn Period.of_year(year: Int) -> Period {
  Period { from: Period.of_month(year, 1).from, to: Period.of_month(year, 12).to }
}

pub fn Period.has(self, date: Date) -> Bool { @from <= date <= @to }

// Returns how many days the date is outside the period.
pub fn Period.distance_to(self, date: Date) -> Int {
  max(0, max(time.days_between(date, @from), time.days_between(@to, date)))
}

pub fn Period.distance_to_nearest(self, dates: [Date]) -> Int {
  dates.map(date => @distance_to(date)).min() else 0
}

pub fn Period.spanning(dates: [Date]) -> Period? {
  Period { from: try dates.min(), to: try dates.max() }
}

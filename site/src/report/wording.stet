// How sums, days and lines are written on the page.
import time { Date }

import ../ledger/row { Place }
import ../reading/period { Period }
import ../workbook { name_of }

pub fn money(cents: Int) -> Text {
  sign = if cents < 0 { "−" } else { "" }
  "{sign}{(cents.abs() / 100).with_commas()}.{(cents.abs() % 100).zero_pad(2)}"
}

// The month is always named, so that nobody has to guess which number it is.
pub fn day(date: Date) -> Text { "{date.day} {month(date)} {date.year}" }

pub fn month(date: Date) -> Text { time.month_names[date.month - 1].first_bytes(3) }

pub fn days(period: Period) -> Text {
  (from, to) = (period.from, period.to)
  if from == to { return day(to) }
  if from.year != to.year { return "{day(from)} – {day(to)}" }
  if from.month != to.month {
    "{from.day} {month(from)} – {day(to)}"
  } else {
    "{from.day}–{day(to)}"
  }
}

// Line 12 of statement B is B12.
pub fn line(place: Place) -> Text { "{name_of(place.statement)}{place.line}" }

// Gives a statement's rows the years that keep them inside its own dates.
import time { Date }

import ./period { Period }
import ./printed_date { DayOfYear, in_year }
import ./years { each_nearest, ending_in, has_long_step_back, starting_in }

// A card payment can be listed some days after its date, but not this many. Any more gets a
// warning, so it can't count as fitting inside the bounds.
pub const days_out_of_order = 31

// A row that's this far beyond a statement's only date is just pending, or a late entry.
const days_beyond = 7

// A date says nothing of rows that are all further from it than this.
pub const days_near = 92
const half_a_year = 183
const eleven_months = 333

// Where a year is too short for the rows, one end is taken to be within this many days of the date.
const reach = 300

// A month may be the first of several, or the last.
pub type Bounds = within(Period) | month(Period) | from(Date) | until(Date)

// It isn't sure if another year would do about as well.
pub data Fit { dates: List<Date>, is_sure: Bool }

// A statement that gives only one of its ends is taken to cover a year at most.
pub fn Bounds.days(self) -> Period {
  match self {
    :within(period) | :month(period) => period
    :from(date) => Period { from: date, to: date.plus_months(12)?.plus_days(-1) else date }
    :until(date) => Period { from: date.plus_months(-12)?.plus_days(1) else date, to: date }
  }
}

pub fn Bounds.has_both_ends(self) -> Bool { self is :within(_) | :month(_) }

// Returns how many days the nearest of the dates is from what's printed.
pub fn Bounds.distance_to(self, dates: [Date]) -> Int {
  match self {
    :within(period) | :month(period) => period.distance_to_nearest(dates)
    :from(date) | :until(date) => Period.around(date, 0, 0).distance_to_nearest(dates)
  }
}

// Dates `days`, which are oldest first unless they're unordered.
pub fn Bounds.fit(self, days: [DayOfYear], is_unordered: Bool = false) -> Fit {
  near = @near(days, is_unordered: is_unordered)
  inside = earliest_in(days, @days(), is_unordered: is_unordered)
    else return Fit { dates: near, is_sure: @is_close_to(near) }

  // A period of more than a year may have room for them twice.
  if @has_both_ends() {
    rest = Period { ..@days(), from: inside.min()?.plus_days(1) else @days().from }
    is_sure = earliest_in(days, rest, is_unordered: is_unordered) is none
    return Fit { dates: inside, is_sure }
  }

  // What looks nearly a year from the date may be just the other side of it.
  if near == inside or (not is_unordered and steps_back(near) > steps_back(inside)) {
    could_be_beyond = inside.any(date => @distance_to([date]) > eleven_months)
    return Fit { dates: inside, is_sure: @is_close_to(inside) or not could_be_beyond }
  }

  if is_unordered and self is :from(_) and @is_close_to(near) {
    return Fit { dates: near, is_sure: false }
  }

  Fit { dates: inside, is_sure: near.min()?.year == inside.min()?.year }
}

// The dates that are nearest to the bounds, whether or not they're inside.
fn Bounds.near(self, days: [DayOfYear], is_unordered: Bool = false) -> List<Date> {
  period = @likely_days()
  if is_unordered { return each_nearest(days, period) }
  if not @has_both_ends() { return @line_up(days) }
  [@line_up(days), starting_in(days, period), ending_in(days, period)].min_by(
    dates => @distance_to(dates)
  ) else panic("there are three ways")
}

// Dates `days`, which are oldest first, from whichever of their ends the bounds say most about.
pub fn Bounds.line_up(self, days: [DayOfYear]) -> List<Date> {
  match self {
    :from(_) => starting_in(days, @likely_days())
    :month(_) | :until(_) => ending_in(days, @likely_days())
    :within(period) => {
      // A long step back shows that they run on for more than a year, from the period's start.
      dates = each_nearest(days, period)
      if has_long_step_back(dates) { starting_in(days, period) } else { dates }
    }
  }
}

// Where that end is likely to be.
fn Bounds.likely_days(self) -> Period {
  match self {
    :within(period) | :month(period) => period
    :from(date) => Period.around(date, 0, reach)
    :until(date) => Period.around(date, reach, 0)
  }
}

// Whether the dates are plainly this statement's, though they may not all be inside.
fn Bounds.is_close_to(self, dates: [Date]) -> Bool {
  beyond = match self {
    :within(_) | :month(_) => return @distance_to(dates) <= days_near
    :from(date) => dates.map(it => time.days_between(it, date))
    :until(date) => dates.map(it => time.days_between(date, it))
  }

  beyond.all(days => days <= days_beyond) and @distance_to(dates) <= half_a_year
}

// Returns the earliest dates that are in the period and about in order, if there are any. A day
// that has its year keeps it.
pub fn earliest_in(days: [DayOfYear], period: Period, is_unordered: Bool = false) -> List<Date>? {
  claim if result is some(dates) {
    dates.size == days.size and every i in 0..days.size {
      days[i].year is not none or period.from <= dates[i] <= period.to
    }
  }

  var dates = List<Date>()
  for day in days {
    above = if is_unordered { none } else { dates.last()?.plus_days(-days_out_of_order) }
    from = max(period.from, above else period.from)
    var date = in_year(day, day.year else from.year)
    if day.year is none {
      if date < from { date = in_year(day, from.year + 1) }
      if date < from or date > period.to { return none }
    } else if above is some(limit) and date < limit {
      return none
    }

    dates.push(date)
  }

  dates
}

fn steps_back(dates: [Date]) -> Int {
  List.filled_by(dates.size, at => at).count(at => at > 0 and dates[at] < dates[at - 1])
}

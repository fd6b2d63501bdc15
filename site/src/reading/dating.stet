// Decides where each statement's years come from.
import time { Date }

import ./heading { Clue }
import ./printed_date { DayOfYear }
import ./years { Anchor, Period, in_year, nearest, supply_unordered, supply_years }

// A statement that's this close to a dated one is taken to be its neighbor without asking.
const neighbor_days = 45

pub type YearSource =
  | transactions
  | chosen
  | heading(line: Int)
  | neighbor
  // Nothing says, so the page asks.
  | guessed

// `days` are oldest first, unless they're unordered. `is_reversed` says that they're the other way
// round from how they were printed, and is none if that can't be told.
pub data Undated {
  days: List<DayOfYear>,
  is_reversed: Bool?,
  clue: Clue?,
  first_year: time.Year?,
  pasted_on: Date,
  // Each day gets its year by itself, and not from the one before it.
  is_unordered: Bool = false,
  // The days of its daily balances, as they're printed.
  balance_days: List<DayOfYear> = [],
}

pub data Dated { dates: List<Date>, source: YearSource }

// A statement with no year takes it from the one pasted before it, or else the one after.
pub fn date_all(statements: [Undated]) -> List<Dated> {
  var dated = statements.map(by_itself)
  is_dated = dated.any(it => it?.dates.is_empty() == false)
  if not is_dated { return all_guessed(statements) }
  fill_in(edit dated, statements)
}

// The period that it prints, unless the customer has chosen its year.
pub fn Undated.printed_period(self, dated: Dated) -> Period? {
  if dated.source is :chosen { none } else { @clue?.period }
}

// Dates its daily balances, once its transactions are dated.
pub fn Undated.balance_dates(self, dated: Dated) -> List<Date> {
  period = (@printed_period(dated) else Period.spanning(dated.dates))
    else return supply_unordered(@balance_days, @clue?.anchor else @recently())
  @balance_days.map(day => nearest(day, period))
}

fn by_itself(statement: Undated) -> Dated? {
  if statement.days.is_empty() or statement.days.any(day => day.year is not none) {
    if statement.is_unordered {
      return statement.each_in(statement.known_period(), :transactions)
    }

    return statement.dated(statement.recently(), :transactions)
  }

  if statement.first_year is some(year) {
    return statement.dated(:first_in(Period.of_year(year)), :chosen)
  }

  clue = try statement.clue
  if statement.is_unordered {
    return statement.each_in(clue.anchor.period(), :heading(clue.line))
  }

  statement.dated(clue.anchor, :heading(clue.line))
}

// Takes the latest years that put no transaction after the day that it was pasted.
fn all_guessed(statements: [Undated]) -> List<Dated> {
  var dated = statements.map(by_itself)
  first = dated.find(none) else return fill_in(edit dated, statements)
  statement = statements[first]
  dated[first] = statement.dated(statement.recently(), :guessed)
  guess = fill_in(edit dated, statements)

  latest = guess.flat_map(it => it.dates).max() else return guess
  today = statements.map(it => it.pasted_on).max() else return guess
  if latest <= today { return guess }

  dated = statements.map(by_itself)
  years_ahead = time.days_between(today, latest).ceil_div(366)
  dates = guess[first].dates
  start = if statement.is_unordered { dates.sorted()[0] } else { dates[0] }
  dated[first] = statement.dated(:first_in(Period.of_year(start.year - years_ahead)), :guessed)
  fill_in(edit dated, statements)
}

fn fill_in(edit dated: List<Dated?>, statements: [Undated]) -> List<Dated> {
  var last: Period? = none
  for at in 0..dated.size { last = fill_one(edit dated[at], statements[at], last) }
  last = none
  for at in reverse 0..dated.size { last = fill_one(edit dated[at], statements[at], last) }
  dated.map(it => it else panic("a statement with dates comes before or after each of the rest"))
}

// Returns the period for the next statement to go beside.
fn fill_one(edit dated: Dated?, statement: Undated, neighbor: Period?) -> Period? {
  if dated is none { dated = statement.beside(try neighbor) }
  dates = try dated?.dates
  (some(from), some(to)) = (dates.min(), dates.max()) else return neighbor
  Period { from, to }
}

fn Undated.beside(self, neighbor: Period) -> Dated {
  options = [@supplied(:first_in(neighbor)), @supplied(:last_in(neighbor))]
  dates = options.min_by(it => distance(it, neighbor)) else panic("there are two options")
  Dated {
    dates,
    source: if distance(dates, neighbor) <= neighbor_days { :neighbor } else { :guessed },
  }
}

fn distance(dates: [Date], period: Period) -> Int {
  dates.map(date => period.distance_to(date)).min() else 0
}

fn Undated.recently(self) -> Anchor { :last_in(Period.around(@pasted_on, 364, 0)) }

fn Undated.dated(self, anchor: Anchor, source: YearSource) -> Dated {
  Dated { dates: @supplied(anchor), source }
}

fn Undated.supplied(self, anchor: Anchor) -> List<Date> {
  if @is_unordered { supply_unordered(@days, anchor) } else { supply_years(@days, anchor) }
}

fn Undated.each_in(self, period: Period, source: YearSource) -> Dated {
  Dated { dates: @days.map(day => nearest(day, period)), source }
}

// The printed period, or else that of the days which have their years.
fn Undated.known_period(self) -> Period {
  dates = @days.filter_map(day => day.year.map(year => in_year(day, year)))
  @clue?.period else (Period.spanning(dates) else @recently().period())
}

// Decides where each statement's years come from. That's the first of these that gives any:
// 1. The rows' own years, unless they're far from its own dates (`by_transactions`).
// 2. The year that the customer chose (`by_choice`).
// 3. Its own dates (`by_headings`).
// 4. The statement that was pasted before or after it (`beside`).
// 5. The day that it was pasted (`all_guessed`).
//
// Its own dates go through the other files in this order. heading.stet finds a Clue on each line
// that has dates. own_dates.stet cuts the rows into a Run for each statement in the paste, and
// makes Bounds of its clues. bounds.stet puts the rows inside those if it can. If it can't, or
// there are none, years.stet puts them as near as they'll go.
import time { Date }

import ./bounds { days_near, earliest_in }
import ./own_dates { Run, period_of }
import ./period { Period }
import ./printed_date { DayOfYear, in_year }
import ./years { date_unordered, each_nearest, ending_in, nearest, starting_in }

// A statement that's this close to a dated one is taken to be its neighbor without asking.
const neighbor_days = 45

pub type YearSource =
  | transactions
  | chosen
  | heading(line: Int)
  | neighbor
  // Nothing says, so the page asks.
  | guessed
  // The dates on that line leave it open, so the page asks.
  | unsettled(line: Int)

// `days` are oldest first, unless they're unordered. `is_reversed` says that they're the other way
// round from how they were printed, and is none if that can't be told.
pub data Undated {
  days: List<DayOfYear>,
  is_reversed: Bool?,
  // They're in the order of `days`. There are none if nothing outside the rows has a year.
  runs: List<Run>,
  first_year: time.Year?,
  pasted_on: Date,
  // Each day gets its year by itself, and not from the one before it.
  is_unordered: Bool = false,
  // The days of its daily balances, as they're printed.
  balance_days: List<DayOfYear> = [],
  // For each of those, which of `days` is printed above it, or else first.
  balance_rows: List<Int> = [],
}

pub data Dated { dates: List<Date>, source: YearSource }

// A statement with no year takes it from the one pasted before it, or else the one after.
pub fn date_all(statements: [Undated]) -> List<Dated> {
  var dated = statements.map(by_itself)
  is_dated = dated.any(it => it?.dates.is_empty() == false)
  if not is_dated { return all_guessed(statements) }
  fill_in(edit dated, statements)
}

// The period that it prints, unless its years are from something else.
pub fn Undated.printed_period(self, dated: Dated) -> Period? {
  period = try period_of(@runs)
  match dated.source {
    :chosen | :unsettled(_) => none
    :heading(line) if line != period.line => none
    else => period.days
  }
}

// Dates its daily balances, once its transactions are dated.
pub fn Undated.balance_dates(self, dated: Dated) -> List<Date> {
  if @runs.size > 1 {
    return List.filled_by(@balance_days.size, at => {
      nearest(@balance_days[at], Period.around(dated.dates[@balance_rows[at]], 0, 0))
    })
  }

  if (@printed_period(dated) else Period.spanning(dated.dates)) is some(period) {
    return each_nearest(@balance_days, period)
  }

  // It has no rows, and prints no period.
  run = @runs.first() else return ending_in(@balance_days, @past_year(), is_unordered: true)
  date_unordered(@balance_days, days => run.options[0].bounds.line_up(days))
}

fn by_itself(statement: Undated) -> Dated? {
  if statement.days.is_empty() or statement.days.any(day => day.year is not none) {
    dates = statement.by_transactions()
    line = statement.line_against(dates) else return Dated { dates, source: :transactions }
    if statement.first_year is none { return Dated { dates, source: :unsettled(line) } }
    days = statement.days.map(day => DayOfYear { ..day, year: none })
    return Undated { ..statement, days }.by_choice()
  }

  statement.by_choice()
}

// Goes by the year that the customer chose, or else by the headings.
fn Undated.by_choice(self) -> Dated? {
  headed = @by_headings()
  year = @first_year else return headed

  // If its headings begin it in that year too, they say where the other rows go.
  if headed is some(it)
      and @start_of(it.dates).year == year
      and (it.source is :heading(_) or @runs.size == 1) {
    return Dated { dates: it.dates, source: :chosen }
  }

  Dated { dates: @starting_in(Period.of_year(year)), source: :chosen }
}

fn Undated.by_headings(self) -> Dated? {
  period = period_of(@runs)
  var dates = List<Date>(), source: YearSource? = none
  for run in @runs {
    supplied = run.supply(@days[dates.size..dates.size + run.size], is_unordered: @is_unordered)
    dates += supplied.dates
    if not supplied.is_sure {
      source = :unsettled(supplied.line)
    } else if source is none or (supplied.line == period?.line and source is some(:heading(_))) {
      source = :heading(supplied.line)
    }
  }

  Dated { dates, source: try source }
}

// The rows that print their years date the others, unless that puts one outside its own statement.
fn Undated.by_transactions(self) -> List<Date> {
  var dates = if @is_unordered {
    each_nearest(@days, @known_period())
  } else {
    @ending_in(@past_year())
  }

  var start = 0
  for run in @runs {
    end = start + run.size
    if @mended(run, @days[start..end], dates[start..end]) is some(mended) {
      for at, date in mended { dates[start + at] = date }
    }

    start = end
  }

  dates
}

// Returns the run's dates, if its heading gives better ones than `dates`.
fn Undated.mended(self, run: Run, days: [DayOfYear], dates: [Date]) -> List<Date>? {
  if days.all(day => day.year is none) {
    supplied = run.supply(days, is_unordered: @is_unordered)
    return if supplied.is_sure { supplied.dates } else { none }
  }

  bounds = try run.own_bounds()
  period = bounds.days()
  if dates.all(date => period.has(date)) { return none }
  inside = try earliest_in(days, period, is_unordered: @is_unordered)
  if inside.all(date => period.distance_to(date) <= days_near) { inside } else { none }
}

// Returns the line of its own dates, if a row's year has taken all the others far outside them.
// That year may be part of a name, as in "2020 VISION", or the heading may be a later reprint's.
fn Undated.line_against(self, dates: [Date]) -> Int? {
  [run] = @runs else return none
  if @days.all(day => day.year is not none) { return none }
  is_far = (try run.own_bounds()).days().distance_to_nearest(dates) > days_near
  if is_far { run.options[0].line } else { none }
}

fn Undated.start_of(self, dates: [Date]) -> Date {
  if @is_unordered { dates.sorted()[0] } else { dates[0] }
}

// Takes the latest years that put no transaction after the day that it was pasted.
fn all_guessed(statements: [Undated]) -> List<Dated> {
  var dated = statements.map(by_itself)
  first = dated.find(none) else return fill_in(edit dated, statements)
  statement = statements[first]
  dated[first] = Dated { dates: statement.ending_in(statement.past_year()), source: :guessed }
  guess = fill_in(edit dated, statements)

  latest = guess.flat_map(it => it.dates).max() else return guess
  today = statements.map(it => it.pasted_on).max() else return guess
  if latest <= today { return guess }

  dated = statements.map(by_itself)
  years_ahead = time.days_between(today, latest).ceil_div(366)
  year = statement.start_of(guess[first].dates).year - years_ahead
  dated[first] = Dated { dates: statement.starting_in(Period.of_year(year)), source: :guessed }
  fill_in(edit dated, statements)
}

fn fill_in(edit dated: List<Dated?>, statements: [Undated]) -> List<Dated> {
  var last: Period? = none
  for at in 0..dated.size { last = fill_one(edit dated[at], statements[at], last) }
  last = none
  for at in reverse 0..dated.size { last = fill_one(edit dated[at], statements[at], last) }
  dated.map(it => it else panic("a statement with dates comes before or after each of the rest"))
}

// Returns the period for the next statement to go beside.
fn fill_one(edit dated: Dated?, statement: Undated, neighbor: Period?) -> Period? {
  if dated is none { dated = statement.beside(try neighbor) }
  Period.spanning(try dated?.dates) else neighbor
}

fn Undated.beside(self, neighbor: Period) -> Dated {
  options = [@starting_in(neighbor), @ending_in(neighbor)]
  dates = options.min_by(it => neighbor.distance_to_nearest(it)) else panic("there are two options")
  Dated {
    dates,
    source: if neighbor.distance_to_nearest(dates) <= neighbor_days { :neighbor } else { :guessed },
  }
}

fn Undated.past_year(self) -> Period { Period.around(@pasted_on, 364, 0) }

fn Undated.starting_in(self, period: Period) -> List<Date> {
  starting_in(@days, period, is_unordered: @is_unordered)
}

fn Undated.ending_in(self, period: Period) -> List<Date> {
  ending_in(@days, period, is_unordered: @is_unordered)
}

// The printed period, or else that of the days which have their years.
fn Undated.known_period(self) -> Period {
  dates = @days.filter_map(day => day.year.map(year => in_year(day, year)))
  period_of(@runs)?.days else (Period.spanning(dates) else @past_year())
}

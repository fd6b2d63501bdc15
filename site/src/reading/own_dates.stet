// Works out which of a paste's dates are for which rows, since it may hold several statements.
import time { Date }

import ./bounds { Bounds, Fit, days_near }
import ./gather { PrintedBalance }
import ./heading { Clue, ClueKind, period_among }
import ./period { Period }
import ./printed_date { DateOrder, DayOfYear, in_year }

// A date that's this close to a printed period is the same statement's.
const days_after_period = 45

// One statement's rows in a paste, with each way that its heading could bound them, and the period
// that it prints.
pub data Run { size: Int, options: List<Option>, period: Clue? = none }

// One that isn't the statement's `own` may be an offer's, a tax year's or the day of printing.
pub data Option { line: Int, bounds: Bounds, is_own: Bool }

// `line` is the one that the years are from.
pub data Supplied { dates: List<Date>, line: Int, is_sure: Bool }

// A clue, and how many rows come before it. Each page may repeat it.
data Placed { clue: Clue, passed: Int, is_repeat: Bool = false }

// `rows` has each transaction's line. There has to be a clue. Returns the runs as they're printed.
pub fn runs_of(clues: [Clue], rows: [Int]) -> List<Run> {
  placed = clues.map(clue => Placed { clue, passed: rows.partition_point(it => it < clue.line) })
  if placed.first()?.passed == 0 or placed.last()?.passed != rows.size {
    return cut(placed, rows.size)
  }

  // Each statement's dates are at its foot.
  upward = placed.map(it => Placed { ..it, passed: rows.size - it.passed })
  cut(upward.sorted_by(it => it.passed), rows.size).reversed()
}

// The period that the paste as a whole is taken to print.
pub fn period_of(runs: [Run]) -> Clue? { period_among(runs.filter_map(run => run.period)) }

// Daily balances may print the years that the transactions don't.
pub fn run_of_daily(daily: [PrintedBalance], order: DateOrder, size: Int) -> List<Run> {
  dates = daily.filter_map(it => in_year((try it.date).in_order(order), try it.date?.year))
  period = Period.spanning(dates) else return []
  [Run { size, options: [Option { line: daily[0].line, bounds: :within(period), is_own: true }] }]
}

fn cut(placed: [Placed], size: Int) -> List<Run> {
  var runs = List<Run>(), start = 0, found = List<Placed>()
  for it in placed {
    is_repeat = found.any(seen => seen.clue.kind == it.clue.kind and seen.clue.days == it.clue.days)
    if not is_repeat and found.first() is some(top) and top.passed < it.passed < size {
      heading = found.filter(seen => seen.passed == top.passed).map(seen => seen.clue)
      if begins_another(it.clue, heading) {
        runs.push(run_of(replace(edit found, []), start, it.passed))
        start = it.passed
      }
    }

    found.push(Placed { ..it, is_repeat })
  }

  runs + [run_of(found, start, size)]
}

// Whether a clue with new dates, further down, is another statement's than the heading is.
fn begins_another(clue: Clue, heading: [Clue]) -> Bool {
  is_repeated = heading.any(it => it.kind == clue.kind)
  span = Period.spanning(heading.flat_map(it => [it.days.from, it.days.to].list()))
  match clue.kind {
    :period | :month => true
    :end => heading.all(it => {
      it.kind is not :period | :month or it.days.distance_to(clue.days.to) > days_after_period
    })
    // A page may bring a balance forward too.
    :start => is_repeated and span?.has(clue.days.from) == false
    :other_month => is_repeated
    else => is_repeated and heading.all(it => it.kind.rank <= clue.kind.rank)
  }
}

// A date among the rows is only used if there's no other, since it may be a page's or a payee's.
fn run_of(placed: [Placed], start: Int, end: Int) -> Run {
  found = placed.filter(it => not it.is_repeat)
  outer =
    found.filter(it => it.passed <= start or it.passed >= end or it.clue.kind.counts_among_rows)
  clues = if outer.is_empty() {
    found.map(it => if it.clue.kind is :start | :closing { as_balance(it.clue) } else { it.clue })
  } else {
    outer.map(it => it.clue)
  }

  Run {
    size: end - start,
    options: options_of(clues),
    period: period_among(placed.map(it => it.clue)),
  }
}

fn as_balance(clue: Clue) -> Clue { Clue { ..clue, kind: :balance } }

fn options_of(clues: [Clue]) -> List<Option> {
  periods = of_kind(clues, :period).map(it => own(it, :within(it.days)))
  if not periods.is_empty() { return periods }
  named = of_kind(clues, :other_period).map(it => other(it, :within(it.days)))
    + between_ends(clues)
    + of_kind(clues, :month).map(it => own(it, :month(it.days)))
    + of_kind(clues, :other_month).map(it => other(it, :month(it.days)))
  if named.is_empty() { unnamed(clues) } else { named }
}

// Pairs each date that the statement may end on with the one that it starts on.
fn between_ends(clues: [Clue]) -> List<Option> {
  starts = of_kind(clues, :start)
  ends = clues.filter(it => it.kind is :end | :closing)
  if ends.is_empty() {
    return starts.first_items(1).map(it => own(it, :from(it.days.from)))
  }

  ends.map(end => {
    start = starts.first_where(it => it.days.from <= end.days.to)
      else return own(end, :until(end.days.to))
    own(end, :within(Period { from: start.days.from, to: end.days.to }))
  })
}

// A balance's date, or one that stands alone, may be at either end.
fn unnamed(clues: [Clue]) -> List<Option> {
  balances = of_kind(clues, :balance)
  if Period.spanning(balances.map(it => it.days.to)) is some(span) and span.from < span.to {
    return [other(balances[0], :within(span))]
  }

  clue = clues.max_by(it => (it.kind.rank, -it.line)) else panic("a run has a clue")
  if clue.kind == :printed { return [other(clue, :until(clue.days.to))] }
  [other(clue, :until(clue.days.to)), other(clue, :from(clue.days.to))]
}

fn of_kind(clues: [Clue], kind: ClueKind) -> List<Clue> { clues.filter(it => it.kind == kind) }

fn own(clue: Clue, bounds: Bounds) -> Option { Option { line: clue.line, bounds, is_own: true } }

fn other(clue: Clue, bounds: Bounds) -> Option { Option { line: clue.line, bounds, is_own: false } }

// If there are several, some may be those of a statement just before it that has no rows.
pub fn Run.own_bounds(self) -> Bounds? {
  @options.filter(it => it.is_own).map(it => it.bounds).max_by(it => it.days().to)
}

// The bounds to go by before it's known which way the rows run.
fn Run.likely_bounds(self) -> Bounds? {
  @own_bounds()
    else @options.first_where(it => it.bounds.has_both_ends() or @options.size == 1)?.bounds
}

pub fn Run.has_one_end(self) -> Bool { @likely_bounds()?.has_both_ends() == false }

// It's sure if the options that suit the days all give them the same years.
pub fn Run.supply(self, days: [DayOfYear], is_unordered: Bool = false) -> Supplied {
  fits = @options.map(option => (option, option.bounds.fit(days, is_unordered: is_unordered)))
  best = fits
    .filter(((option, _)) => option.is_own)
    .map(((option, fit)) => suitability(option, fit))
    .max()

  // It takes a row inside another's dates for those to count against the statement's own.
  limit = if best is none { days_near } else { 0 }
  suited = fits.filter(((option, fit)) => {
    if option.is_own { return best == suitability(option, fit) }
    fit.is_sure and option.bounds.distance_to(fit.dates) <= limit
  })

  (first, shown) = suited.first()
    else return Supplied { dates: fits[0].1.dates, line: fits[0].0.line, is_sure: false }

  if suited.all(((_, fit)) => fit.dates == shown.dates) {
    is_sure = suited.any(((_, fit)) => fit.is_sure)
    return Supplied { dates: shown.dates, line: first.line, is_sure }
  }

  (likeliest, guess) = suited.first_where(((option, _)) => option.is_own) else suited[0]
  Supplied { dates: guess.dates, line: likeliest.line, is_sure: false }
}

fn suitability(option: Option, fit: Fit) -> (Bool, Bool) {
  (fit.is_sure, option.bounds.distance_to(fit.dates) <= days_near)
}

// Gives each day the year that its own statement has it in, if that puts them all in order, one way
// or the other.
pub fn years_in_order(runs: [Run], days: [DayOfYear]) -> List<Date>? {
  var dates = List<Date>()
  for run in runs {
    part = days[dates.size..dates.size + run.size]
    dates += try bounds.earliest_in(part, (try run.likely_bounds()).days(), is_unordered: true)
  }

  is_in_order = dates.is_sorted() or dates.reversed().is_sorted()
  if is_in_order and not dates.is_empty() { dates } else { none }
}

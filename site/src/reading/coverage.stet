// Finds the days that no statement covers. The balances can't show those if they happen to agree.
import time

import ../ledger/row { Balance, Place }
import ./period { Period }
import ./reading { Reading }

// A long weekend may fall between two printed periods, and a quiet month between two transactions.
const days_between_periods = 4
const days_between_transactions = 31

// Missing days, with the last line before them and the first after.
pub data Silence { days: Period, before: Place, after: Place }

data Coverage { period: Period, is_printed: Bool, first: Place, last: Place }

pub fn silences_in(readings: [Reading]) -> List<Silence> {
  var dated = readings.filter_map(coverage_of)
  dated.sort_by(it => it.period.from)
  var found = List<Silence>(), reached = copy (dated.first() else return [])
  for next in dated[1..] {
    if silence(reached, next) is some(it) { found.push(it) }
    if next.period.to > reached.period.to { reached = next }
  }

  found
}

// Notes on each balance how many of the silences come before it. No statement has one inside it.
pub fn with_gaps_counted(reading: Reading, silences: [Silence]) -> Reading {
  claim result == Reading { ..reading, rows: result.rows, loose_balances: result.loose_balances }

  start = reading.period()?.from else return reading
  count = silences.count(it => it.days.to < start)
  var rows = copy reading.rows, loose_balances = copy reading.loose_balances
  for edit row in rows {
    set_gaps_before(edit row.before, count)
    set_gaps_before(edit row.after, count)
  }

  set_gaps_before(edit loose_balances, count)
  Reading { ..reading, rows, loose_balances }
}

fn set_gaps_before(edit balances: List<Balance>, count: Int) {
  for edit balance in balances { balance.gaps_before = count }
}

// A quiet month's statement has no transactions, but still covers its period.
fn coverage_of(reading: Reading) -> Coverage? {
  top = Place { statement: reading.id, line: 1 }
  Coverage {
    period: try reading.period(),
    is_printed: reading.printed_period is not none,
    first: reading.rows.first()?.place() else top,
    last: reading.rows.last()?.place() else top,
  }
}

fn silence(before: Coverage, after: Coverage) -> Silence? {
  allowed = if before.is_printed and after.is_printed {
    days_between_periods
  } else {
    days_between_transactions
  }

  if time.days_between(before.period.to, after.period.from) <= allowed { return none }
  days = Period { from: try before.period.to.plus_days(1), to: try after.period.from.plus_days(-1) }
  Silence { days, before: before.last, after: after.first }
}

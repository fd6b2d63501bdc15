// A statement with no transactions still prints balances, which have no row of their own to go on.
import time { Date }

import ./row { Balance, Row, Transaction, printings }
import ./stretch { Stretch, closes_at }
import ./weave { times }

// `balances` are oldest first. `days` are the first and the last, if the statement prints them.
pub data Quiet { balances: List<Balance>, days: (Date, Date)? }

// Puts each statement's balances between the rows, where its days fall. If that can't be told, they
// can only be checked against each other, and those stretches are returned.
pub fn place_quiet(edit rows: List<Row>, statements: [Quiet]) -> List<Stretch> {
  claim every it: Transaction { times(rows, it) == times(old rows, it) }

  // Every balance is on the rows or in the result, and none is made up.
  claim every it: Balance {
    (printings(rows, it) > 0 or closes_at(result, it))
      == (printings(old rows, it) > 0 or statements.any(quiet => quiet.balances.has(it)))
  }

  claim every it: Balance { printings(rows, it) >= printings(old rows, it) }

  var aside = List<Stretch>(), leading = List<Balance>()
  by_date = statements.sorted_by(it => it.days?.0.day_number() else 0)
  for done, quiet in by_date {
    invariant leading.is_empty() or not rows.is_empty()
    invariant every it: Balance {
      (printings(rows, it) > 0 or closes_at(aside, it) or leading.has(it))
        == (printings(old rows, it) > 0 or by_date[..done].any(each => each.balances.has(it)))
    }

    match position_of(quiet, rows) {
      none => aside += by_themselves(quiet.balances)
      some(0) => leading += quiet.balances
      some(at) => rows[at - 1].after += quiet.balances
    }
  }

  if edit rows.first() is some(row) { row.before = leading + replace(edit row.before, []) }
  aside
}

// Returns how many rows come before the statement, if all the others come after it.
fn position_of(quiet: Quiet, rows: [Row]) -> Size? {
  (first, last) = try quiet.days
  at = rows.find_where(row => row.date() >= first) else rows.size
  if rows.is_empty() or rows[at..].any(row => row.date() <= last) { none } else { at }
}

fn by_themselves(balances: [Balance]) -> List<Stretch> {
  claim every it: Balance { closes_at(result, it) == balances.has(it) }

  List.filled_by(balances.size, at => Stretch(balances.get(at - 1), [], balances[at]))
}

// A statement may have lost a day's last transaction, which another supplies.
import ./row { Balance, Row, Transaction, printings }
import ./weave { times }

// Moves each daily balance past the rows up to its day that only other statements have. One that
// none of its statement's rows follow stays, since what follows may be the next one's late entry.
pub fn move_daily_balances(edit rows: List<Row>) {
  claim every it: Transaction { times(rows, it) == times(old rows, it) }
  claim every it: Balance { printings(rows, it) == printings(old rows, it) }

  for at in 1..rows.size {
    while rows[at - 1].after.find_where(it => is_early(it, rows[at..])) is some(early) {
      invariant every it: Balance { printings(rows, it) == printings(old rows, it) }

      balance = rows[at - 1].after.remove(early)
      rows[at].after.push(balance)
    }
  }
}

fn is_early(balance: Balance, later: [Row]) -> Bool {
  day = balance.day else return false
  later[0].date() <= day
    and later.find_where(row => row.is_in(balance.place.statement)) is some(own)
    and own > 0
}

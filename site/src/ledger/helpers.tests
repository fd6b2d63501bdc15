import time

import ./row { Balance, Cents, Place, Row, Sign, Transaction }

pub fn march(day: Int) -> time.Date { time.Date.of(2026, 3, day) else panic("no such day") }

pub fn balance(cents: Int) -> Balance { Balance { cents, place: Place { statement: 1, line: 0 } } }

// A purchase at the café on the first of March, with the balances that are printed round it.
pub fn coffee(
  amount: Cents = 350,
  statement: Int = 1,
  sign: Sign = :lost,
  before: Int? = none,
  after: Int? = none,
) -> Row {
  place = Place { statement, line: 1 }
  var row = Row(Transaction { place, date: march(1), description: "CAFE", amount, sign })
  if before is some(cents) { row.before.push(balance(cents)) }
  if after is some(cents) { row.after.push(balance(cents)) }
  row
}

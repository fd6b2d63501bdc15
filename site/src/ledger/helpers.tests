import time

import ./row { Balance, Cents, Place, Row, Sign, Transaction }

pub fn march(day: Int) -> time.Date { time.Date.of(2026, 3, day) else panic("no such day") }

pub fn balance(cents: Int) -> Balance { Balance { cents, place: Place { statement: 1, line: 0 } } }

// A purchase at the café on the first of March, with the balances that are printed round it.
pub fn coffee(
  amount: Cents = 350,
  statement: Int = 1,
  sign: Sign = :lost,
  before: Int? = none,
  after: Int? = none,
) -> Row {
  place = Place { statement, line: 1 }
  var row = Row(Transaction { place, date: march(1), description: "CAFE", amount, sign })
  if before is some(cents) { row.before.push(balance(cents)) }
  if after is some(cents) { row.after.push(balance(cents)) }
  row
}

// Builds a statement from words such as "=100 1a5 2b7=88". That's an opening balance of 100, then
// 5 at shop a on the 1st, and then 7 at shop b on the 2nd, which leaves 88. Each word is a line.
pub fn rows_of(statement: Int, text: Str) -> List<Row> {
  var rows = List<Row>(), before = List<Balance>()
  for index, word in text.words().list() {
    place = Place { statement, line: index + 1 }
    (entry, printed) = word.cut('=')
    after = printed.map(it => [Balance { cents: number(it), place }].list()) else []
    if entry.is_empty() {
      before = after
      continue
    }

    amount = Cents.of(number(entry[2..])) else panic("not an amount")
    transaction = Transaction {
      place,
      date: march(number(entry[..1])),
      description: entry[1..2].repeat(3),
      amount,
    }

    rows.push(Row(transaction, before: replace(edit before, []), after: after))
  }

  rows
}

// Returns each row's shop and the statements that it's from, as in "a1 b12 c2".
pub fn outline(rows: [Row]) -> Text {
  rows
    .map(row => {
      row.copies[0].description[..1]
        + row.copies.map(it => "{it.place.statement}").sorted().join("")
    })
    .join(" ")
}

fn number(text: Str) -> Int { text.to_int() else panic("not a number") }

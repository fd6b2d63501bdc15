// Puts a statement's rows in order of date, where the order that they're printed in says nothing.
import time { Date }

import ../ledger/row { Balance, Row, Transaction }
import ../ledger/weave { times }

pub spec fn is_in_date_order(rows: [Row]) -> Bool {
  every later in 0..rows.size {
    every earlier in 0..later { rows[earlier].date() <= rows[later].date() }
  }
}

// Whether the balance would come after all the rows up to its day, and before all later ones, with
// that many rows before it.
spec fn ends_its_day(balance: Balance, rows: [Row], passed: Int) -> Bool {
  balance.day is some(day) and every i in 0..rows.size { (i < passed) == (rows[i].date() <= day) }
}

// Sorts by date, and then as printed. A balance among the rows keeps its place if the same rows
// still come before it, and is otherwise dropped.
pub fn in_date_order(printed: [Row]) -> List<Row> {
  claim every it: Transaction { times(result, it) == times(printed, it) }
  claim is_in_date_order(result)

  var rows = printed.sorted_by(date_and_place)
  var latest = date_and_place(printed.first() else return [])
  for at, each in printed {
    latest = max(latest, date_and_place(each))
    rows[at].before = if at == 0 { each.before } else { [] }
    rows[at].after = if latest == date_and_place(rows[at]) { each.after } else { [] }
  }

  rows
}

fn date_and_place(row: Row) -> (Date, Int, Int) { (row.date(), row.place().line, row.place().nth) }

// Puts each balance at the end of its day. Both lists are in order of date.
pub fn place_daily(edit rows: List<Row>, daily: [Balance]) {
  proved require is_in_date_order(rows)
  claim rows.size == old rows.size
    and every i in 0..rows.size { rows[i].copies == (old rows)[i].copies }
  claim every i in 0..rows.size {
    (every it in rows[i].before { (old rows)[i].before.has(it) or ends_its_day(it, rows, i) })
      and every it in rows[i].after { (old rows)[i].after.has(it) or ends_its_day(it, rows, i + 1) }
  }

  claim every it in daily {
    rows.is_empty() or rows.any(row => row.before.has(it) or row.after.has(it))
  }

  opening = rows.first()?.before.size else return
  for balance in reverse daily {
    day = balance.day else panic("a daily balance has its day")
    passed = rows.partition_point(row => row.date() <= day)
    if passed == 0 {
      rows[0].before.insert(opening, balance)
    } else {
      rows[passed - 1].after.insert(0, balance)
    }
  }
}

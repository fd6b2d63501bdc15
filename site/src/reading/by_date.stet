// Puts a statement's rows in order of date, where the order that they're printed in says nothing.
import time { Date }

import ../ledger/row { Balance, Row }

// Sorts by date, and then as printed. A balance among the rows keeps its place if the same rows
// still come before it, and is otherwise dropped.
pub fn in_date_order(printed: [Row]) -> List<Row> {
  order = List
    .filled_by(printed.size, at => at)
    .sorted_by(at => (printed[at].date(), printed[at].place().line, printed[at].place().nth))
  var rows = List<Row>(), furthest = 0
  for at, from in order {
    furthest = max(furthest, from)
    var row = copy printed[from]
    row.before = if at == 0 { printed[at].before } else { [] }
    row.after = if furthest == at { printed[at].after } else { [] }
    rows.push(row)
  }

  rows
}

// Puts each balance at the end of its day. Both lists are in order of date.
pub fn place_daily(edit rows: List<Row>, daily: [Balance]) {
  if rows.is_empty() { return }
  rows[0].before += daily[..count_before(daily, rows[0].date())]
  for at in 0..rows.size {
    start = count_before(daily, rows[at].date())
    end = if at + 1 < rows.size { count_before(daily, rows[at + 1].date()) } else { daily.size }
    rows[at].after.replace_range(0, 0, daily[start..end].list())
  }
}

fn count_before(daily: [Balance], date: Date) -> Size {
  daily.partition_point(it => it.day is some(day) and day < date)
}

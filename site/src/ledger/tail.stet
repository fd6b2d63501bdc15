// Finds the end of the left side that a statement has to be compared with. The rows before the last
// balance ahead of the statement are *settled*, since they can't tell one way of joining from
// another.
import time { Date }

import ./partners { Listed, with_moves }
import ./row { Row }

pub data Tail {
  // How many of the left side's rows come before it.
  settled: Size,
  rows: [Row],
  // The same rows, with the moves that their balances settle.
  listed: List<Listed>,
  // The right side's first day, and how many of `rows` come before any that reaches it.
  first_day: Date,
  earlier: Size,
}

// Returns none if either side is empty.
pub fn tail_of(left: [Row], right: [Row]) -> Tail? {
  from left

  if left.is_empty() { return none }
  first_day = try right.map(row => row.date()).min()
  first = left.find_where(row => row.date() >= first_day) else left.size
  settled = left[..first].find_last_where(row => not row.after.is_empty()) else 0
  rows = left[settled..]
  Tail { settled, rows, listed: with_moves(rows), first_day, earlier: first - settled }
}

// Whether any of its rows is as late as the right side's first day.
pub fn Tail.reaches_right(self) -> Bool { @earlier < @rows.size }

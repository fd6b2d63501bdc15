// A bank's website and its printed statement often list a day's transactions in different orders.
// This is for a day that both sides have all of.
import time { Date }

import ./likeness { closest }
import ./partners { Listed, in_order_of, partners_in, with_moves }
import ./payees { Mismatches }
import ./reorder { put_in_order }
import ./row { Balance, Row, Transaction, printings }
import ./tail { Tail }
import ./weave { times }

// Where both sides have the same day in different orders, puts `right` in the left side's order.
pub fn match_whole_days(tail: Tail, edit right: List<Row>) {
  claim every it: Transaction { times(right, it) == times(old right, it) }
  claim every it: Balance {
    if printings(right, it) > 0 { printings(old right, it) > 0 }
  }

  if not tail.reaches_right() { return }
  left = tail.rows
  mismatches = Mismatches(tail.listed, with_moves(right))
  days = left.group_by(row => row.day_number())
  var start: Size = 0
  while start < right.size {
    day = right[start].date()
    size = right[start..].find_where(row => row.date() != day) else right.size - start
    wanted = days.get(day.day_number()) else []
    if is_shuffled(right[start..start + size], wanted, mismatches)
        and share_an_end(left, right, day) {
      order = order_by_signs(left, right, start, size)
        else order_by_wording(right[start..start + size].list(), wanted, mismatches)
      put_in_order(edit right, start, order)
    }

    start += size
  }
}

// If an amount goes both ways on the day that's at `start`, only the balances may tell which rows
// go together. Returns the right side's rows for it, in the left side's order.
fn order_by_signs(left: [Row], right: [Row], start: Size, size: Size) -> List<Row>? {
  if Set.of(right[start..start + size].map(row => row.amount())).size == size { return none }
  day = right[start].date()
  whole = with_moves_at(left, try left.find_where(row => row.date() == day), size)
  part = with_moves_at(right, start, size)
  moves = Set.of((whole + part).filter_map(it => it.move))
  if not moves.keys().any(move => move > 0 and moves.has(-move)) { return none }
  in_order_of(try partners_in(whole, part), part)
}

fn order_by_wording(take rows: List<Row>, wanted: [Row], mismatches: Mismatches) -> List<Row> {
  for at in 0..rows.size {
    rows.swap(at, at + closest(rows[at..], wanted[at..], mismatches))
  }

  rows
}

// Only the stretches that those rows are in need to be worked out.
fn with_moves_at(rows: [Row], start: Size, size: Size) -> List<Listed> {
  from = rows[..start].find_last_where(row => not row.after.is_empty()) else 0
  end = start + size
  to = rows[end..].find_where(row => not row.after.is_empty()).map(at => end + at + 1)
    else rows.size
  with_moves(rows[from..to])[start - from..end - from].list()
}

// Whether both have the day's start, or both its end. If not, "coffee, bus" and "bus, coffee" may
// well be different parts of the day.
fn share_an_end(left: [Row], right: [Row], day: Date) -> Bool {
  (left.any(row => row.date() < day) and right.any(row => row.date() < day))
    or (left.any(row => row.date() > day) and right.any(row => row.date() > day))
}

fn is_shuffled(rows: [Row], wanted: [Row], mismatches: Mismatches) -> Bool {
  (amounts, others) = (rows.map(row => row.amount()), wanted.map(row => row.amount()))
  if amounts.sorted() != others.sorted() { return false }
  for at, row in rows {
    if not mismatches.allows(wanted[at], row) { return true }
  }

  false
}

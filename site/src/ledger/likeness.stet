// Ranks the rows that could be one row's partner, once payees.stet has ruled out other payees'.
// What there is to go by depends on the order that the two sides are in:
// - In one order, a transaction has the same balance after it on each side (`merit`).
// - In different orders it hasn't, but each side's balances may give it a sign (`unlikeness`).
// - On a whole day whose signs tell no rows apart, there's only the wording (`closest`).
import ./partners { Listed }
import ./payees { Mismatches }
import ./row { Row }

pub fn are_worded_the_same(a: Row, b: Row) -> Bool {
  a.copies.any(one => b.copies.any(it => it.description.equals_no_case_ascii(one.description)))
}

// Two statements may word a transaction differently, but they'll have some word in common.
pub fn are_worded_alike(a: Row, b: Row) -> Bool {
  (first, second) = (a.copies[0].description, b.copies[0].description)
  if first == second or first == "" or second == "" { return true }
  lower = second.lower_ascii()
  first.lower_ascii().words().list().any(word => word.size >= 2 and lower.contains(word))
}

// Whether the balances after two rows agree. That's the best way to tell one coffee from the next,
// so each step down is worth more than the wording is.
table Balances | merit: Int {
  equal        | 12
  missing      | 8
  unequal      | 2
}

const merit_of_wording = 3

// It's a number, and not a rank, since a run of pairs has the sum of theirs.
pub fn merit(a: Row, b: Row) -> Int {
  balances: Balances = match (a.after.first(), b.after.first()) {
    (some(mine), some(theirs)) => if mine.cents == theirs.cents { :equal } else { :unequal }
    else => :missing
  }

  if are_worded_alike(a, b) { balances.merit + merit_of_wording } else { balances.merit }
}

// The likeliest come first. The signs tell a purchase from its refund, and a row whose sign isn't
// known can go with either, so it takes what's left.
type Signs = equal | one_unknown | both_unknown | opposite

// The least goes first. That's a pair that's worded the same, unless they went opposite ways. Then
// the signs decide, and then whether the wording is alike.
pub fn unlikeness(a: Listed, b: Listed) -> (Bool, Int, Bool) {
  signs: Signs = match (a.move, b.move) {
    (some(theirs), some(mine)) => if theirs == mine { :equal } else { :opposite }
    (none, none) => :both_unknown
    else => :one_unknown
  }

  is_same = signs != :opposite and are_worded_the_same(a.row, b.row)
  (not is_same, Int(signs), not (is_same or are_worded_alike(a.row, b.row)))
}

// Returns which of the rows stands for the first that's wanted, leaving the others theirs.
pub fn closest(rows: [Row], wanted: [Row], mismatches: Mismatches) -> Size {
  next = wanted[0]
  same = rows.find_where(row => mismatches.allows(next, row) and are_worded_the_same(next, row))
  same
    else rows.find_max_by(row => {
      is_allowed = mismatches.allows(next, row)
      (
        row.amount() == next.amount(),
        is_allowed,
        is_allowed and twins_of(row, rows) > twins_of(row, wanted),
        are_worded_alike(row, next),
      )
    })
    else panic("there's a row left for each that's wanted")
}

fn twins_of(row: Row, rows: [Row]) -> Int {
  rows.count(it => it.amount() == row.amount() and are_worded_the_same(it, row))
}

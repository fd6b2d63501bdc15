// Pairs the rows that two statements have for one day, in whatever order each gives them.
import ./align { are_worded_alike }
import ./payees { Mismatches, are_worded_the_same }
import ./row { Row }
import ./stretch { stretches_of }

// A row, with its move if that's known.
pub data Listed { row: Row, move: Int? }

// Gives each row the move that its own side's balances settle.
pub fn with_moves(rows: [Row]) -> List<Listed> {
  moves = stretches_of(rows).flat_map(it => it.moves)
  List.filled_by(moves.size, at => Listed { row: rows[at], move: moves[at] })
}

pub fn rows_of(listed: [Listed]) -> List<Row> { listed.map(it => it.row) }

// Returns where in `whole` each row of `part` is, if they all have a partner. Of those that are as
// good, the earliest go together.
pub fn partners_in(whole: [Listed], part: [Listed]) -> List<Int>? {
  if whole.size < part.size { return none }
  mismatches = Mismatches(whole, part)
  var pairs = List<(Int, Int)>()
  for i, theirs in whole {
    for j, mine in part {
      if mismatches.allows(theirs.row, mine.row) { pairs.push((i, j)) }
    }
  }

  pairs.sort_by(((i, j)) => -likeness(whole[i], part[j]))
  var partners = List<Int?>.filled(part.size, none), taken = Set<Int>()
  for (i, j) in pairs {
    if partners[j] is none and not taken.has(i) {
      partners[j] = i
      taken.add(i)
    }
  }

  if taken.size < part.size { none } else { partners.filter_map(it => it) }
}

// Returns the rows in the order of their partners.
pub fn in_order_of(partners: [Int], part: [Listed]) -> List<Row> {
  List.filled_by(part.size, at => at).sorted_by(at => partners[at]).map(at => part[at].row)
}

// The signs tell a purchase from its refund. A row whose sign isn't known can go with either, so it
// takes what's left. Unless they went opposite ways, those that are worded the same come first.
fn likeness(a: Listed, b: Listed) -> Int {
  by_sign = match (a.move, b.move) {
    (some(theirs), some(mine)) => if theirs == mine { 6 } else { 0 }
    (none, none) => 2
    else => 4
  }

  if by_sign > 0 and are_worded_the_same(a.row, b.row) { return by_sign + 8 }
  if are_worded_alike(a.row, b.row) { by_sign + 1 } else { by_sign }
}

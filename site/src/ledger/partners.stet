// Pairs the rows that two statements have for one day, in whatever order each gives them.
import ./likeness { unlikeness }
import ./payees { Mismatches }
import ./row { Row }
import ./stretch { stretches_of }

// A row, with its move if that's known.
pub data Listed { row: Row, move: Int? }

// Gives each row the move that its own side's balances settle.
pub fn with_moves(rows: [Row]) -> List<Listed> {
  moves = stretches_of(rows).flat_map(it => it.moves)
  List.filled_by(moves.size, at => Listed { row: rows[at], move: moves[at] })
}

pub fn rows_of(listed: [Listed]) -> List<Row> { listed.map(it => it.row) }

// Returns where in `whole` each row of `part` is, if they all have a partner. Of those that are as
// good, the earliest go together.
pub fn partners_in(whole: [Listed], part: [Listed]) -> List<Int>? {
  if whole.size < part.size { return none }
  mismatches = Mismatches(whole, part)
  var pairs = List<(Int, Int)>()
  for i, theirs in whole {
    for j, mine in part {
      if mismatches.allows(theirs.row, mine.row) { pairs.push((i, j)) }
    }
  }

  pairs.sort_by(((i, j)) => unlikeness(whole[i], part[j]))
  (_, partners) = pair_off(pairs, whole.size, part.size)
  if partners.has(none) { none } else { partners.filter_map(it => it) }
}

// Returns the rows in the order of their partners.
pub fn in_order_of(partners: [Int], part: [Listed]) -> List<Row> {
  List.filled_by(part.size, at => at).sorted_by(at => partners[at]).map(at => part[at].row)
}

// Takes each pair whose rows are both still free. Returns each left's partner, and then each
// right's.
pub fn pair_off(pairs: [(Int, Int)], lefts: Size, rights: Size) -> (List<Int?>, List<Int?>) {
  var right_of = List<Int?>.filled(lefts, none), left_of = List<Int?>.filled(rights, none)
  for (i, j) in pairs {
    if right_of[i] is none and left_of[j] is none {
      right_of[i] = j
      left_of[j] = i
    }
  }

  (right_of, left_of)
}

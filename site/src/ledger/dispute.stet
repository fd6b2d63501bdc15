// Where statements disagree about a balance, a row can add up one way in the table, and the other
// way in one of them.
import ./row { Place, Row }
import ./stretch { Stretch, stretches_of }

// Returns the rows that `stretches` give one sign, and some statement's own balances the other.
pub fn disputed_places(rows: [Row], stretches: [Stretch], aside: [Stretch]) -> List<Place> {
  var own = aside.list()

  // If the whole table adds up, so does each statement's part of it.
  if stretches.any(it => it.verdict == :differs) {
    statements = Set.of(rows.flat_map(row => row.places().map(it => it.statement)))
    for id in statements { own += stretches_of(as_balanced_by(id, rows)) }
  }

  shown = Set.of(recovered_moves(stretches))
  disputed = Set.of(
    recovered_moves(own).filter(((place, move)) => shown.has((place, -move))).map(it => it.0)
  )
  rows.filter(row => row.places().any(it => disputed.has(it))).map(row => row.place())
}

// The rows from that statement's first to its last, with only its own balances. It may have lost
// one of them, which another statement supplies.
pub fn as_balanced_by(statement: Int, rows: [Row]) -> List<Row> {
  first = rows.find_where(row => row.is_in(statement)) else return []
  last = rows.find_last_where(row => row.is_in(statement)) else return []
  var part = rows[first..=last].list()
  for edit row in part {
    row.before.retain(it => it.place.statement == statement)
    row.after.retain(it => it.place.statement == statement)
  }

  part
}

// The moves that the balances settled, on each line that prints them.
fn recovered_moves(stretches: [Stretch]) -> List<(Place, Int)> {
  var moves = List<(Place, Int)>()
  for stretch in stretches {
    for at, row in stretch.rows {
      if row.term().known_move() is none and stretch.moves[at] is some(move) {
        moves += row.places().map(place => (place, move))
      }
    }
  }

  moves
}

// A list that has only part of one day doesn't say which of the day's other rows came before it.
import ../row { Balance, Place, Row }
import ../signs { Term, solve }

// Whether some order of the day gives any of the list's balances, if it has some. `rows` are the
// table's, and `moves` are those that it settles.
pub fn could_be_inside(list: [Row], day: [Row], rows: [Row], moves: Map<Place, Int>) -> Bool {
  start = rows.find_where(row => row.places().has(day[0].place())) else panic("it's in the table")
  end = start + day.size
  others = rows[start..end].filter(row => not list.any(it => row.places().has(it.place())))
  optional = terms_in(others, moves).flat_map(or_left_out)

  (own, printed) = (balances_in(list), balances_in(rows))
  opening = printed.last_where(it => it.passed <= start)
  closing = printed.first_where(it => it.passed >= end)
  own.is_empty() or own.any(inside => {
    (earlier, later) = (list[..inside.passed], list[inside.passed..])
    if opening is some(from) {
      terms = terms_in(rows[from.passed..start] + earlier, moves) + optional[..]
      if not could_carry(from.balance, terms, inside.balance) { return false }
    }

    to = closing else return true
    could_carry(
      inside.balance,
      terms_in(later + rows[end..to.passed], moves) + optional[..],
      to.balance,
    )
  })
}

pub fn terms_in(rows: [Row], moves: Map<Place, Int>) -> List<Term> {
  rows.map(row => moves.get(row.place()).map(move => Term.exactly(move)) else row.term())
}

// A balance from before missing days rules nothing out.
pub fn could_carry(from: Balance, terms: [Term], to: Balance) -> Bool {
  from.gaps_before != to.gaps_before or solve(terms, to.cents - from.cents) is not :impossible
}

// Between them, these terms come to any move that the one could be, or to nothing.
fn or_left_out(term: Term) -> List<Term> {
  [Term { low: min(term.low, 0), high: 0 }, Term { low: 0, high: max(term.high, 0) }]
}

// A balance, and how many rows come before it.
data Checkpoint { passed: Size, balance: Balance }

fn balances_in(rows: [Row]) -> List<Checkpoint> {
  var marks = List<Checkpoint>()
  for at, row in rows {
    marks += row.before.map(balance => Checkpoint { passed: at, balance })
    marks += row.after.map(balance => Checkpoint { passed: at + 1, balance })
  }

  marks
}

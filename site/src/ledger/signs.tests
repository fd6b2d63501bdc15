type Small = Int where 0 <= it <= 12
type Total = Int where -30 <= it <= 30
type Known = unknown | came_in | went_out

fn unsigned(amounts: [Int]) -> List<Term> {
  amounts.map(amount => Term { low: -amount, high: amount })
}

fn term_of(amount: Int, known: Known) -> Term {
  match known {
    :unknown => Term { low: -amount, high: amount }
    :came_in => Term.exactly(amount)
    :went_out => Term.exactly(-amount)
  }
}

fn every_choice(terms: [Term]) -> List<List<Int>> {
  var choices: List<List<Int>> = [[]]
  for term in terms {
    choices = choices.flat_map(moves => [moves + [term.low], moves + [term.high]])
  }

  choices
}

expect solve(unsigned([350, 120_000, 4_215]), 115_435) == :solved([-350, 120_000, -4_215])
expect solve(unsigned([350]), -1_350) == :impossible
expect solve([], 0) == :solved([])
expect solve([], 1) == :impossible

test "a payment and its refund are left open, but the coffee between them isn't" {
  expect solve(unsigned([2_000, 350, 2_000]), -350) == :solved([none, -350, none])
}

test "an amount of zero has no sign to ask about" {
  expect solve(unsigned([0, 350]), -350) == :solved([0, -350])
}

test "a search that runs out of steps says so, and settles nothing" {
  expect solve(unsigned(List.filled(40, 350)), 1) == :too_many
  expect solve(unsigned([500, 300, 100]), 300, steps: 0) == :too_many
}

test "a long day of spending is settled" {
  amounts = List.filled_by(150, i => 100 + i)
  expect solve(unsigned(amounts), -amounts.sum()) == :solved(amounts.map(amount => some(-amount)))
}

test "agrees with trying every choice" (drawn: [(Small, Known)], change: Total) {
  terms = drawn.first_items(8).map(((amount, known)) => term_of(amount, known))
  choices = every_choice(terms)
  expect shortfall(terms, change).abs() == choices.map(moves => (change - moves.sum()).abs()).min()

  fitting = choices.filter(moves => moves.sum() == change)
  first = fitting.first() else {
    expect solve(terms, change) == :impossible
    return
  }

  expected = List.filled_by(terms.size, i => {
    if fitting.all(moves => moves[i] == first[i]) { some(first[i]) } else { none }
  })

  expect solve(terms, change) == :solved(expected)
}

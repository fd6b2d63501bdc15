// Works out which amounts came in and which went out, from how far the balance moved.
//
// A *move* is an amount with its sign, in cents. A *choice* gives every transaction a move, and it
// *fits* if those add up to the change in the balance.

// The search is exponential at worst, so it stops after this many steps for any one stretch.
const step_limit = 60_000

// The search recurses once for each unknown sign.
const depth_limit = 500

// The two moves that a transaction could be. They're equal if its sign is known.
pub data Term { low: Int, high: Int } where low <= high

pub type Solution =
  // At least one choice fits. A move is none where choices differ, or if the search ran out first.
  | solved(List<Int?>)
  | impossible
  | too_many

type Search = found(List<Int>) | impossible | gave_up

// The totals that a search will accept.
data Goal { least: Int, most: Int }

pub spec fn is_choice(terms: [Term], moves: [Int]) -> Bool {
  moves.size == terms.size
    and every i in 0..terms.size { moves[i] == terms[i].low or moves[i] == terms[i].high }
}

pub spec fn fits(terms: [Term], moves: [Int], change: Int) -> Bool {
  is_choice(terms, moves) and moves.sum() == change
}

spec fn reaches(terms: [Term], moves: [Int], goal: Goal) -> Bool {
  is_choice(terms, moves) and goal.least <= moves.sum() <= goal.most
}

// Whether `moves` is the same as `settled`, wherever that has a move.
pub spec fn agrees(settled: [Int?], moves: [Int]) -> Bool {
  settled.size == moves.size
    and every i in 0..moves.size { settled[i] is none or settled[i] == some(moves[i]) }
}

spec fn keeps_known(terms: [Term], settled: [Int?]) -> Bool {
  settled.size == terms.size and every i in 0..terms.size {
    if terms[i].low == terms[i].high { settled[i] == some(terms[i].low) }
  }
}

pub spec fn unknowns(terms: [Term]) -> Int { terms.count(term => term.low < term.high) }

// The search never runs out of steps on these.
pub spec fn is_short(terms: [Term]) -> Bool {
  unknowns(terms) == 0 or (unknowns(terms) <= 12 and terms.size <= 500)
}

// Whether two choices that fit give different moves to the term at that position.
pub spec fn is_contested(terms: [Term], change: Int, at: Int) -> Bool {
  0 <= at < terms.size and any one: List<Int> {
    fits(terms, one, change)
      and any other: List<Int> { fits(terms, other, change) and one[at] != other[at] }
  }
}

pub spec fn has_one_fit(terms: [Term], change: Int) -> Bool {
  any only: List<Int> {
    fits(terms, only, change) and every other: List<Int> {
      if fits(terms, other, change) { other == only }
    }
  }
}

// The most steps that a search takes for that many unknown signs.
spec fn worst_case(signs: Int) -> Int {
  claim result >= 0

  if signs <= 0 { 0 } else { 2 * worst_case(signs - 1) + 1 }
}

proof fn twelve_signs(signs: Int) {
  require signs <= 12
  claim worst_case(signs) <= 4095
}

pub fn Term.exactly(move: Int) -> Term { Term { low: move, high: move } }

pub fn Term.known_move(self) -> Int? {
  if @low == @high { @low } else { none }
}

// Settles each move that every fitting choice agrees on, and no other.
pub fn solve(terms: [Term], change: Int, steps: Int = step_limit) -> Solution {
  claim if result is :impossible {
    every moves: List<Int> { not fits(terms, moves, change) }
  }

  claim if result is :solved(_) {
    any moves: List<Int> { fits(terms, moves, change) }
  }

  claim if result is :solved(settled) {
    every moves: List<Int> {
      if fits(terms, moves, change) { agrees(settled, moves) }
    }
  }

  claim if result is :solved(settled) { keeps_known(terms, settled) }

  // A short stretch always gets its answer, and a sign is only left open if it could go either way.
  claim if is_short(terms) and steps == step_limit { result is not :too_many }
  claim if is_short(terms) and steps == step_limit and result is :solved(settled) {
    every i in 0..terms.size {
      if settled[i] is none { is_contested(terms, change, i) }
    }
  }

  goal = Goal { least: change, most: change }
  var steps_left = steps
  match find(terms, goal, edit steps_left) {
    :found(moves) => :solved(forced_moves(terms, moves, goal, edit steps_left))
    :impossible => :impossible
    :gave_up => :too_many
  }
}

// A move of `fitting` is forced if nothing fits once that move is turned round.
fn forced_moves(terms: [Term], fitting: [Int], goal: Goal, edit steps: Int) -> List<Int?> {
  proved require is_choice(terms, fitting)
  claim keeps_known(terms, result)
  claim every moves: List<Int> {
    if reaches(terms, moves, goal) { agrees(result, moves) }
  }

  spec has_steps = unknowns(terms) <= 12 and old steps >= unknowns(terms) * (terms.size + 4095)
  claim every i in 0..terms.size {
    if has_steps and result[i] is none { could_turn(terms, i, fitting[i], goal) }
  }

  var settled = List<Int?>()
  for i, term in terms {
    invariant if has_steps { steps >= unknowns(terms[i..]) * (terms.size + 4095) }

    is_forced = term.low == term.high or is_only_move(terms, i, fitting[i], goal, edit steps)
    settled.push(if is_forced { fitting[i] } else { none })
  }

  settled
}

spec fn could_turn(terms: [Term], at: Int, move: Int, goal: Goal) -> Bool {
  0 <= at < terms.size
    and any moves: List<Int> { reaches(terms, moves, goal) and moves[at] != move }
}

fn is_only_move(terms: [Term], at: Size, move: Int, goal: Goal, edit steps: Int) -> Bool {
  proved require at < terms.size and (move == terms[at].low or move == terms[at].high)
  claim every moves: List<Int> {
    if result and reaches(terms, moves, goal) { moves[at] == move }
  }

  claim if unknowns(terms) <= 12 { steps >= old steps - terms.size - 4095 }
  claim if unknowns(terms) <= 12
      and old steps >= terms.size + 4095
      and terms[at].low < terms[at].high {
    result or could_turn(terms, at, move, goal)
  }

  if steps <= 0 { return false }
  var turned = terms.list()
  turned[at] = Term.exactly(if move == terms[at].low { terms[at].high } else { terms[at].low })
  find(turned, goal, edit steps) is :impossible
}

// Returns what the closest choice that was found leaves of `change`.
pub fn shortfall(terms: [Term], change: Int) -> Int {
  var best = change - terms.sum(term => term.low), steps = step_limit
  while best != 0 {
    goal = Goal { least: change - best.abs() + 1, most: change + best.abs() - 1 }
    :found(moves) = find(terms, goal, edit steps) else break
    best = change - moves.sum()
  }

  best
}

fn find(terms: [Term], goal: Goal, edit steps: Int) -> Search {
  claim if result is :found(moves) { reaches(terms, moves, goal) }
  claim if result is :impossible {
    every moves: List<Int> { not reaches(terms, moves, goal) }
  }

  claim if unknowns(terms) <= 12 { steps >= old steps - terms.size - 4095 }
  claim if unknowns(terms) == 0 or (unknowns(terms) <= 12 and old steps >= terms.size + 4095) {
    result is not :gave_up
  }

  steps -= terms.size

  // Trying the largest amounts first rules out most choices early.
  var open = List.filled_by(terms.size, i => i).filter(i => terms[i].low < terms[i].high)
  open.sort_by(i => terms[i].low)
  open.truncate(depth_limit)

  proof twelve_signs(min(open.size, 12))
  var narrowed = terms.list()
  (lowest, highest) = (terms.sum(term => term.low), terms.sum(term => term.high))
  search(edit narrowed, open, lowest, highest, goal, edit steps)
}

// Tries both moves for each term that `open` names, and leaves `terms` as it found them.
fn search(
  edit terms: List<Term>,
  open: [Int],
  lowest: Int,
  highest: Int,
  goal: Goal,
  edit steps: Int,
) -> Search {
  proved require lowest == terms.sum(term => term.low) and highest == terms.sum(term => term.high)
  claim terms == old terms
  claim if result is :found(moves) { reaches(terms, moves, goal) }
  claim if result is :impossible {
    every moves: List<Int> { not reaches(terms, moves, goal) }
  }

  claim steps >= old steps - worst_case(open.size)
  claim if (open.is_empty() or old steps >= worst_case(open.size))
      and every i in 0..terms.size { terms[i].low == terms[i].high or open.has(i) } {
    result is not :gave_up
  }

  if lowest > goal.most or highest < goal.least { return :impossible }
  if lowest >= goal.least { return :found(terms.map(term => term.low)) }
  if steps <= 0 or open.is_empty() { return :gave_up }
  steps -= 1

  at = open[0]
  term = terms[at]
  width = term.high - term.low
  terms[at] = Term.exactly(term.low)
  var outcome = search(edit terms, open[1..], lowest, highest - width, goal, edit steps)
  if outcome is :impossible {
    terms[at] = Term.exactly(term.high)
    outcome = search(edit terms, open[1..], lowest + width, highest, goal, edit steps)
  }

  terms[at] = term
  outcome
}

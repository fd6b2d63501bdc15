// Joins all the statements into one sequence of rows, one at a time. The rows so far are the *left
// side*, and the next statement's are the *right side*.
//
// A weave keeps each side's order, so the two first have to agree on the order within a day. There
// are three cases, which are dealt with in this order:
// 1. A grouped statement has no order of its own, and borrows one (borrowed_order.stet).
// 2. Both sides have the whole day, and the right takes the left's order (whole_day.stet).
// 3. One side may have only part of the day. That's a guess, so it has to fit the balances as well
//    as the ways that move nothing do (part_day/trials.stet, against overlap.stet).
import time { Date }

import ./aside { aside_from }
import ./borrowed_order { GroupedRows, KnownOrders }
import ./daily_balances { move_daily_balances }
import ./overlap { Overlap, Way, best_overlaps }
import ./part_day/sharing { reorder_shared_days }
import ./part_day/trials { or_sharing_part_days }
import ./row { Balance, Place, Row, Transaction, printings }
import ./stretch { Stretch, closes_at }
import ./tail { tail_of }
import ./weave { times, weave }
import ./whole_day { match_whole_days }

// Asks how a statement meets the others on its first day.
pub data Question { day: Date, options: List<Way> }

// It's only used while its question is still the one that would be asked.
pub data Answer { question: Question, way: Way }

// `period` is its first day and its last, if it prints them.
pub data Part {
  statement: Int,
  rows: List<Row>,
  answer: Answer? = none,
  period: (Date, Date)? = none,
  is_grouped: Bool = false,
}

// `places` are the rows that may be repeats, or whose signs depend on the answer. Until it's
// answered, as many rows as possible are kept. `first_pairs` has each option's first shared lines.
pub data Doubt {
  statement: Int,
  question: Question,
  first_pairs: List<(Place, Place)?>,
  places: List<Place>,
  is_answered: Bool,
}

pub data Joined {
  rows: List<Row> = [],
  doubts: List<Doubt> = [],
  unmatched: List<Place> = [],
  grouped: GroupedRows = GroupedRows {},
  // One statement's own stretches, round the balances that have no place among the rows.
  aside: List<Stretch> = [],
}

pub spec fn Joined.checks(self, balance: Balance) -> Bool {
  printings(@rows, balance) > 0 or closes_at(@aside, balance)
}

pub fn join(parts: [Part]) -> Joined {
  // Every transaction of every statement is in the result, exactly as often as it went in.
  claim every it: Transaction {
    times(result.rows, it) == parts.sum(part => times(part.rows, it))
  }

  // Every printed balance is on the rows, or else is set aside to be checked. None is made up.
  claim every it: Balance {
    if parts.sum(part => printings(part.rows, it)) > 0 {
      result.checks(it)
    } else {
      printings(result.rows, it) == 0
    }
  }

  var waiting = parts.sorted_by(first_day), joined = Joined {}
  orders = KnownOrders(waiting)
  while not waiting.is_empty() {
    // Each transaction has been joined, or is still waiting.
    invariant every it: Transaction {
      times(joined.rows, it) + waiting.sum(part => times(part.rows, it))
        == parts.sum(part => times(part.rows, it))
    }

    invariant every it: Balance {
      if parts.sum(part => printings(part.rows, it)) <= 0 {
        printings(joined.rows, it) == 0 and waiting.sum(part => printings(part.rows, it)) == 0
      }
    }

    next = next_to_join(joined.rows, waiting)

    // The next part has no balance that the waiting ones don't.
    prove every it: Balance {
      printings(waiting[next].rows, it) <= waiting.sum(part => printings(part.rows, it))
    }

    is_later = follows_on(waiting[next], joined.rows, parts)
    joined.add(waiting.remove(next), orders, is_later: is_later)
  }

  joined.aside = aside_from(joined.rows, parts.sorted_by(first_day))
  joined
}

pub fn Joined.open_doubts(self) -> List<Doubt> { @doubts.filter(doubt => not doubt.is_answered) }

// A late entry is dated before its statement's period, but doesn't make that begin any earlier.
fn first_day(part: Part) -> Int {
  earliest = part.rows.map(row => row.date()).min() else return 0
  max(earliest, part.period?.0 else earliest).day_number()
}

// Whether the part's printed period comes after that of each statement whose days it reaches into.
fn follows_on(part: Part, rows: [Row], parts: [Part]) -> Bool {
  (start, _) = part.period else return false
  earliest = part.rows.map(row => row.date()).min() else return false
  reached = rows.filter(row => row.date() >= earliest)
  parts.all(other => {
    (other.period is some((_, end)) and end < start)
      or not reached.any(row => row.is_in(other.statement))
  })
}

// Dates can't order the statements that begin on one day, so the one that fits best goes next.
fn next_to_join(rows: [Row], waiting: [Part]) -> Size {
  day = first_day(waiting[0])
  rivals = waiting[..waiting.count(part => first_day(part) == day)]
  if rivals.size == 1 { return 0 }
  rivals.find_min_by(part => {
    tail = tail_of(rows, part.rows) else return 0
    best_overlaps(tail, part.rows)[0].cost()
  }) else 0
}

fn Joined.add(edit self, part: Part, orders: KnownOrders, is_later: Bool = false) {
  claim every it: Transaction {
    times(@rows, it) == times(old @rows, it) + times(part.rows, it)
  }

  claim every it: Balance {
    if printings(@rows, it) > 0 { printings(old @rows, it) + printings(part.rows, it) > 0 }
  }

  var rows = copy part.rows
  if part.is_grouped { orders.lend_to(edit rows, edit @grouped) }
  (overlap, doubt) = choose(ways_to_join(@rows, edit rows, @grouped, is_later: is_later), part)

  // A day that's shared in part is only reordered once that way has been chosen.
  reorder_shared_days(overlap.days, edit @rows, edit rows, skipped: overlap.settled)
  @rows = weave(@rows, rows, overlap.plan)
  move_daily_balances(edit @rows)
  @unmatched += overlap.unmatched
  if doubt is some(it) { @doubts.push(it) }
}

// Puts the days that both sides have whole in one order, and returns the ways that then fit best.
fn ways_to_join(
  left: [Row],
  edit right: List<Row>,
  grouped: GroupedRows,
  is_later: Bool = false,
) -> List<Overlap> {
  tail = tail_of(left, right) else return [Overlap {}]
  match_whole_days(tail, edit right)
  var options = best_overlaps(tail, right, is_later: is_later)

  // A statement for a later period has no part of an earlier one's days.
  if not is_later {
    options = or_sharing_part_days(options, tail, right, grouped)
  }

  options.map(it => it.after(tail.settled))
}

fn choose(options: [Overlap], part: Part) -> (Overlap, Doubt?) {
  if options.size == 1 { return (options[0], none) }
  question = Question { day: part.rows[0].date(), options: options.map(it => it.way) }
  chosen = if part.answer is some(answer) and answer.question == question {
    question.options.find(answer.way)
  } else {
    none
  }

  doubt = Doubt {
    statement: part.statement,
    question,
    first_pairs: options.map(it => it.first_pair),
    places: contested(options),
    is_answered: chosen is not none,
  }

  (options[chosen else 0], doubt)
}

fn contested(options: [Overlap]) -> List<Place> {
  var places = Set.of(options.flat_map(option => option.shared))
  for option in options {
    for place, move in option.moves {
      if options.any(other => other.moves.get(place) != move) { places.add(place) }
    }
  }

  places.keys().sorted_by(place => (place.statement, place.line))
}

// A list may begin or end partway through a day, which a statement has in another order. No cut
// lines those up, so this joins them a day at a time, and tries that against the balances too.
import ./align { Cut, align }
import ./dispute { as_balanced_by }
import ./overlap { Overlap, cheapest, overlap_of, settled_rows }
import ./partners { with_moves }
import ./payees { Mismatches }
import ./row { Place, Row }
import ./same_day { balances_on, set_aside }
import ./shared_day { Day, SharedDay, share }
import ./signs { Term, solve }
import ./stretch { Stretch }
import ./weave { Step }

// `usual` are the best of the ways that keep each side's order. Returns the best of all.
pub fn or_day_by_day(
  usual: [Overlap],
  left: [Row],
  right: [Row],
  unordered: Set<Place>,
) -> List<Overlap> {
  first_day = right.map(row => row.date()).min() else return usual.list()
  first = left.find_where(row => row.date() >= first_day) else return usual.list()
  settled = settled_rows(left[..first])
  tail = left[settled..]
  days = shared_days(days_of(tail, is_left: true), days_of(right), unordered)
  if days.all(it => it.change is none) { return usual.list() }
  found = overlap_by_days(tail, right, days)
  if not is_as_good(found, usual) { return usual.list() }
  cheapest(usual + [found.after(settled)])
}

// Whether it's worth offering beside them, or in their place.
fn is_as_good(found: Overlap, usual: [Overlap]) -> Bool {
  least = usual[0].cost()
  rival =
    usual.first_where(it => it.way.shared == found.way.shared) else return found.cost() <= least
  found.cost() < least and found.differences <= rival.differences
}

// Leaves out any day whose rows aren't all together.
fn days_of(rows: [Row], is_left: Bool = false) -> Map<Int, Day> {
  var days = List<Day>(), start: Size = 0
  for run in with_moves(rows).chunks_by(it => it.row.date()) {
    end = start + run.size
    days.push(Day {
      is_left,
      start,
      rows: run.list(),
      has_start: start > 0 and share_a_statement(rows[start - 1], rows[start]),
      has_end: end < rows.size and share_a_statement(rows[end - 1], rows[end]),
    })

    start = end
  }

  runs = days.group_by(it => it.rows[0].row.date().day_number())
  Map.of(
    runs.values().filter(it => it.size == 1),
    it => (it[0].rows[0].row.date().day_number(), it[0]),
  )
}

fn share_a_statement(a: Row, b: Row) -> Bool { a.places().any(it => b.is_in(it.statement)) }

// Returns the days on which one side has all of the other's rows, in the order of both sides.
fn shared_days(
  left: Map<Int, Day>,
  right: Map<Int, Day>,
  unordered: Set<Place>,
) -> List<SharedDay> {
  var found = List<SharedDay>(), reached = 0
  for number, mine in right {
    theirs = left.get(number) else continue
    if theirs.start < reached { continue }
    (whole, part) = if fullness(theirs) >= fullness(mine) { (theirs, mine) } else { (mine, theirs) }
    found.push(share(whole, part, unordered) else continue)
    reached = theirs.end()
  }

  found
}

// Between two that have all of a day, a list of only that day gives way.
fn fullness(day: Day) -> (Int, Bool) { (day.rows.size, day.has_start or day.has_end) }

fn overlap_by_days(left: [Row], right: [Row], days: [SharedDay]) -> Overlap {
  var lefts = left.list(), rights = right.list()
  for day in days { day.apply(edit lefts, edit rights) }

  var plan = List<Step>(), i: Size = 0, j: Size = 0
  for day in days {
    (theirs, mine) = if day.whole.is_left { (day.whole, day.part) } else { (day.part, day.whole) }
    plan += plan_between(lefts[i..theirs.start], rights[j..mine.start]) + day.plan()
    (i, j) = (theirs.end(), mine.end())
  }

  var found = overlap_of(lefts, rights, plan + plan_between(lefts[i..], rights[j..]))
  excused = Set.of(days.flat_map(it => it.excused()))
  found.strays.retain(place => not excused.has(place))
  found.differences += stretches_aside(left + right, lefts + rights)
    .count(it => differs(it, found.moves))
  Overlap { ..found, days: days.filter(it => it.change is not none) }
}

fn plan_between(left: [Row], right: [Row]) -> List<Step> {
  align(left, right, Cut { left: 0, right: 0 }, Mismatches(left, right))
}

// Each statement's own stretches, round the balances that it gave up.
fn stretches_aside(before: [Row], after: [Row]) -> List<Stretch> {
  kept = balances_on(after)
  lost = balances_on(before).keys().filter(it => not kept.has(it))
  Set.of(lost.map(it => it.place.statement))
    .keys()
    .flat_map(id => set_aside(as_balanced_by(id, before), kept))
}

// Whether it can't add up, with the moves that the table would show.
fn differs(stretch: Stretch, moves: Map<Place, Int>) -> Bool {
  (some(from), some(to)) = (stretch.opening, stretch.closing) else return false
  terms =
    stretch.rows.map(row => moves.get(row.place()).map(move => Term.exactly(move)) else row.term())
  solve(terms, to.cents - from.cents) is :impossible
}

// Decides where a statement starts among the rows that came before it.
//
// One statement may end with a coffee on the day that the next begins with one. That's one coffee
// if they overlap and two if they don't, so each way is tried against the balances and the dates.
import time { Date }

import ./align { Cut, align, align_in_step }
import ./daily_balances { move_daily_balances }
import ./likeness { are_worded_alike }
import ./part_day/sharing { SharedDay }
import ./partners { with_moves }
import ./payees { Mismatches }
import ./row { Place, Row }
import ./stretch { Stretch, stretches_of }
import ./tail { Tail }
import ./weave { Step, weave }

// A balance that doesn't add up counts for more than a row that looks out of place.
const difference_cost = 2

// How many of the right side's rows are on the left too, and whether it begins earlier in the day.
// `rank` tells apart the ways that agree on both.
pub data Way { shared: Int, starts_earlier: Bool = false, rank: Int = 0 }

pub data Overlap {
  way: Way = Way { shared: 0 },
  // The days whose order has to change first, among the rows that come after `settled`.
  days: List<SharedDay> = [],
  settled: Size = 0,
  // An empty plan puts all of the left side first.
  plan: List<Step> = [],
  // The right side's rows that are taken to be on the left too.
  shared: List<Place> = [],
  // The first of those, after its line on the left.
  first_pair: (Place, Place)? = none,
  // The rows that one side lacks, although it covers their day.
  unmatched: List<Place> = [],
  // The lines whose signs this would settle, with their moves.
  moves: Map<Place, Int> = Map(),
  differences: Int = 0,
  // How many of the shared rows the two sides word differently.
  reworded: Int = 0,
}

pub fn Overlap.cost(self) -> Int { difference_cost * @differences + @unmatched.size + @reworded }

// The same overlap, with that many more rows at the start of the left side.
pub fn Overlap.after(take self, settled: Size) -> Overlap {
  Overlap { ..self, settled, plan: List.filled(settled, Step.left) + @plan }
}

// Returns the ways that fit best and give different tables. Those that share least come first.
// `is_later` says that the right side's printed period comes after the left's.
pub fn best_overlaps(tail: Tail, right: [Row], is_later: Bool = false) -> List<Overlap> {
  left = tail.rows
  mismatches = Mismatches(tail.listed, with_moves(right))
  var options = cuts(left, right, tail.earlier, tail.first_day).flat_map(cut => {
    plans =
      Set.of([align(left, right, cut, mismatches), align_in_step(left, right, cut, mismatches)])
    plans.keys().map(plan => overlap_of(left, right, plan, starts_earlier: cut.right > 0))
  })

  // The first puts one side after the other. Late entries are no reason against that.
  if is_later { options[0].unmatched.clear() }
  cheapest(options)
}

pub fn cheapest(options: [Overlap]) -> List<Overlap> {
  least = options.map(it => it.cost()).min()

  var best = List<Overlap>()
  for option in options {
    if least != option.cost() or best.any(it => it.is_like(option)) { continue }
    rank = best.count(it => Way { ..it.way, rank: option.way.rank } == option.way)
    best.push(Overlap { ..option, way: Way { ..option.way, rank } })
  }

  best.sorted_by(it => it.shared.size)
}

// Order within a day only matters if it changes a sign.
fn Overlap.is_like(self, other: Overlap) -> Bool {
  is_same_start =
    @way.starts_earlier == other.way.starts_earlier and @first_pair == other.first_pair
  @way.shared == other.way.shared and (is_same_start or @moves == other.moves)
}

// The overlap begins on the right side's first day, at either end of it or at a row that pairs.
fn cuts(left: [Row], right: [Row], first: Size, day: Date) -> List<Cut> {
  left_end = first + count_through(left[first..], day)
  right_end = count_through(right, day)
  var found: List<Cut> = [Cut { left: left.size, right: 0 }]
  if first == left.size { return found }
  for at in first..=min(left_end, left.size - 1) {
    if at == first or at == left_end or left[at].could_be(right[0]) {
      found.push(Cut { left: at, right: 0 })
    }
  }

  for at in 1..=right_end {
    if at == right_end or right[at].could_be(left[first]) {
      found.push(Cut { left: first, right: at })
    }
  }

  found
}

// Counts the rows at the start that aren't after `day`.
fn count_through(rows: [Row], day: Date) -> Size {
  rows.find_where(row => row.date() > day) else rows.size
}

pub fn overlap_of(
  left: [Row],
  right: [Row],
  plan: [Step],
  starts_earlier: Bool = false,
) -> Overlap {
  (lefts, rights) = (extents_of(left, plan, :right), extents_of(right, plan, :left))
  var shared = List<Place>(), unmatched = List<Place>(), reworded = 0, i = 0, j = 0
  var first_pair: (Place, Place)? = none
  for at, step in plan {
    match step {
      :left => if rights.any(it => it.surrounds(at, left[i])) { unmatched.push(left[i].place()) }
      :right => if lefts.any(it => it.surrounds(at, right[j])) { unmatched.push(right[j].place()) }
      :both => {
        if shared.is_empty() { first_pair = (left[i].place(), right[j].place()) }
        shared.push(right[j].place())
        if not are_worded_alike(left[i], right[j]) { reworded += 1 }
      }
    }

    if step != :right { i += 1 }
    if step != :left { j += 1 }
  }

  var woven = weave(left, right, plan)
  move_daily_balances(edit woven)
  stretches = stretches_of(woven)

  // A balance from before missing days mustn't choose the way, since that gives signs too.
  differences = stretches.count(it => it.verdict == :differs and not it.crosses_gap())
  Overlap {
    way: Way { shared: shared.size, starts_earlier },
    first_pair,
    moves: settled_moves(stretches),
    differences,
    reworded,
    plan,
    shared,
    unmatched,
  }
}

fn settled_moves(stretches: [Stretch]) -> Map<Place, Int> {
  var moves = Map<Place, Int>()
  for stretch in stretches {
    for at, row in stretch.rows {
      move = stretch.moves[at] else continue
      for place in row.places() { moves[place] = move }
    }
  }

  moves
}

// Where one statement's rows begin and end, in the plan and in time.
data Extent { first_step: Int, last_step: Int, first_day: Date, last_day: Date }

// Returns one for each of the side's statements. The side takes part in every step but `other`.
fn extents_of(rows: [Row], plan: [Step], other: Step) -> List<Extent> {
  steps = List.filled_by(plan.size, at => at).filter(at => plan[at] != other)
  var extents = Map<Int, Extent>()
  for at, row in rows {
    (step, day) = (steps[at], row.date())
    for each in row.copies {
      edit extent = extents.get_or_insert(each.place.statement, Extent {
        first_step: step,
        last_step: step,
        first_day: day,
        last_day: day,
      })

      extent.last_step = step
      extent.first_day = min(extent.first_day, day)
      extent.last_day = max(extent.last_day, day)
    }
  }

  extents.values()
}

// Whether this statement should have had the row, going by where the plan puts it and by its date.
fn Extent.surrounds(self, step: Int, row: Row) -> Bool {
  (step > @first_step or row.date() > @first_day) and (step < @last_step or row.date() < @last_day)
}

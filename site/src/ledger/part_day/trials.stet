// A list may begin or end partway through a day, which a statement has in another order. No cut
// lines those up, so this joins them a day at a time, and tries that against the balances too.
//
// sides.stet finds the days that both have, and sharing.stet finds how one could be part of the
// other. For a list of just one day, plausible.stet says whether its balances could be true.
import ../align { Cut, align }
import ../aside { stretches_aside }
import ../borrowed_order { GroupedRows }
import ../overlap { Overlap, Way, cheapest, overlap_of }
import ../partners { rows_of, with_moves }
import ../payees { Mismatches }
import ../row { Place, Row }
import ../stretch { Stretch }
import ../tail { Tail }
import ../weave { Step, weave }
import ./plausible { could_be_inside, could_carry, terms_in }
import ./sharing { SharedDay, reorder_shared_days, share, shares_with_extras }
import ./sides { Day, common_days }

// `usual` are the best of the ways that keep each side's order. Returns the best of all.
pub fn or_sharing_part_days(
  usual: [Overlap],
  tail: Tail,
  right: [Row],
  grouped: GroupedRows,
) -> List<Overlap> {
  if not tail.reaches_right() { return usual.list() }
  common = common_days(tail.rows, right)
  days = shared_days(common, grouped)
  most = days.sum(it => it.partners.size)
  if usual.any(it => it.cost() == 0 and it.way.shared >= most) { return usual.list() }
  trial = best_trial(tail.rows, right, days, grouped)
  var options = usual.list()
  if trial.is_as_good_as(usual) { options = cheapest(usual + [trial.overlap]) }

  // It takes the balances to show that some of a day's rows are shared, and others are extra.
  differences = options.map(it => it.differences).min() else panic("there's always a way")
  if differences == 0 { return options }
  for overlap in with_extras(tail.rows, right, common, grouped) {
    if overlap.differences < differences { options.push(overlap) }
  }

  cheapest(options)
}

// It `is_inside` if a list has only part of one day, and none of its balances are in the table. It
// `is_far_fetched` if no order of that day would give them.
data Trial { overlap: Overlap, is_inside: Bool, is_far_fetched: Bool }

// Whether it's worth offering beside them, or in their place.
fn Trial.is_as_good_as(self, usual: [Overlap]) -> Bool {
  if @overlap.days.is_empty() { return false }
  (cost, least) = (@overlap.cost(), usual[0].cost())
  rival = usual.first_where(it => it.way.shared == @overlap.way.shared) else {
    // A day in three pieces gets a warning, and not a question.
    is_worth_asking = not @is_far_fetched and not @overlap.days.any(it => it.part.is_in_pieces())
    return cost < least or (cost == least and is_worth_asking)
  }

  // They share as many rows, so a balance is only set aside if that explains something.
  mended = rival.differences - @overlap.differences
  cost < least and not @is_far_fetched and (mended > 0 or (mended == 0 and not @is_inside))
}

// Returns the days on which one side has all of the other's rows.
fn shared_days(common: [(Day, Day)], grouped: GroupedRows) -> List<SharedDay> {
  common.filter_map(((theirs, mine)) => {
    if fullness(theirs) >= fullness(mine) {
      share(theirs, mine, grouped)
    } else {
      share(mine, theirs, grouped)
    }
  })
}

// Between two that have all of a day, one that can move gives way, or else a list of only that day.
fn fullness(day: Day) -> (Int, Bool, Bool) {
  (day.rows.size, day.is_fixed(), not day.has_neither_end())
}

fn best_trial(
  left: [Row],
  right: [Row],
  take days: List<SharedDay>,
  grouped: GroupedRows,
) -> Trial {
  var best = trial_of(left, right, days)
  for at in 0..days.size {
    for other in days[at].other_pairings(grouped) {
      if best.overlap.cost() == 0 { return best }
      earlier = replace(edit days[at], other)
      trial = trial_of(left, right, days)
      if trial.overlap.cost() < best.overlap.cost() { best = trial } else { days[at] = earlier }
    }
  }

  best
}

fn with_extras(
  left: [Row],
  right: [Row],
  common: [(Day, Day)],
  grouped: GroupedRows,
) -> List<Overlap> {
  var found = List<Overlap>()
  for (theirs, mine) in common {
    for day in shares_with_extras(theirs, mine, grouped) {
      found.push(trial_of(left, right, [day]).overlap)
    }

    for day in shares_with_extras(mine, theirs, grouped) {
      overlap = trial_of(left, right, [day]).overlap
      found.push(Overlap { ..overlap, way: Way { ..overlap.way, starts_earlier: true } })
    }
  }

  found
}

fn trial_of(left: [Row], right: [Row], days: [SharedDay]) -> Trial {
  var lefts = left.list(), rights = right.list()
  reorder_shared_days(days, edit lefts, edit rights)

  var plan = List<Step>(), i: Size = 0, j: Size = 0
  for day in days {
    theirs = if day.whole.is_left { day.whole } else { day.part }
    mine = if day.whole.is_left { day.part } else { day.whole }
    plan += plan_between(lefts[i..theirs.start], rights[j..mine.start]) + day.plan()
    (i, j) = (theirs.end(), mine.end())
  }

  plan += plan_between(lefts[i..], rights[j..])
  var found = overlap_of(lefts, rights, plan)
  excused = Set.of(days.flat_map(it => it.excused()))
  found.unmatched.retain(place => not excused.has(place))
  found.differences += stretches_aside(left + right, lefts + rights)
    .count(it => differs(it, found.moves))
  found.days = days.filter(it => it.change is not none)

  inside = days.filter(it => it.part.has_neither_end())
  misfits = inside.count(it => {
    not could_be_inside(
      rows_of(it.part.rows),
      rows_of(it.whole.rows),
      weave(lefts, rights, plan),
      found.moves,
    )
  })

  found.differences += misfits
  Trial { overlap: found, is_inside: not inside.is_empty(), is_far_fetched: misfits > 0 }
}

fn plan_between(left: [Row], right: [Row]) -> List<Step> {
  align(left, right, Cut { left: 0, right: 0 }, Mismatches(with_moves(left), with_moves(right)))
}

// Whether it can't add up, with the moves that the table would show.
fn differs(stretch: Stretch, moves: Map<Place, Int>) -> Bool {
  (some(from), some(to)) = (stretch.opening, stretch.closing) else return false
  not could_carry(from, terms_in(stretch.rows, moves), to)
}

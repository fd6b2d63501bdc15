// Lines up two sequences of rows, as a diff does. Each row pairs with at most one other, and pairs
// never cross, so two coffees on each side make two pairs.
import ./likeness { merit }
import ./payees { Mismatches }
import ./row { Row }
import ./weave { Step }

// A pair's merit is multiplied by this, so that its position only settles ties.
const merit_scale = 1_000_000_000

// How many rows of each side come before the overlap, and so aren't paired.
pub data Cut { left: Size, right: Size }

data Pair { left: Size, right: Size }

// The end of a run of pairs. `previous` is the position of the link before it.
data Link { pair: Pair, previous: Int? }

// The best run so far, among the left rows up to some point.
data Best { score: Int = 0, link: Int? = none }

// Plans the weave. Rows that have no partner go in by date.
pub fn align(left: [Row], right: [Row], cut: Cut, mismatches: Mismatches) -> List<Step> {
  var plan = cut.lead_in()
  (lefts, rights) = (left[cut.left..], right[cut.right..])
  var next = Pair { left: 0, right: 0 }
  for pair in best_pairs(lefts, rights, mismatches) {
    plan += by_date(lefts[next.left..pair.left], rights[next.right..pair.right])
    plan.push(:both)
    next = Pair { left: pair.left + 1, right: pair.right + 1 }
  }

  plan + by_date(lefts[next.left..], rights[next.right..])
}

// Plans a weave that pairs the rows straight after the cut, for as long as it can.
pub fn align_in_step(left: [Row], right: [Row], cut: Cut, mismatches: Mismatches) -> List<Step> {
  (lefts, rights) = (left[cut.left..], right[cut.right..])
  var run: Size = 0
  while run < min(lefts.size, rights.size) and mismatches.allows(lefts[run], rights[run]) {
    run += 1
  }

  cut.lead_in()
    + List.filled(run, Step.both)
    + align(lefts[run..], rights[run..], Cut { left: 0, right: 0 }, mismatches)
}

fn Cut.lead_in(self) -> List<Step> {
  List.filled(@left, Step.left) + List.filled(@right, Step.right)
}

// Finds the run of pairs with the most merit, and of those the earliest.
fn best_pairs(left: [Row], right: [Row], mismatches: Mismatches) -> List<Pair> {
  positions = List.filled_by(left.size, i => i).group_by(i => left[i].day_and_amount())
  var links = List<Link>(), best = List.filled(left.size + 1, Best {})
  for j, row in right {
    // Going backward stops this row from following a pair that it's in itself.
    for i in reverse (positions.get(row.day_and_amount()) else continue) {
      if not mismatches.allows(left[i], row) { continue }
      score = best[i].score + merit(left[i], row) * merit_scale - i - j
      links.push(Link { pair: Pair { left: i, right: j }, previous: best[i].link })
      for edit later in best[i + 1..] {
        if later.score >= score { break }
        later = Best { score, link: links.size - 1 }
      }
    }
  }

  var pairs = List<Pair>(), at = best[left.size].link
  while at is some(position) {
    pairs.push(links[position].pair)
    at = links[position].previous
  }

  pairs.reversed()
}

fn by_date(left: [Row], right: [Row]) -> List<Step> {
  var plan = List<Step>(), i = 0
  for row in right {
    while i < left.size and left[i].date() <= row.date() {
      plan.push(:left)
      i += 1
    }

    plan.push(:right)
  }

  plan + List.filled(left.size - i, Step.left)
}

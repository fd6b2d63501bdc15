// One side has all of a day, and the other has some of the same rows, in any order.
import ../borrowed_order { GroupedRows }
import ../partners { Listed, in_order_of, partners_in, rows_of }
import ../payees { Mismatches }
import ../reorder { put_in_order }
import ../row { Balance, Place, Row, Transaction, printings }
import ../weave { Step, times }
import ./sides { Day }

// `partners` says where each of the part's rows is in the whole.
pub data SharedDay { whole: Day, part: Day, partners: List<Int>, change: Change? = none }

// What makes the two orders agree.
type Change =
  // The whole day goes in this order.
  | regroup(List<Row>)
  // The part takes the whole day's order, and gives up its balances inside the day.
  | follow

// Returns none unless each of the part's rows is one of the whole's.
pub fn share(whole: Day, take part: Day, grouped: GroupedRows) -> SharedDay? {
  if part.rows.size > whole.rows.size { return none }
  if part.rows.size == whole.rows.size { part = Day { ..part, has_start: true, has_end: true } }
  if in_place(whole, part) is some(partners) { return SharedDay { whole, part, partners } }
  partners = try if part.has_end and not part.has_start {
    latest_partners(whole.rows, part.rows)
  } else {
    partners_in(whole.rows, part.rows)
  }

  // It has only lost a line, which needs no change of order.
  if part.has_start and part.has_end and partners == partners.sorted() { return none }

  first = part.rows[0].row
  is_unordered =
    whole.rows.all(it => it.row.date() == first.date() and grouped.is_free(it.row, first))
  if part.has_start == part.has_end or not is_unordered or whole.is_fixed() {
    if part.is_fixed() { return none }
    return SharedDay { whole, part, partners, change: :follow }
  }

  shared = partners.map(at => whole.rows[at].row)
  others = rows_of(whole.rows).filter(row => not shared.has(row))
  wanted = if part.has_start { shared + others } else { others + shared }
  SharedDay { whole, part, partners: at_its_end(whole, part), change: :regroup(wanted) }
}

// One side may stop partway through the day, and the other begin a little before that. Returns each
// way for them to share just the rows on one side of a balance.
pub fn shares_with_extras(early: Day, late: Day, grouped: GroupedRows) -> List<SharedDay> {
  if early.has_end or late.has_start { return [] }
  var found = List<SharedDay>()
  for at in late.breaks() {
    first = Day { ..late, rows: late.rows[..at], has_end: true }
    if share(early, first, grouped) is some(it) { found.push(it) }
  }

  for at in early.breaks() {
    last = Day { ..early, start: early.start + at, rows: early.rows[at..], has_start: true }
    if share(late, last, grouped) is some(it) { found.push(it) }
  }

  found
}

// Where the part's rows would be, at whichever end of the day it has.
fn at_its_end(whole: Day, part: Day) -> List<Int> {
  first = if part.has_start { 0 } else { whole.rows.size - part.rows.size }
  List.filled_by(part.rows.size, at => first + at)
}

fn in_place(whole: Day, part: Day) -> List<Int>? {
  if part.has_start == part.has_end and part.rows.size < whole.rows.size { return none }
  partners = at_its_end(whole, part)
  mismatches = Mismatches(whole.rows, part.rows)
  for at, mine in part.rows {
    theirs = whole.rows[partners[at]]
    if not mismatches.allows(theirs.row, mine.row) { return none }
    if mine.move is some(move) and theirs.move is some(other) and move != other { return none }
  }

  partners
}

// A list that has the day's end has the later of two coffees.
fn latest_partners(whole: [Listed], part: [Listed]) -> List<Int>? {
  (try partners_in(whole.reversed(), part.reversed())).reversed().map(at => whole.size - 1 - at)
}

// Where only a sign could tell which row one of the part's is, and its own balances don't give
// that, returns the day with each number of those rows as money in.
pub fn SharedDay.other_pairings(self, grouped: GroupedRows) -> List<SharedDay> {
  if @part.rows.size == @whole.rows.size { return [] }
  moves = Set.of(@whole.rows.filter_map(it => it.move))
  open = List.filled_by(@part.rows.size, at => at).filter(at => {
    amount: Int = @part.rows[at].row.amount()
    @part.rows[at].move is none and moves.has(amount) and moves.has(-amount)
  })

  if open.is_empty() { return [] }
  var part = copy @part, found = List<SharedDay>()
  for ins in 0..=open.size {
    for done, at in open {
      amount: Int = part.rows[at].row.amount()
      part.rows[at].move = if done < ins { amount } else { -amount }
    }

    found.push(share(@whole, copy part, grouped) else continue)
  }

  found
}

// Weaves the day, once the change has been made.
pub fn SharedDay.plan(self) -> List<Step> {
  var plan = List.filled(@whole.rows.size, if @whole.is_left { Step.left } else { Step.right })
  for at in @partners { plan[at] = :both }
  plan
}

// A part that lacks an end of the day isn't expected to have all of its rows.
pub fn SharedDay.excused(self) -> List<Place> {
  if @part.has_start and @part.has_end { [] } else { @whole.rows.map(it => it.row.place()) }
}

// `left` has `skipped` more rows at its start than when the days were found.
pub fn reorder_shared_days(
  days: [SharedDay],
  edit left: List<Row>,
  edit right: List<Row>,
  skipped: Size = 0,
) {
  claim every it: Transaction {
    times(left, it) == times(old left, it) and times(right, it) == times(old right, it)
  }

  claim every it: Balance {
    if printings(left, it) + printings(right, it) > 0 {
      printings(old left, it) + printings(old right, it) > 0
    }
  }

  for day in days {
    if day.whole.is_left {
      day.apply(edit left, skipped + day.whole.start, edit right, day.part.start)
    } else {
      day.apply(edit right, day.whole.start, edit left, skipped + day.part.start)
    }
  }
}

fn SharedDay.apply(
  self,
  edit whole: List<Row>,
  whole_at: Size,
  edit part: List<Row>,
  part_at: Size,
) {
  claim every it: Transaction {
    times(whole, it) == times(old whole, it) and times(part, it) == times(old part, it)
  }

  claim every it: Balance {
    if printings(whole, it) + printings(part, it) > 0 {
      printings(old whole, it) + printings(old part, it) > 0
    }
  }

  match @change else return {
    :regroup(wanted) => regroup(edit whole, whole_at, wanted)
    :follow => {
      put_in_order(edit part, part_at, in_order_of(@partners, @part.rows))
      pass_on_ends(@part, edit part, part_at, edit whole, whole_at, whole_at + @whole.rows.size - 1)
    }
  }
}

// The day starts and ends on the same balances in any order, so those go to the whole day's first
// and last rows.
fn pass_on_ends(
  day: Day,
  edit part: List<Row>,
  part_at: Size,
  edit whole: List<Row>,
  first: Int,
  last: Int,
) {
  claim every it: Transaction {
    times(whole, it) == times(old whole, it) and times(part, it) == times(old part, it)
  }

  claim every it: Balance {
    printings(whole, it) + printings(part, it) <= printings(old whole, it) + printings(old part, it)
  }

  opening = replace(edit part[part_at].before, [])
  if day.has_start { whole[first].before += opening }
  closing = replace(edit part[part_at + day.rows.size - 1].after, [])
  if day.has_end { whole[last].after += closing }
}

// The rows at each end that don't move keep their balances, which may be another list's.
fn regroup(edit rows: List<Row>, start: Size, wanted: [Row]) {
  moved = List
    .filled_by(wanted.size, at => at)
    .filter(at => rows[start + at].place() != wanted[at].place())
  if moved is [first, .., last] { put_in_order(edit rows, start + first, wanted[first..=last]) }
}

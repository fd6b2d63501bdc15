// Cuts the two sides of a join into the days that both have.
import ../partners { Listed, with_moves }
import ../row { Balance, Row }

// One side's rows for a day, which begin at `start`. It has the day's start if it comes from
// earlier rows, and its end if it goes on to later ones. A daily balance there shows that too.
pub data Day { is_left: Bool, start: Size, rows: List<Listed>, has_start: Bool, has_end: Bool }

pub fn Day.end(self) -> Size { @start + @rows.size }

pub fn Day.has_neither_end(self) -> Bool { not @has_start and not @has_end }

// Whether it takes several statements to give these rows.
pub fn Day.is_in_pieces(self) -> Bool {
  not @rows[0].row.places().any(place => @rows.all(it => it.row.is_in(place.statement)))
}

// How many rows come before each balance inside the day.
pub fn Day.breaks(self) -> List<Int> {
  List.filled_by(@rows.size - 1, at => at + 1).filter(at => not @rows[at - 1].row.after.is_empty())
}

// A daily balance is never set aside, so rows that have one among them can't be moved.
pub fn Day.is_fixed(self) -> Bool {
  @rows[..@rows.size - 1].any(it => has_daily(it.row.after))
    or @rows[1..].any(it => has_daily(it.row.before))
}

// Returns the left side's rows and the right's for each day, oldest first. Days whose rows are
// mixed together on either side, as late entries are, count as one.
pub fn common_days(left: [Row], right: [Row]) -> List<(Day, Day)> {
  (lefts, rights) = (with_moves(left), with_moves(right))
  days = Set.of((left + right).map(row => row.day_number())).keys().sorted()
  (left_ends, right_ends) = (ends_of(days, left), ends_of(days, right))
  var found = List<(Day, Day)>(), i: Size = 0, j: Size = 0
  for at in 0..days.size {
    (some(left_end), some(right_end)) = (left_ends[at], right_ends[at]) else continue
    if i < left_end and j < right_end {
      found.push((day_at(lefts, i, left_end, is_left: true), day_at(rights, j, right_end)))
    }

    (i, j) = (left_end, right_end)
  }

  found
}

// For each of the days, how many rows there are up to its end, if no later one is among them.
fn ends_of(days: [Int], rows: [Row]) -> List<Size?> {
  positions = List.filled_by(rows.size, at => at).group_by(at => rows[at].day_number())
  var ends = List<Size?>(), passed: Size = 0, reached = 0
  for day in days {
    for at in positions.get(day) else [] {
      passed += 1
      reached = max(reached, at + 1)
    }

    ends.push(if reached == passed { passed } else { none })
  }

  ends
}

fn day_at(side: [Listed], start: Size, end: Size, is_left: Bool = false) -> Day {
  Day {
    is_left,
    start,
    rows: side[start..end],
    has_start: has_daily(side[start].row.before)
      or (start > 0 and share_a_statement(side[start - 1].row, side[start].row)),
    has_end: has_daily(side[end - 1].row.after)
      or (end < side.size and share_a_statement(side[end - 1].row, side[end].row)),
  }
}

fn has_daily(balances: [Balance]) -> Bool { balances.any(it => it.day is not none) }

fn share_a_statement(a: Row, b: Row) -> Bool { a.places().any(it => b.is_in(it.statement)) }

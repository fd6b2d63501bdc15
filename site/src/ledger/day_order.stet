// A grouped statement doesn't know the order within a day, so it takes that from one that does.
import ./align { are_worded_alike }
import ./join { Part }
import ./payees { Mismatches }
import ./row { Balance, Row, Transaction, printings }
import ./same_day { rearrange }
import ./stretch { stretches_of }
import ./weave { times }

// A row of an ungrouped statement, with its move if that statement settles it.
data Listed { row: Row, move: Int? }

// Each day as each ungrouped statement lists it, by the day's number.
pub type DayOrders { days: Map<Int, List<List<Listed>>> = Map() }

// Where several parts have a day, the first of them counts.
pub fn DayOrders.new(parts: [Part]) -> DayOrders {
  var found = DayOrders {}
  wanted = Set.of(parts.filter(it => it.is_grouped).flat_map(it => it.rows.map(day_of)))
  for part in parts {
    if part.is_grouped or not part.rows.any(row => wanted.has(day_of(row))) { continue }
    moves = stretches_of(part.rows).flat_map(it => it.moves)
    listed = List.filled_by(moves.size, at => Listed { row: part.rows[at], move: moves[at] })
    for day, rows in listed.group_by(it => day_of(it.row)) {
      found.days.get_or_insert(day, []).push(rows)
    }
  }

  found
}

// Puts each day of a grouped statement in the order of an ungrouped one that has all of its rows.
pub fn DayOrders.apply(self, edit rows: List<Row>) {
  claim every it: Transaction { times(rows, it) == times(old rows, it) }
  claim every it: Balance {
    if printings(rows, it) > 0 { printings(old rows, it) > 0 }
  }

  var start: Size = 0
  while start < rows.size {
    day = day_of(rows[start])
    size = rows[start..].find_where(row => day_of(row) != day) else rows.size - start
    lists = @days.get(day) else []
    if lists.filter_map(it => in_order_of(it, rows[start..start + size])).first() is some(wanted) {
      rearrange(edit rows, start, wanted, (rest, next) => {
        rest.find_where(row => row.place() == next.place()) else panic("they're the same rows")
      })
    }

    start += size
  }
}

// Returns the rows in the order of their partners, if they all have one.
fn in_order_of(listed: [Listed], rows: [Row]) -> List<Row>? {
  if listed.size < rows.size { return none }
  mismatches = Mismatches(listed.map(it => it.row), rows)
  var pairs = List<(Int, Int)>()
  for i, each in listed {
    for j, row in rows {
      if mismatches.allows(each.row, row) { pairs.push((i, j)) }
    }
  }

  pairs.sort_by(((i, j)) => -likeness(listed[i], rows[j]))
  var partners = List<Int?>.filled(listed.size, none), taken = Set<Int>()
  for (i, j) in pairs {
    if partners[i] is none and not taken.has(j) {
      partners[i] = j
      taken.add(j)
    }
  }

  if taken.size < rows.size { return none }
  partners.filter_map(partner => partner.map(j => rows[j]))
}

// The signs tell a purchase from its refund. A row whose sign isn't known can go with either, so it
// takes what's left.
fn likeness(listed: Listed, row: Row) -> Int {
  by_sign = match (listed.move, row.term().known_move()) {
    (some(theirs), some(mine)) => if theirs == mine { 6 } else { 0 }
    (none, none) => 2
    else => 4
  }

  if are_worded_alike(listed.row, row) { by_sign + 1 } else { by_sign }
}

fn day_of(row: Row) -> Int { row.date().day_number() }

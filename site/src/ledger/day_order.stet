// A grouped statement doesn't know the order within a day, so it takes that from one that does.
import ./join { Part }
import ./partners { Listed, in_order_of, partners_in, with_moves }
import ./row { Balance, Place, Row, Transaction, printings }
import ./same_day { put_in_order }
import ./weave { times }

// Each day as each ungrouped statement lists it, by the day's number.
pub type DayOrders { days: Map<Int, List<List<Listed>>> = Map() }

// Where several parts have a day, the first of them counts.
pub fn DayOrders.new(parts: [Part]) -> DayOrders {
  var found = DayOrders {}
  wanted = Set.of(parts.filter(it => it.is_grouped).flat_map(it => it.rows.map(day_of)))
  for part in parts {
    if part.is_grouped or not part.rows.any(row => wanted.has(day_of(row))) { continue }
    for day, rows in with_moves(part.rows).group_by(it => day_of(it.row)) {
      found.days.get_or_insert(day, []).push(rows)
    }
  }

  found
}

// Puts each day of a grouped statement in the order of an ungrouped one that has all of its rows.
// The other days' rows are added to `unordered`.
pub fn DayOrders.apply(self, edit rows: List<Row>, edit unordered: Set<Place>) {
  claim every it: Transaction { times(rows, it) == times(old rows, it) }
  claim every it: Balance {
    if printings(rows, it) > 0 { printings(old rows, it) > 0 }
  }

  var start: Size = 0
  while start < rows.size {
    day = day_of(rows[start])
    size = rows[start..].find_where(row => day_of(row) != day) else rows.size - start
    if @order_of(rows[start..start + size]) is some(wanted) {
      put_in_order(edit rows, start, wanted)
    } else {
      for row in rows[start..start + size] { unordered.add(row.place()) }
    }

    start += size
  }
}

// `day` is a grouped statement's rows for one day.
fn DayOrders.order_of(self, day: [Row]) -> List<Row>? {
  lists = try @days.get(day_of(day[0]))
  part = day.map(row => Listed { row, move: row.term().known_move() })
  in_order_of(try lists.filter_map(whole => partners_in(whole, part)).first(), part)
}

fn day_of(row: Row) -> Int { row.date().day_number() }

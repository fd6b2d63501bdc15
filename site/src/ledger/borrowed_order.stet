// A grouped statement doesn't know the order within a day, so it takes that from one that does.
import ./join { Part }
import ./partners { Listed, in_order_of, partners_in, with_moves }
import ./reorder { put_in_order }
import ./row { Balance, Place, Row, Transaction, printings }
import ./weave { times }

// Each day as each ungrouped statement lists it, by the day's number.
pub type KnownOrders { days: Map<Int, List<List<Listed>>> = Map() }

// The grouped statements' rows, each with the statement that gave its day an order, if one did.
pub data GroupedRows { ordered_by: Map<Place, Int?> = Map() }

// Whether the row may move within its day, to suit the statement that `asker` is from.
pub fn GroupedRows.is_free(self, row: Row, asker: Row) -> Bool {
  row.places()
    .filter_map(place => @ordered_by.get(place))
    .any(source => { asker.is_in(source else return true) })
}

// Where several parts have a day, the first of them counts.
pub fn KnownOrders.new(parts: [Part]) -> KnownOrders {
  var found = KnownOrders {}
  wanted =
    Set.of(parts.filter(it => it.is_grouped).flat_map(it => it.rows.map(row => row.day_number())))
  for part in parts {
    if part.is_grouped or not part.rows.any(row => wanted.has(row.day_number())) { continue }
    for day, rows in with_moves(part.rows).group_by(it => it.row.day_number()) {
      found.days.get_or_insert(day, []).push(rows)
    }
  }

  found
}

// Puts each day of a grouped statement in the order of an ungrouped one that has all of its rows.
pub fn KnownOrders.lend_to(self, edit rows: List<Row>, edit grouped: GroupedRows) {
  claim every it: Transaction { times(rows, it) == times(old rows, it) }
  claim every it: Balance {
    if printings(rows, it) > 0 { printings(old rows, it) > 0 }
  }

  var start: Size = 0
  while start < rows.size {
    day = rows[start].day_number()
    size = rows[start..].find_where(row => row.day_number() != day) else rows.size - start
    order = @order_of(rows[start..start + size])
    if order is some((_, wanted)) { put_in_order(edit rows, start, wanted) }
    for row in rows[start..start + size] { grouped.ordered_by[row.place()] = order?.0 }
    start += size
  }
}

// `day` is a grouped statement's rows for one day. Returns the first statement that has them all,
// and its order for them.
fn KnownOrders.order_of(self, day: [Row]) -> (Int, List<Row>)? {
  lists = try @days.get(day[0].day_number())
  part = day.map(row => Listed { row, move: row.term().known_move() })
  for whole in lists {
    partners = partners_in(whole, part) else continue
    return (whole[0].row.place().statement, in_order_of(partners, part))
  }

  none
}

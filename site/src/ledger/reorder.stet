// Changes the order of some rows that are next to each other, without losing one.
import ./row { Balance, Row, Transaction, printings }
import ./weave { times }

// `wanted` has the same rows as come from `start` on. The balances among them were for the old
// order, so only those at the two ends are kept.
pub fn put_in_order(edit rows: List<Row>, start: Size, wanted: [Row]) {
  claim every it: Transaction { times(rows, it) == times(old rows, it) }
  claim every it: Balance {
    if printings(rows, it) > 0 { printings(old rows, it) > 0 }
  }

  // No other day is touched, and this one starts and ends on the same balances.
  claim rows.size == old rows.size
    and every i in 0..rows.size { start <= i < start + wanted.size or rows[i] == (old rows)[i] }
  claim rows[start].before == (old rows)[start].before
  claim rows[start + wanted.size - 1].after == (old rows)[start + wanted.size - 1].after

  end = start + wanted.size
  (before, after) = (copy rows[start].before, copy rows[end - 1].after)

  // The two that are put back were on the rows to begin with.
  prove every it: Balance {
    if before.count(each => each == it) + after.count(each => each == it) > 0 {
      printings(old rows, it) > 0
    }
  }

  for at in start..end {
    next = wanted[at - start].place()
    found = rows[at..end].find_where(row => row.place() == next) else panic("they're the same rows")
    rows.swap(at, at + found)
    rows[at].before = if at == start { before } else { [] }
    rows[at].after = if at == end - 1 { after } else { [] }
  }
}

// Reordering rows drops the balances that were between them. Those are *set aside*: they're checked
// in the order that their own statement prints, and not in the table's.
import ./dispute { as_balanced_by }
import ./join { Part }
import ./row { Balance, Row, printings }
import ./stretch { Stretch, closes_at, stretches_of }

pub fn balances_on(rows: [Row]) -> Set<Balance> {
  claim every it: Balance {
    if result.has(it) { printings(rows, it) > 0 }
  }

  Set.of(rows.flat_map(row => row.before + row.after))
}

// Returns the printed order's stretches that open or close at a balance which reordering dropped.
pub fn set_aside(printed: [Row], kept: Set<Balance>) -> List<Stretch> {
  claim every it: Balance {
    if printings(printed, it) > 0 { kept.has(it) or closes_at(result, it) }
  }

  if printed.all(row => (row.before + row.after).all(it => kept.has(it))) { return [] }
  stretches_of(printed).filter(stretch => {
    (stretch.opening is some(from) and not kept.has(from))
      or (stretch.closing is some(to) and not kept.has(to))
  })
}

// Each statement's own stretches, round its balances that aren't on the rows.
pub fn aside_from(rows: [Row], parts: [Part]) -> List<Stretch> {
  claim every it: Balance {
    if parts.sum(part => printings(part.rows, it)) > 0 {
      printings(rows, it) > 0 or closes_at(result, it)
    }
  }

  kept = balances_on(rows)
  var aside = List<Stretch>()
  for each in parts { aside += set_aside(each.rows, kept) }

  aside
}

// Each statement's own stretches, round the balances that it gave up.
pub fn stretches_aside(before: [Row], after: [Row]) -> List<Stretch> {
  kept = balances_on(after)
  lost = balances_on(before).keys().filter(it => not kept.has(it))
  Set.of(lost.map(it => it.place.statement))
    .keys()
    .flat_map(id => set_aside(as_balanced_by(id, before), kept))
}

// Says what's wrong with the stretches that are set aside, whose balances have no place in the
// table.
import ../ledger/row { Place }
import ../ledger/stretch { Stretch }
import ../workbook { name_of }
import ./balance_findings { difference, movement }
import ./entry { Entry }
import ./finding { Finding }
import ./wording { money }

// The entry for the transaction on that line.
pub spec fn entry_at(entries: [Entry], place: Place) -> Entry? {
  entries.last_where(it => it.sources.has(place))
}

// Whether the stretch adds up with the signs that the table shows, once it shows them all.
pub spec fn fits_table(stretch: Stretch, entries: [Entry]) -> Bool {
  if stretch.opening is some(from) and stretch.closing is some(to) {
    stretch.rows.any(row => entry_at(entries, row.place())?.in_or_out is not none)
      or from.cents + stretch.rows.sum(row => entry_at(entries, row.place())?.net() else 0)
        == to.cents
  }
}

pub proof fn still_fits(stretch: Stretch, entries: [Entry], earlier: [Entry]) {
  require entries.size == earlier.size
    and every i in 0..entries.size { entries[i].restates(earlier[i]) }
  claim fits_table(stretch, entries) == fits_table(stretch, earlier)

  prove every place: Place {
    entry_at(entries, place)?.net() == entry_at(earlier, place)?.net()
      and entry_at(entries, place)?.in_or_out == entry_at(earlier, place)?.in_or_out
  }
}

// A stretch that's set aside has to add up by itself, and with the signs that the table shows.
pub fn aside_findings(aside: [Stretch], entries: [Entry]) -> List<Finding> {
  claim every stretch in aside {
    if stretch.verdict is :differs or not fits_table(stretch, entries) {
      result.any(it => it.disputes(stretch))
    }
  }

  claim result.all(it => not it.holds_back())

  if aside.is_empty() { return [] }
  positions = positions_in(entries)
  var findings = List<Finding>()
  for done, stretch in aside {
    invariant every each in aside[..done] {
      if each.verdict is :differs or not fits_table(each, entries) {
        findings.any(it => it.disputes(each))
      }
    }

    rows = stretch.rows.map(row => positions[row.place()])
    shown = rows.map(at => entries[at])
    prove every i in 0..shown.size { entry_at(entries, stretch.rows[i].place()) == some(shown[i]) }
    if aside_finding(stretch, shown) is some(found) {
      findings.push(Finding { ..found, row: rows.first() })
    }
  }

  findings
}

// If reordering took all of a statement's balances off its rows, nothing ties them to the table's.
pub fn untied_warnings(aside: [Stretch], stretches: [Stretch]) -> List<Finding> {
  claim result.all(it => it.remedies.is_empty())

  tied = Set.of(stretches.filter_map(it => it.closing?.place.statement))
  with_rows = Set.of(aside.filter_map(it => it.rows.first()?.place().statement))
  untied = aside
    .filter(it => it.opening is none)
    .filter_map(it => it.closing?.place)
    .filter(place => with_rows.has(place.statement) and not tied.has(place.statement))
  untied.map(place => Finding {
    kind: :warning,
    title: "Statement {name_of(place.statement)}’s balances can’t be checked against the table",
    detail: "They’re all in the middle of a day that it lists in another order. Its opening or closing balance would tie them in, if it has the whole day.",
    places: [place],
  })
}

pub fn positions_in(entries: [Entry]) -> Map<Place, Int> {
  claim every place, at in result {
    0 <= at < entries.size and entry_at(entries, place) == some(entries[at])
  }

  var positions = Map<Place, Int>()
  for at, entry in entries {
    invariant every place, found in positions {
      0 <= found < at
        and entries[found].sources.has(place)
        and every later in found + 1..at { not entries[later].sources.has(place) }
    }

    spec earlier = positions
    for done, source in entry.sources {
      invariant every place: Place {
        positions.get(place)
          == if entry.sources[..done].has(place) { some(at) } else { earlier.get(place) }
      }

      positions[source] = at
    }
  }

  positions
}

fn aside_finding(stretch: Stretch, shown: [Entry]) -> Finding? {
  claim if stretch.verdict is :differs { result is not none }
  claim if result is some(it) { it.disputes(stretch) and not it.holds_back() }
  claim if stretch.opening is some(from) and stretch.closing is some(to) and result is none {
    shown.any(it => it.in_or_out is not none) or from.cents + shown.sum(it => it.net()) == to.cents
  }

  (from, to) = (try stretch.opening, try stretch.closing)
  if stretch.verdict == :differs { return difference(stretch, from, to) }
  net = shown.sum(entry => entry.net())
  if shown.any(entry => entry.in_or_out is not none) or from.cents + net == to.cents { return none }
  Finding {
    kind: :difference,
    title: "{money((to.cents - from.cents - net).abs())} is unexplained",
    detail: "Statement {name_of(to.place.statement)} lists a day in another order than the table does. {movement(from, to)} With the signs that the table shows, it would move by {money(net)}.",
    places: [from.place, to.place],
  }
}

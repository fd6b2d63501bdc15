// Checks the rows of each section of a grouped statement against the total that it prints.
import ../ledger/row { Place }
import ../reading/reading { Reading }
import ../reading/section { Sum }
import ./aside_findings { entry_at, positions_in }
import ./entry { Entry }
import ./finding { Finding }
import ./wording { money }

// Whether the table's entries for the section's rows net to its total, in or out.
pub spec fn agrees(sum: Sum, entries: [Entry]) -> Bool {
  sum.rows.sum(place => entry_at(entries, place)?.net() else 0).abs() == sum.cents
}

pub spec fn is_pinned_to(finding: Finding, sum: Sum) -> Bool {
  finding.kind is :difference and finding.places.has(sum.heading) and finding.places.has(sum.total)
}

pub proof fn still_agrees(entries: [Entry], earlier: [Entry]) {
  require entries.size == earlier.size
    and every i in 0..entries.size { entries[i].restates(earlier[i]) }
  claim every sum: Sum { agrees(sum, entries) == agrees(sum, earlier) }

  prove every place: Place {
    entry_at(entries, place)?.net() == entry_at(earlier, place)?.net()
  }
}

// This goes by the signs that the table shows, since an answer may be on another statement's line.
pub fn total_findings(readings: [Reading], entries: [Entry]) -> List<Finding> {
  claim every reading in readings {
    every sum in reading.sums {
      agrees(sum, entries) or result.any(it => is_pinned_to(it, sum))
    }
  }

  claim result.all(it => it.remedies.is_empty())

  sums = readings.flat_map(reading => reading.sums)
  if sums.is_empty() { return [] }
  positions = positions_in(entries)
  var findings = List<Finding>()
  for done, sum in sums {
    invariant every each in sums[..done] {
      agrees(each, entries) or findings.any(it => is_pinned_to(it, each))
    }

    net = sum.rows.sum(place => entries[positions[place]].net())
    row = sum.rows.first().map(place => positions[place])
    if total_finding(sum, net, row) is some(found) { findings.push(found) }
  }

  findings
}

fn total_finding(sum: Sum, net: Int, row: Int?) -> Finding? {
  if net.abs() == sum.cents { return none }
  rows = sum.rows.size.with_noun("transaction comes", "transactions come")
  Finding {
    kind: :difference,
    title: "{money((net.abs() - sum.cents).abs())} is unexplained in a section",
    detail: "Its total is {money(sum.cents)}, but its {rows} to {money(net.abs())}. A line may be missing or miscopied, or have the wrong sign.",
    places: [sum.heading, sum.total],
    row,
  }
}

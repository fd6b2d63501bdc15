// Checks the rows of each section of a grouped statement against the total that it prints.
import ../reading/reading { Reading }
import ../reading/section { Sum }
import ./aside_findings { positions_in }
import ./entry { Entry }
import ./finding { Finding }
import ./wording { money }

// This goes by the signs that the table shows, since an answer may be on another statement's line.
pub fn total_findings(readings: [Reading], entries: [Entry]) -> List<Finding> {
  claim result.all(it => it.remedies.is_empty())

  sums = readings.flat_map(reading => reading.sums)
  if sums.is_empty() { return [] }
  positions = positions_in(entries)
  sums.filter_map(sum => {
    rows = sum.rows.map(place => positions[place])
    total_finding(sum, rows.sum(at => entries[at].net()), rows.first())
  })
}

fn total_finding(sum: Sum, net: Int, row: Int?) -> Finding? {
  if net.abs() == sum.cents { return none }
  rows = sum.rows.size.with_noun("transaction comes", "transactions come")
  Finding {
    kind: :difference,
    title: "{money((net.abs() - sum.cents).abs())} is unexplained in a section",
    detail: "Its total is {money(sum.cents)}, but its {rows} to {money(net.abs())}. A line may be missing or miscopied, or have the wrong sign.",
    places: [sum.heading, sum.total],
    row,
  }
}

// Runs every stage, from the pasted text to the finished table.
import ../ledger/join { Doubt, Part, join }
import ../ledger/stretch { Stretch, stretches_of }
import ../reading/reading { Reading, Readings, read_all }
import ../workbook { Workbook }
import ./entry { Entry, entries_of }

pub data Report { readings: Readings, stretches: List<Stretch>, entries: List<Entry> }

// Sums are in cents. Those of the two columns leave out what has no direction yet.
pub data Totals { money_in: Int, money_out: Int, in_or_out: Int, verified: Int }

pub fn report_of(workbook: Workbook) -> Report {
  readings = read_all(workbook)
  joined = join(readings.list.map(reading => part_of(reading, workbook)))
  doubts = joined.doubts.filter(doubt => not doubt.is_answered)
  stretches = stretches_of(joined.rows)
  entries =
    stretches.flat_map(stretch => entries_of(stretch, is_in_doubt: is_in_doubt(stretch, doubts)))
  Report { readings, stretches, entries }
}

pub fn Report.totals(self) -> Totals {
  Totals {
    money_in: @entries.sum(entry => entry.money_in?.units else 0),
    money_out: @entries.sum(entry => entry.money_out?.units else 0),
    in_or_out: @entries.sum(entry => entry.in_or_out?.units else 0),
    verified: @entries.count(entry => entry.status == :verified),
  }
}

fn part_of(reading: Reading, workbook: Workbook) -> Part {
  Part {
    statement: reading.id,
    rows: reading.rows,
    answer: workbook.statement(reading.id)?.overlap,
  }
}

fn is_in_doubt(stretch: Stretch, doubts: [Doubt]) -> Bool {
  doubts.any(doubt => stretch.rows.any(row => row.copies.any(it => doubt.places.has(it.place))))
}

// What the tests of whole pastes share. printer.tests prints statements for them.
import ../helpers { workbook_of }
import ./report { Report, report_of }

pub const march_period = "Statement period 1 March 2026 to 31 March 2026"
pub const march_heading = "{march_period}\nOpening balance 100.00"

pub fn statuses(texts: [Text]) -> Text {
  report_of(workbook_of(texts)).entries.map(it => it.status.name).join(" ")
}

// Returns what `show` makes of the report, which has to be the same in either order of pasting.
pub fn in_either_order(first: Text, second: Text, show: fn(Report) -> List<Text>) -> List<Text> {
  shown = show(report_of(workbook_of([first, second])))
  expect show(report_of(workbook_of([second, first]))) == shown
  shown
}

// Returns each row's description, its balance or else its status, and how many lines it has.
pub fn brief_rows(report: Report) -> List<Text> {
  report.entries.map(it => {
    shown = if it.status == :verified { it.balance.map(sum => "{sum}") } else { none }
    "{it.description} {shown else it.status.name} {it.sources.size}"
  })
}

pub fn expect_all_clear(report: Report) {
  expect report.findings == [] and report.entries.all(it => it.status == :verified)
}

// Returns the brief rows, which have to get the all-clear in either order of pasting.
pub fn all_clear(first: Text, second: Text) -> List<Text> {
  in_either_order(first, second, report => {
    expect_all_clear(report)
    brief_rows(report)
  })
}

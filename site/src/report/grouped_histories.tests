// Grouped statements that are printed from generated histories, and scraps of such statements.
import time { Date }

import ../helpers { workbook_of }
import ./annotation { annotate }
import ./printer { Fact, Format, checks_heading, plain, print, print_grouped, with_balances }
import ./report { Report, report_of }

table Event | heading: Str                   | payee: Str    | move: Int {
  coffee    | "ATM & Debit Card Withdrawals" | "CORNER CAFE" | -340
  sent      | "Electronic Withdrawals"       | "R OKAFOR"    | -4_500
  refund    | "Deposits and Additions"       | "R OKAFOR"    | 4_500
  check     | checks_heading                 | "Check"       | -4_500
  fee       | "Service fees"                 | "MONTHLY FEE" | -340
}

type Wait = Int where 0 <= it <= 2
type Count = Int where 0 <= it <= 9

// It runs over New Year, and in and out of an overdraft. A fact's kind is its section's heading.
fn over_new_year(events: [(Event, Wait)]) -> List<Fact> {
  var facts = List<Fact>(), date = Date { year: 2025, month: 12, day: 27 }
  for at, (event, wait) in events.first_items(14) {
    date = date.plus_days(wait / 2 * wait) else panic("it's in range")
    payee = if event == :check { "Check {101 + at}" } else { Text(event.payee) }
    facts.push(Fact { date, kind: event.heading, payee, move: event.move })
  }

  with_balances(facts, 5_000)
}

fn report_on(texts: [Text]) -> Report {
  var workbook = workbook_of(texts, account: :bank)
  workbook.date_order = :month_first
  for edit statement in workbook.statements { statement.is_newest_first = false }
  report_of(workbook)
}

// A daily balance comes after all of its statement's transactions up to that day, and before all
// later ones.
pub fn expect_days_ended(report: Report) {
  rows = report.stretches.flat_map(it => it.rows)
  var passed = 0
  for stretch in report.stretches {
    passed += stretch.rows.size
    balance = stretch.closing else continue
    day = balance.day else continue
    for at, row in rows {
      expect not row.is_in(balance.place.statement) or (at < passed) == (row.date() <= day)
    }
  }

  expect report.aside.is_empty()
    or report.stretches.count(it => it.closing?.day is not none) == report.readings.list.sum(
      it => it.rows.flat_map(row => row.before + row.after).count(each => each.day is not none)
    )
}

test "a grouped statement gives its history back" (events: List<(Event, Wait)>, format: Format) {
  facts = over_new_year(events)
  if facts.is_empty() { return }
  report = report_on([print_grouped(facts, format)])
  expect report.findings == []
  expect report.entries.map(it => it.date) == facts.map(it => it.date)
  expect report.entries.map(it => (it.date, it.description, it.net())).sorted()
    == facts.map(it => (it.date, it.payee, it.move)).sorted()
  expect_days_ended(report)
}

test "with any one amount miscopied, there's no all-clear" (
  events: List<(Event, Wait)>,
  format: Format,
  wrong: Count,
) {
  facts = over_new_year(events)
  if facts.is_empty() { return }

  // Without its balances, only the totals can show it. Each sign is known, so nothing else is
  // asked.
  var lines =
    print_grouped(facts, Format { ..format, has_totals: true }).lines().map(it => Text(it))
  places = report_on([lines.join("\n")]).entries.map(it => it.sources[0])
  edit line = lines[places[wrong % places.size].line - 1]
  line = "{line[..line.size - 1]}1"
  expect report_on([lines.join("\n")]).findings
      .count(it => it.title == "0.01 is unexplained in a section")
    == 1
}

// Each has whole days, and starts no later than the day after those before it end.
test "grouped and ungrouped statements of a history join up, in any order of pasting" (
  events: List<(Event, Wait)>,
  windows: List<(Count, Count, Format?, Bool)>,
  is_backward: Bool,
) {
  days = over_new_year(events).chunks_by(fact => fact.date).map(day => day.list())
  var texts = List<Text>(), ordered = Set<Int>(), covered = 0
  for (back, length, grouped, is_first) in windows.first_items(3) {
    start = max(0, covered - back)
    end = min(days.size, start + length)
    if start == end { continue }
    facts = days[start..end].flatten()
    text = match grouped {
      // A bank lists its sections in the same order each month.
      some(format) => print_grouped(facts, Format { ..format, is_backward })
      none => print(facts.map(it => Fact { ..it, kind: "" }), plain)
    }

    if grouped is none {
      for fact in facts { ordered.add(fact.date.day_number()) }
    }

    texts.insert(if is_first { 0 } else { texts.size }, text)
    covered = max(covered, end)
  }

  report = report_on(texts)
  truth = days[..covered].flatten()
  expect_days_ended(report)

  // A day that adds up to nothing could have happened twice, and the page asks.
  if report.findings.any(it => it.remedies is [:choose_overlap(_)]) { return }
  expect report.findings == []
  expect report.entries.map(it => (it.date, it.description, it.net())).sorted()
    == truth.map(it => (it.date, it.payee, it.move)).sorted()
  for at, entry in report.entries {
    expect not ordered.has(entry.date.day_number()) or entry.balance?.units == truth[at].balance
  }
}

type Piece = Int where 0 <= it <= 23

const pieces: List<Text> = [
  "\nDeposits",
  "\nWithdrawals",
  "\nChecks",
  "\nChecks (continued)",
  "\nTotal 3.50",
  "\nTotal debits\n7.00",
  "\nDaily balances\n",
  "\n",
  "\n",
  "\n2 Mar CAFE 3.50",
  "\n3 Mar 2026 BUS 7.00",
  "\n01/02 101 3.50",
  "29/02 102 0.00",
  "2 Mar 3.50",
  "\n3 Mar",
  "CAFE",
  "-3.50",
  "-",
  "[in]",
  "[skip]",
  "\nOpening balance 7.00",
  "\nClosing balance 3.50",
  "\nCarried forward 3.50",
  "\nPage 2",
]

test "whatever is pasted, no heading, total or daily balance is in a transaction" (
  pastes: List<List<Piece>>,
) {
  report = report_of(workbook_of(pastes.first_items(3).map(paste => {
    "Fees\n2 Mar CAFE 3.50\n" + paste.map(at => pieces[at]).join(" ")
  })))

  expect_days_ended(report)
  expect Set.of(report.entries.map(it => it.id)).size == report.entries.size
  for reading in report.readings.list {
    for each in annotate(reading, report) {
      expect each.entries.is_empty() == (each.role != :transaction)
      expect (each.remark is none) == (each.role is not :heading | :total)
      if not reading.sections.is_empty() and each.line.pencil is none and each.line.date is none {
        words = each.line.words.join(" ")
        expect words != "Total" or each.role is :total | :set_aside
      }
    }
  }
}

// What an open question about an overlap, a statement's direction or a date has to hold back.
import time

import ../helpers { table_of, workbook_of }
import ../ledger/join { Answer }
import ../reading/printed_date { DateOrder }
import ../workbook { Workbook }
import ./finding { Remedy }
import ./fixtures { statuses }
import ./report { report_of }
import ./scraps { Dating, Scrap, workbook_from }

// Returns the workbook after each of the answers that the remedy's buttons give.
fn answers_to(remedy: Remedy, workbook: Workbook) -> List<Workbook> {
  match remedy {
    :choose_direction(id) => [false, true].map(is_newest_first => {
      var answered = copy workbook
      answered.statements[id - 1].is_newest_first = is_newest_first
      answered
    })
    :choose_overlap(doubt) => doubt.question.options.map(way => {
      var answered = copy workbook
      answered.statements[doubt.statement - 1].overlap = Answer { question: doubt.question, way }
      answered
    })
    :choose_date_order => DateOrder.all.map(order => Workbook { ..workbook, date_order: order })
    :choose_year(id, guess) => [guess - 1, guess, guess + 1].map(year => {
      var answered = copy workbook
      answered.statements[id - 1].first_year = time.Year.of(year)
      answered
    })
    else => []
  }
}

fn expect_answers_reverse_nothing(workbook: Workbook) {
  open = report_of(workbook)
  for remedy in open.findings.flat_map(it => it.remedies) {
    for answered in answers_to(remedy, workbook).map(report_of) {
      expect not answered.findings.any(it => it.remedies.has(remedy))
      for entry in open.entries.filter(it => it.status == :verified) {
        later = answered.entries.filter(it => it.sources.any(place => entry.sources.has(place)))
        expect later.all(it => it.net() != -entry.net())
      }
    }
  }
}

test "an answer closes its question, and never reverses a row that was verified" (
  scraps: List<Scrap>,
) {
  expect_answers_reverse_nothing(workbook_from(scraps))
}

test "nor does an answer about dates" (scraps: List<Scrap>, datings: List<Dating>) {
  expect_answers_reverse_nothing(workbook_from(scraps, datings))
}

const either_way = "2 Mar 2026 CAFE 2.00 7.00\n2 Mar 2026 CAFE 2.00 9.00"

test "the row after a statement that may run either way waits too, but not the rest" {
  before = "Opening balance 10.00\n1 Mar 2026 TEA 1.00 9.00"
  after = "3 Mar 2026 BUS 1.00 8.00\n4 Mar 2026 BUS 1.00 7.00"
  expect table_of([before, either_way, after]) == [
    "2026-03-01 TEA −1.00 9.00 verified A2",
    "2026-03-02 CAFE −2.00 7.00 question B1",
    "2026-03-02 CAFE 2.00 9.00 question B2",
    "2026-03-03 BUS −1.00 8.00 question C1",
    "2026-03-04 BUS −1.00 7.00 verified C2",
  ]

  var workbook = workbook_of([before, either_way, after])
  workbook.statements[1].is_newest_first = true
  expect report_of(workbook).entries.map(it => (it.net(), it.status))[3] == (100, :verified)
}

test "a row waits if the balance that closes it is such a statement's" {
  before = "Opening balance 11.00\n28 Feb 2026 BUS 1.00 10.00\n1 Mar 2026 TEA 2.00"
  opened = "Opening balance 8.00\n{either_way}"
  expect statuses([before, opened]) == "verified question difference question"
  expect statuses([before, opened, "3 Mar 2026 BUS 1.00 8.00"])
    == "verified question difference question question"
}

test "the wait goes on through a day with no balance, and through an overlap" {
  shared = "4 Mar 2026 TEA 3.00 5.00\n4 Mar 2026 BUS 1.00 4.00"
  later = "{shared}\n5 Mar 2026 BUS 1.00 3.00\n6 Mar 2026 BUS 1.00 2.00"
  expect statuses([either_way, "3 Mar 2026 BUS 1.00\n{shared}", later])
    == "{"question ".repeat(6)}verified"
}

test "the page asks which of a day's like rows a short statement has" {
  day = "Opening balance 99.00\n2 Mar 2026 SHOP 20.00\nSHOP 20.00\nSHOP 20.00\nSHOP 20.00 99.00"
  expect statuses(["{day}\n3 Mar 2026 BUS 1.00 98.00", "2 Mar 2026 SHOP 20.00 79.00"])
    == "question question question question verified"

  // The one row may be the first of the three, or the last.
  one = "Opening balance 50.00\n2 Mar 2026 SHOP 20.00 70.00"
  three = "2 Mar 2026 SHOP 20.00\nSHOP 20.00\nSHOP 20.00 70.00"
  expect statuses([one, three]) == "question question question"
}

// The generated test found each of these. A purchase is written as its day, amount and balance.
const knock_on: List<List<Text>> = [
  // Another statement covers the day that may run either way.
  ["13 1.00 8.00\n13 1.00 5.00", "13 1.00 6.00\n13 1.00 7.00\n14 1.00"],
  // A third statement is joined to an overlap that's in question.
  [
    "Opening 6.00\n14 2.00\nClosing 6.00",
    "13 1.00\n14 2.00 5.00",
    "14 2.00\n14 2.00\n14 1.00\nClosing 7.00",
  ],
  // The balance that such a day ends on decides how two later statements meet.
  [
    "14 2.00\n14 1.00 7.00\n15 2.00\nClosing 6.00",
    "13 2.00 7.00\n13 2.00 6.00",
    "14 2.00 6.00\n14 2.00 6.00\n14 1.00 5.00\n15 2.00 7.00",
  ],
  [
    "14 1.00 7.00\nClosing 8.00",
    "13 1.00\n13 1.00 6.00\n15 1.00\nClosing 8.00",
    "13 1.00 7.00\n13 1.00 6.00\nClosing 5.00",
  ],
  // The statement in question has a late entry, which is dated before its first.
  ["13 1.00 7.00\n14 1.00", "15 1.00\n13 1.00\n14 2.00", "Opening 5.00\n15 1.00\n13 1.00 5.00"],
  // Late entries put a balance that's in doubt after a day that has one statement.
  [
    "13 1.00\n14 2.00 5.00\n13 1.00 7.00\n13 1.00 5.00",
    "Opening 5.00\n16 1.00\n13 1.00 7.00\n13 1.00 8.00\n15 2.00 7.00\nClosing 6.00",
  ],
]

fn in_full(line: Str) -> Text {
  (first, rest) = line.cut(' ')
  "{first} {if first.to_int() is none { "balance" } else { "Mar 2026 SHOP" }} {rest else ""}"
}

test "an answer that changes how other statements are joined reverses nothing either" {
  for texts in knock_on {
    expect_answers_reverse_nothing(workbook_of(texts.map(it => it.lines().map(in_full).join("\n"))))
  }
}

test "a row waits while the order of a date could turn its statement round" {
  var workbook = workbook_of(["01/02/26 SHOP 5.00 95.00\n02/01/26 SHOP 5.00 90.00"])
  expect report_of(workbook).entries.map(it => (it.net(), it.status))[1] == (500, :question)
  workbook.date_order = :day_first
  expect report_of(workbook).entries.map(it => it.status) == [:unchecked, :verified]
  workbook.date_order = :month_first
  expect report_of(workbook).entries.map(it => (it.net(), it.status))[1] == (-500, :verified)
}

test "a row waits while a year could put its statement after another" {
  // The period leaves no days missing, whichever side of it the other statement is.
  texts: List<Text> = [
    "3 Sep 2025 to 1 Sep 2026\n2 Mar 2026 SHOP 5.00 95.00",
    "2 Sep SHOP 5.00 90.00",
  ]
  expect table_of(texts)[1] == "2026-03-02 SHOP 5.00 95.00 question A2"

  var workbook = workbook_of(texts)
  workbook.statements[1].first_year = 2026
  expect report_of(workbook).entries.map(it => (it.net(), it.status))[1] == (-500, :verified)
}

// A year can't reorder a statement that's by itself.
expect statuses(["Opening balance 9.00\n2 Mar CAFE 3.50 5.50"]) == "verified"

import time { Date }

import ../helpers { table_of, workbook_of }
import ../reading/reading { read_all }
import ../workbook { name_of }
import ./printer { Fact, Habits, print, with_balances }
import ./timeline { timeline_of }
import ./wording

test "two overlapping statements become one table" {
  printed = """
    1 Dec 2025 to 2 Jan 2026
    Opening balance 100.00
    30 Dec PAY 50.00 150.00
    2 Jan CAFE 3.50
    CAFE 3.50 143.00
    """
  online = "3 Jan BUS 2.00 141.00\n2 Jan CAFE LEEDS 3.50 143.00\n2 Jan CAFE LEEDS 3.50 146.50"

  // So far, the online copy could also be a refund and a third coffee.
  expect report_of(workbook_of([online, printed])).entries.count(it => it.status == :question) == 2

  longer = "{online}\n30 Dec PAY 50.00 150.00"
  expect table_of([longer, printed]) == [
    "2025-12-30 PAY 50.00 150.00 verified A4+B3",
    "2026-01-02 CAFE LEEDS −3.50 146.50 verified A3+B4",
    "2026-01-02 CAFE LEEDS −3.50 143.00 verified A2+B5",
    "2026-01-03 BUS −2.00 141.00 verified A1",
  ]
}

test "one statement's balances settle what another leaves open" {
  daily = "Opening balance 100.00\n2 Jan 2026 SHOP 20.00\nSHOP 20.00 100.00"
  expect table_of([daily])
    == ["2026-01-02 SHOP ±20.00 _ question A2", "2026-01-02 SHOP ±20.00 100.00 question A3"]

  each_row = "2 Jan 2026 SHOP 20.00 80.00\n2 Jan 2026 SHOP 20.00 100.00\n3 Jan 2026 BUS 2.00 98.00"
  with_next_day = "{daily}\n3 Jan BUS 2.00 98.00"
  expect table_of([with_next_day, each_row])[..2] == [
    "2026-01-02 SHOP −20.00 80.00 verified A2+B1",
    "2026-01-02 SHOP 20.00 100.00 verified A3+B2",
  ]
}

test "a card's purchases go out, though its balance goes up" {
  text = "Credit limit 900.00\nPrevious balance 10.00\nNew balance 3.50\n2 Jan 2026 CAFE 3.50\n3 Jan 2026 THANK YOU 10.00"
  expect table_of([text])
    == ["2026-01-02 CAFE −3.50 -13.50 question A4", "2026-01-03 THANK YOU 10.00 -3.50 question A5"]
  expect table_of([text], account: :card)
    == ["2026-01-02 CAFE −3.50 -13.50 verified A4", "2026-01-03 THANK YOU 10.00 -3.50 verified A5"]
}

test "rows that may be repeats aren't called verified" {
  day = "Opening balance 100.00\n2 Jan 2026 SHOP 20.00 80.00\nREFUND 20.00 100.00"
  expect report_of(workbook_of([day, day])).entries.map(it => it.status)
    == [:verified, :verified, :question, :question]
}

test "the totals keep apart what has no direction" {
  text = "1 Jan 2026 A 7.00 100.00\n2 Jan 2026 B 20.00 80.00\n3 Jan 2026 C 5.00 85.00"
  expect report_of(workbook_of([text])).totals()
    == Totals { money_in: 500, money_out: 2000, in_or_out: 700, verified: 2 }
}

table Event | payee: Str        | move: Int {
  coffee    | "CORNER CAFE"     | -340
  shoes     | "24 HOUR SHOES"   | -4_500
  refund    | "R OKAFOR"        | 4_500
  rent      | "BIRCH LETTINGS"  | -195_000
  pay       | "HALDEN STUDIO 7" | 214_000
}

type Wait = Int where 0 <= it <= 2
type Count = Int where 0 <= it <= 9

// It runs over New Year, and in and out of an overdraft.
fn card_payments(events: [(Event, Wait)]) -> List<Fact> {
  var facts = List<Fact>(), date = Date { year: 2025, month: 12, day: 24 }
  for (event, wait) in events.first_items(24) {
    date = date.plus_days(wait) else panic("it's in range")
    facts.push(Fact { date, kind: "CARD PAYMENT", payee: event.payee, move: event.move })
  }

  with_balances(facts, 100_000)
}

// Each statement has whole days, and starts no later than the day after those before it end.
test "statements printed from a history give it back" (
  events: List<(Event, Wait)>,
  windows: List<(Count, Count, Habits)>,
) {
  days = card_payments(events).chunks_by(fact => fact.date).map(day => day.list())
  var texts = List<Text>(), directions = List<Bool>(), covered = 0
  for (back, length, habits) in windows.first_items(4) {
    start = max(0, covered - back)
    end = min(days.size, start + length)
    if start == end { continue }
    texts.insert(0, print(days[start..end].flatten(), habits))
    directions.insert(0, habits.is_newest_first)
    covered = max(covered, end)
  }

  var workbook = workbook_of(texts)
  workbook.date_order = :month_first

  // Where the page asks which way a statement runs, it's told the truth.
  for at, reading in read_all(workbook).list {
    if reading.is_newest_first is none { workbook.statements[at].is_newest_first = directions[at] }
  }

  // The same goes for the kind of account, so that the verified balances are compared too.
  if report_of(workbook).findings.any(it => it.asks_account()) { workbook.account = :bank }

  report = report_of(workbook)
  truth = days[..covered].flatten()

  // A day that adds up to nothing could have happened twice, and the page asks. Meanwhile it keeps
  // each statement's rows, so that three of them are pieces of the table's day.
  if report.findings.any(it => it.remedies is [:choose_overlap(_)]) {
    expect report.findings.all(it => it.kind == :question or it.unchecked_day is not none)
    expect report.entries.size >= truth.size
    return
  }

  expect report.findings.all(it => it.kind == :question)
  expect report.entries.map(it => (it.date, it.description, it.amount()))
    == truth.map(it => (it.date, "{it.kind} {it.payee}", it.move.abs()))
  for at, entry in report.entries {
    expect entry.in_or_out is not none or entry.net() == truth[at].move
    expect entry.status != :verified or entry.balance?.units == truth[at].balance
  }
}

type Piece = Int where 0 <= it <= 43

const pieces: List<Text> = [
  "\n",
  "\n",
  "\n",
  "\n",
  "\n2 Mar",
  "\n2 Mar",
  "\n3 Mar 2026",
  "\n29/02",
  "\n31.12.99",
  "\n01/02",
  "\t",
  "CAFE",
  "CAFE",
  "Total",
  "é€",
  "3.50",
  "3.50",
  "3.50",
  "7.00",
  "0.00",
  "-3.50",
  "999,999,999,999.99",
  "1",
  "CR",
  "[in]",
  "[skip]",
  "\nOpening balance",
  "\nClosing balance",
  "\nBalance",
  "to",
  "1 Jan 2026",
  "\nStatement",
  "\nTotal",
  "\nDeposits\n",
  "\n2 Mar CAFE",
  "\nStatement date 30 April 2026",
  "\nFebruary 2026",
  "\n3 Mar 2026 Balance forward",
  "\n02 Mar\n",
  "\nMONEY IN",
  "*",
  "-500",
  "3,50",
  "-1 200,00",
]

fn texts_of(pastes: [List<Piece>]) -> List<Text> {
  pastes.first_items(3).map(paste => paste.map(at => pieces[at]).join(" "))
}

test "whatever is pasted, each transaction is in the table once" (pastes: List<List<Piece>>) {
  texts = texts_of(pastes)
  report = report_of(workbook_of(texts))
  read = report.readings.list.flat_map(it => it.rows.map(row => wording.line(row.place())))
  expect report.entries.flat_map(it => it.sources.map(wording.line)).sorted() == read.sorted()

  // Nothing is left unverified without a word, and every finding points at lines that exist.
  expect report.findings.size > 0 or report.entries.all(it => it.status == :verified)
  for place in report.findings.flat_map(it => it.pinned()) {
    expect 1 <= place.line <= texts[place.statement - 1].count("\n") + 1
  }

  _ = timeline_of(report)
}

// The claims begin at the rows and balances that were read. This goes back to the lines, as the
// page tags them.
test "every line that's tagged as a transaction or a balance is used as one" (
  pastes: List<List<Piece>>,
) {
  report = report_of(workbook_of(texts_of(pastes)))
  var transactions = List<Text>(), balances = List<Text>()
  for reading in report.readings.list {
    for at, line in reading.lines {
      name = "{name_of(reading.id)}{at + 1}"
      is_transaction = reading.roles[at] == :transaction
      if is_transaction { transactions.push(name) }
      if reading.roles[at] == :balance or (is_transaction and line.figures.size > 1) {
        balances.push(name)
      }
    }
  }

  expect report.entries.flat_map(it => it.sources.map(wording.line)).sorted()
    == transactions.sorted()
  closings = (report.stretches + report.aside).filter_map(it => it.closing)
  expect Set.of(closings.map(it => wording.line(it.place))) == Set.of(balances)
}

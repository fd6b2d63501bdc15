// The balances that can't go on the table's rows are still checked.
import ../helpers { outline, workbook_of }
import ./printer { Fact, Habits, in_march, print, with_balances }
import ./report { report_of }

// Both list the 2nd of March, which has a shop, a friend and a refund, in different orders.
const printed = """
  Opening balance 100.00
  1 Mar 2026 BUS 1.00 99.00
  2 Mar 2026 SHOP 5.00 94.00
  FRIEND 7.00 87.00
  REFUND 12.00 99.00
  3 Mar 2026 BUS 1.00 98.00
  """

const online = """
  1 Mar 2026 BUS 1.00 99.00
  2 Mar 2026 REFUND 12.00 111.00
  SHOP 5.00 106.00
  FRIEND 7.00 99.00
  3 Mar 2026 BUS 1.00 98.00
  """

expect outline([printed, online]) == []

test "a miscopied balance is a difference, though its day is listed in another order" {
  texts: List<Text> = [printed, online.replace("106.00", "160.00")]
  expect outline(texts) == [
    "difference: At best, 44.00 is unexplained at B2 B3",
    "difference: At best, 54.00 is unexplained at B3 B4",
  ]
  expect report_of(workbook_of(texts)).entries.map(it => it.note)
    == ["", "At best, 44.00 is unexplained.", "At best, 54.00 is unexplained.", "", ""]
}

test "so is a day that adds up in each order, but with other signs" {
  reversed = online.replace("111.00", "87.00").replace("106.00", "92.00")
  expect outline([printed, reversed]) == [
    "question: The statements disagree about which way these went at A3 A4 A5",
    "difference: 24.00 is unexplained at B1 B2",
    "difference: 10.00 is unexplained at B2 B3",
    "difference: 14.00 is unexplained at B3 B4",
  ]
}

test "and so is an answer that such a day's balances rule out" {
  daily = printed.replace(" 94.00", "").replace(" 87.00", "")
  expect outline([daily, online]) == ["question: Which way did these go? at B1 A5"]
  expect outline([daily.replace("SHOP 5.00", "SHOP 5.00 [out]"), online]) == []
  expect outline([daily.replace("SHOP 5.00", "SHOP 5.00 [in]"), online]) == [
    "question: The statements disagree about which way these went at A4 A5",
    "difference: 24.00 is unexplained at B1 B2",
    "difference: 10.00 is unexplained at B2 B3",
    "difference: 14.00 is unexplained at B3 B4",
  ]
}

test "a statement whose only balance is inside such a day doesn't get the all-clear" {
  bare = "1 Mar 2026 BUS 1.00\n2 Mar 2026 REFUND 12.00\nSHOP 5.00 160.00\nFRIEND 7.00\n3 Mar 2026 BUS 1.00"
  expect outline([printed, bare])
    == ["warning: Statement B’s balances can’t be checked against the table at B3"]
  expect outline([printed, "{bare.replace("160", "106")} 98.00"]) == []
}

type Slot = Int where 0 <= it < 12

// Four days of three transactions. Each of `swaps` changes places with the first of its day.
fn four_days(swaps: [Slot]) -> List<Fact> {
  var order = List.filled_by(12, at => at)
  for at in swaps { order.swap(at, at - at % 3) }

  facts = order.map(at => {
    move = (if at % 4 == 1 { 100 } else { -100 }) * 2.pow(at)
    Fact { date: in_march(13 + at / 3), kind: "TRANSFER", payee: "R OKAFOR", move }
  })

  with_balances(facts, 1_000_000)
}

test "days in any order join up, and a cent out in any one balance is a difference" (
  swaps: List<Slot>,
  wrong: Slot,
  habits: Habits,
) {
  first = print(four_days([]), habits)
  each_row = Habits { ..habits, has_daily_balances: false }
  var facts = four_days(swaps)
  report = report_of(workbook_of([first, print(facts, each_row)]))
  expect report.findings == []
  expect report.entries.map(it => (it.net(), it.balance?.units, it.sources.size))
    == four_days([]).map(it => (it.move, some(it.balance), 2))

  facts[wrong].balance += 1
  expect report_of(workbook_of([first, print(facts, each_row)])).findings.any(it => {
    it.kind == :difference and it.places.any(place => place.statement == 2)
  })
}

const nothing_in_a = "warning: No transactions were found in statement A at A1"

test "a statement with no transactions has to close where it opened" {
  expect outline(["Opening balance 420.00\nClosing balance 470.00"])
    == ["difference: 50.00 is unexplained at A1 A2", nothing_in_a]
  expect outline(["Closing balance 470.00\nOpening balance 420.00"])
    == ["difference: 50.00 is unexplained at A2 A1", nothing_in_a]
  expect outline(["Opening balance 420.00\nClosing balance 420.00"]) == [nothing_in_a]
}

fn quiet(month: Str, opening: Str, closing: Str) -> Text {
  "1 {month} 2026 to 28 {month} 2026\nOpening balance {opening}\nClosing balance {closing}"
}

// Leaves out the warnings that there are no transactions.
fn faults(texts: [Text]) -> List<Text> {
  outline(texts).filter(it => not it.starts_with("warning"))
}

const march = "1 Mar 2026 to 31 Mar 2026\nOpening balance 100.00\n2 Mar CAFE 3.50 96.50"
const may = "1 May 2026 to 31 May 2026\nOpening balance 96.50\n2 May BUS 2.00 94.50"

test "a quiet month has to meet the statements on each side of it" {
  expect faults([may, quiet("Apr", "96.50", "96.50"), march]) == []
  expect faults([march, quiet("Apr", "90.00", "90.00"), may]) == [
    "gap: 6.50 is unaccounted for between A and B at A3 B2",
    "gap: 6.50 is unaccounted for between B and C at B3 C2",
  ]
  expect faults([march, quiet("Apr", "90.00", "90.00")])
    == ["gap: 6.50 is unaccounted for between A and B at A3 B2"]
  expect faults([march, quiet("Feb", "100.00", "100.00"), quiet("Jan", "99.00", "99.00")])
    == ["gap: 1.00 is unaccounted for between C and B at C3 B2"]
}

test "what a month's unread transactions moved is reported once, and in that month" {
  expect faults([
    march,
    quiet("Apr", "96.50", "46.50"),
    may.replace("96.50", "46.50").replace("94", "44"),
  ]) == ["difference: 50.00 is unexplained at B2 B3"]
}

test "a summary of days that have transactions is only checked by itself" {
  expect faults([march, quiet("Mar", "100.00", "96.50")])
    == ["difference: 3.50 is unexplained at B2 B3"]
  expect report_of(workbook_of([march, quiet("Mar", "100.00", "96.50")])).totals().verified == 1
}

test "so is a statement whose first or last day has another's transaction" {
  for day in ["1", "28"] {
    one = "Opening balance 100.00\n{day} Apr 2026 CAFE 3.50 96.50"
    expect faults([one, quiet("Apr", "50.00", "50.00")]) == []
  }
}

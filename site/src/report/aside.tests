// The balances that can't go on the table's rows are still checked.
import time { Date }

import ../helpers { outline, workbook_of }
import ./printer { Fact, Habits, print }
import ./report { report_of }

// Both list the 2nd of March, which has a shop, a friend and a refund, in different orders.
const printed = """
  Opening balance 100.00
  1 Mar 2026 BUS 1.00 99.00
  2 Mar 2026 SHOP 5.00 94.00
  FRIEND 7.00 87.00
  REFUND 12.00 99.00
  3 Mar 2026 BUS 1.00 98.00
  """

const online = """
  1 Mar 2026 BUS 1.00 99.00
  2 Mar 2026 REFUND 12.00 111.00
  SHOP 5.00 106.00
  FRIEND 7.00 99.00
  3 Mar 2026 BUS 1.00 98.00
  """

expect outline([printed, online]) == []

test "a miscopied balance is a difference, though its day is listed in another order" {
  texts: List<Text> = [printed, online.replace("106.00", "160.00")]
  expect outline(texts) == [
    "difference: At best, 44.00 is unexplained at B2 B3",
    "difference: At best, 54.00 is unexplained at B3 B4",
  ]
  expect report_of(workbook_of(texts)).entries.map(it => it.note)
    == ["", "At best, 44.00 is unexplained.", "At best, 54.00 is unexplained.", "", ""]
}

test "so is a day that adds up in each order, but with other signs" {
  reversed = online.replace("111.00", "87.00").replace("106.00", "92.00")
  expect outline([printed, reversed]) == [
    "difference: 24.00 is unexplained at B1 B2",
    "difference: 10.00 is unexplained at B2 B3",
    "difference: 14.00 is unexplained at B3 B4",
  ]
}

test "and so is an answer that such a day's balances rule out" {
  daily = printed.replace(" 94.00", "").replace(" 87.00", "")
  expect outline([daily, online]) == ["question: Which way did these go? at B1 A5"]
  expect outline([daily.replace("SHOP 5.00", "SHOP 5.00 [out]"), online]) == []
  expect outline([daily.replace("SHOP 5.00", "SHOP 5.00 [in]"), online]).size == 3
}

type Slot = Int where 0 <= it < 12

// Four days of three transactions. Each of `swaps` changes places with the first of its day.
fn history(swaps: [Slot]) -> List<Fact> {
  var order = List.filled_by(12, at => at)
  for at in swaps { order.swap(at, at - at % 3) }

  var facts = List<Fact>(), balance = 1_000_000
  for at in order {
    move = (if at % 4 == 1 { 100 } else { -100 }) * 2.pow(at)
    balance += move
    date = Date { year: 2026, month: 3, day: 13 + at / 3 }
    facts.push(Fact { date, kind: "TRANSFER", payee: "R OKAFOR", move, balance })
  }

  facts
}

test "days in any order join up, and a cent out in any one balance is a difference" (
  swaps: List<Slot>,
  wrong: Slot,
  habits: Habits,
) {
  first = print(history([]), habits)
  each_row = Habits { ..habits, has_daily_balances: false }
  var facts = history(swaps)
  report = report_of(workbook_of([first, print(facts, each_row)]))
  expect report.findings == []
  expect report.entries.map(it => (it.net(), it.balance?.units, it.sources.size))
    == history([]).map(it => (it.move, some(it.balance), 2))

  facts[wrong].balance += 1
  expect report_of(workbook_of([first, print(facts, each_row)])).findings.any(it => {
    it.kind == :difference and it.places.any(place => place.statement == 2)
  })
}

// Anything may have happened on days that no statement covers, so a sum across them proves no sign.
import ../helpers { outline, table_of, today }
import ../ledger/row { Place }
import ./report { report_of }
import ./scraps { Held, Scrap, workbook_from }

const january = """
  Statement period 1 January 2026 to 31 January 2026
  Opening balance 120.00
  5 Jan SHOP 20.00 100.00
  """

const march = """
  Statement period 1 March 2026 to 31 March 2026
  5 Mar CAFE 10.00 110.00
  6 Mar BUS 2.00 108.00
  """

const february_gap = "gap: No statement covers 1–28 Feb 2026"

test "January's last balance doesn't say which way March's first coffee went" {
  expect table_of([january, march]) == [
    "2026-01-05 SHOP −20.00 100.00 verified A3",
    "2026-03-05 CAFE ±10.00 110.00 question B2",
    "2026-03-06 BUS −2.00 108.00 verified B3",
  ]
  expect outline([january, march])
    == ["question: Which way did this go? at A3 B2", "{february_gap} at A3 B2"]
}

// The scraps are in March. Returns each row's lines and sign, once there's a January and a May too.
fn signs_between(scraps: [Scrap], before: Int, after: Int) -> List<(List<Place>, Int)> {
  var workbook = workbook_from(scraps)
  _ = workbook.add("5 Jan 2026 SHOP 1.00 {before}.00", today)
  _ = workbook.add("Opening balance {after}.00\n25 May 2026 SHOP 1.00", today)
  report_of(workbook).entries.map(it => (it.sources, it.net()))
}

test "whatever the balances beyond missing days are, every row has the same sign" (
  scraps: List<Scrap>,
  before: Held,
  after: Held,
) {
  expect signs_between(scraps, before, after) == signs_between(scraps, 100, 900)
}

// Statements that are drawn apart seldom begin on one day.
test "nor do they choose how two statements meet, which would give signs too" (
  drawn: (Scrap, Scrap),
  before: Held,
) {
  var scraps = [drawn.0, drawn.1]
  for edit scrap in scraps {
    scrap.purchases.truncate(2)
    for edit purchase in scrap.purchases { purchase.day = 13 }
  }

  expect signs_between(scraps, before, 900) == signs_between(scraps, 100, 900)
}

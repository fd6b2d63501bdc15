// Anything may have happened on days that no statement covers, so a sum across them proves no sign.
import ../helpers { outline, table_of, today }
import ../ledger/row { Place }
import ./report { report_of }
import ./scraps { Held, Scrap, workbook_from }

const january = """
  Statement period 1 January 2026 to 31 January 2026
  Opening balance 120.00
  5 Jan SHOP 20.00 100.00
  """

const march = """
  Statement period 1 March 2026 to 31 March 2026
  5 Mar CAFE 10.00 110.00
  6 Mar BUS 2.00 108.00
  """

const february_gap = "gap: No statement covers 1–28 Feb 2026"

test "January's last balance doesn't say which way March's first coffee went" {
  expect table_of([january, march]) == [
    "2026-01-05 SHOP −20.00 100.00 verified A3",
    "2026-03-05 CAFE ±10.00 110.00 question B2",
    "2026-03-06 BUS −2.00 108.00 verified B3",
  ]
  expect outline([january, march])
    == ["question: Which way did this go? at A3 B2", "{february_gap} at A3 B2"]
}

test "once the sign is given, the stretch is verified if it adds up" {
  (came_in, went_out) =
    (march.replace("110.00", "110.00 [in]"), march.replace("110.00", "110.00 [out]"))
  expect outline([january, came_in]) == ["{february_gap} at A3 B2"]
  expect table_of([january, came_in])[1] == "2026-03-05 CAFE 10.00 110.00 verified B2"
  expect outline([january, went_out]) == ["gap: 20.00 is unaccounted for between A and B at A3 B2"]
}

test "one that can't add up with any sign isn't asked about" {
  expect outline([january, march.replace("CAFE 10.00", "CAFE 9.00")])
    == ["gap: At best, 1.00 is unaccounted for between A and B at A3 B2"]
}

test "with no days missing, the earlier statement's balance settles the sign" {
  february =
    march.replace("31 March", "28 March").replace("March", "February").replace("Mar", "Feb")
  expect outline([january, february]) == []
  expect table_of([january, february])[1] == "2026-02-05 CAFE 10.00 110.00 verified B2"

  // A statement with no transactions covers its days too, and has its own side of a gap.
  quiet = "1 Feb 2026 to 28 Feb 2026\nOpening balance 100.00\nClosing balance 100.00"
  expect table_of([january, quiet, march])[1] == "2026-03-05 CAFE 10.00 110.00 verified C2"
  expect table_of([january, quiet.replace("1 Feb", "20 Feb"), march])[1].contains("verified")
  expect table_of([january, quiet.replace("28 Feb", "20 Feb"), march])[1].contains("question")
}

test "each lost sign is asked for, on either side of the gap" {
  before = january.replace(" 100.00", "")
  opened = "1 Mar 2026 to 31 Mar 2026\nOpening balance 140.00\n5 Mar CAFE 10.00 130.00\n6 Mar BUS 2.00 128.00"
  expect table_of([before, opened]) == [
    "2026-01-05 SHOP ±20.00 _ question A3",
    "2026-03-05 CAFE −10.00 130.00 verified B3",
    "2026-03-06 BUS −2.00 128.00 verified B4",
  ]
  expect outline([before, opened])[0] == "question: Which way did this go? at A2 B2"

  // One answer leaves just one choice for the other, which is still asked.
  expect outline([before, march])[0] == "question: Which way did these go? at A2 B2"
  expect table_of(["{before} [out]", march])[1] == "2026-03-05 CAFE ±10.00 110.00 question B2"
}

test "January's balance doesn't put two pieces of a day in order" {
  expect outline([january, "5 Mar 2026 CAFE 10.00 110.00", "5 Mar 2026 BUS 10.00 120.00"])[0]
    .starts_with("question: How does statement C meet the others?")
}

// The scraps are in March. Returns each row's lines and sign, once there's a January and a May too.
fn signs_between(scraps: [Scrap], before: Int, after: Int) -> List<(List<Place>, Int)> {
  var workbook = workbook_from(scraps)
  _ = workbook.add("5 Jan 2026 SHOP 1.00 {before}.00", today)
  _ = workbook.add("Opening balance {after}.00\n25 May 2026 SHOP 1.00", today)
  report_of(workbook).entries.map(it => (it.sources, it.net()))
}

test "whatever the balances beyond missing days are, every row has the same sign" (
  scraps: List<Scrap>,
  before: Held,
  after: Held,
) {
  expect signs_between(scraps, before, after) == signs_between(scraps, 100, 900)
}

// Statements that are drawn apart seldom begin on one day.
test "nor do they choose how two statements meet, which would give signs too" (
  drawn: (Scrap, Scrap),
  before: Held,
) {
  var scraps = [drawn.0, drawn.1]
  for edit scrap in scraps {
    scrap.purchases.truncate(2)
    for edit purchase in scrap.purchases { purchase.day = 13 }
  }

  expect signs_between(scraps, before, 900) == signs_between(scraps, 100, 900)
}

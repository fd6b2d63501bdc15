// Anything may have happened on days that no statement covers, so a sum across them proves no sign.
import ../helpers { outline, table_of }

const january = """
  Statement period 1 January 2026 to 31 January 2026
  Opening balance 120.00
  5 Jan SHOP 20.00 100.00
  """

const march = """
  Statement period 1 March 2026 to 31 March 2026
  5 Mar CAFE 10.00 110.00
  6 Mar BUS 2.00 108.00
  """

const february_gap = "gap: No statement covers 1–28 Feb 2026"

test "January's last balance doesn't say which way March's first coffee went" {
  expect table_of([january, march]) == [
    "2026-01-05 SHOP −20.00 100.00 verified A3",
    "2026-03-05 CAFE ±10.00 110.00 question B2",
    "2026-03-06 BUS −2.00 108.00 verified B3",
  ]
  expect outline([january, march])
    == ["question: Which way did this go? at A3 B2", "{february_gap} at A3 B2"]
}

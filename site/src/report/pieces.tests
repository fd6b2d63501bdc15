// Statements are joined one at a time, so three pieces of one day can be joined wrongly.
import ../helpers { outline, table_of }
import ./fixtures { statuses }

fn piece(opening: Str, lines: Str, closing: Str) -> Text {
  """
    Statement period 19 November 2025 to 19 November 2025
    Opening balance {opening}
    {lines}
    Closing balance {closing}
    """
}

const transfer = piece("503.40", "19 Nov TRANSFER 3.40 500.00", "500.00")
const refund = piece("500.00", "19 Nov REFUND 3.40 503.40", "503.40")

const whole =
  piece("500.00", "19 Nov REFUND 3.40\n19 Nov TRANSFER 3.40\n19 Nov TRANSFER 3.40 496.60", "496.60")

const warning = "warning: 19 Nov 2025 may be joined wrongly"

test "three pieces of a day don't get the all-clear with an extra transfer" {
  expect outline([transfer, refund, whole]) == ["{warning} at A3 B3 C3"]
  expect table_of([transfer, refund, whole]).all(it => it.contains("unchecked"))
}

test "the whole day needs no warning, however often it's pasted" {
  for texts in [[whole].list(), [whole, whole, whole].list()] {
    expect table_of(texts).size == 3
    expect outline(texts).all(it => not it.starts_with("warning"))
  }
}

// The second of March has two coffees and a bus fare, and its last balance is on the third.
const days = """
  Opening balance 100.00
  1 Mar 2026 TEA 1.00 99.00
  2 Mar 2026 CAFE 3.50 95.50
  2 Mar 2026 CAFE 3.50 92.00
  2 Mar 2026 BUS 2.00
  3 Mar 2026 PAY 10.00 100.00
  """

const start = "Opening balance 100.00\n1 Mar 2026 TEA 1.00 99.00\n2 Mar 2026 CAFE 3.50 95.50"
const end = "3 Mar 2026 PAY 10.00 100.00\n2 Mar 2026 BUS 2.00\n2 Mar 2026 CAFE 3.50 92.00"

test "only that day's rows are unchecked, and the warning is on each statement's top line for it" {
  expect outline([days, start, end]) == ["warning: 2 Mar 2026 may be joined wrongly at A3 B3 C2"]
  expect statuses([days, start, end]) == "verified unchecked unchecked unchecked verified"
}

test "a row of that day that's a difference stays one" {
  expect statuses([days, start, end].map(it => it.replace("BUS 2.00", "BUS 2.50")))
    == "verified unchecked unchecked difference difference"
}

test "it takes three statements, two that lack a row, and two equal amounts" {
  expect outline([start, end]) == []
  expect outline([days, days, end]) == []
  expect outline(
    [days, start, end].map(it => it.replace("3.50 92.00", "4.50 91.00").replace("PAY 10", "PAY 11"))
  ) == []
}

test "three copies of a day that adds up to nothing are pieces while their overlap is in question" {
  day = piece("500.00", "19 Nov REFUND 3.40 503.40\n19 Nov SHOP 3.40 500.00", "500.00")
  found = outline([day, day, day])
  expect found[0].starts_with("question: How does statement B meet the others?")
  expect found.last() == "{warning} at A3 B3 C3"
}

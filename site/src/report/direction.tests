// A statement that's read the wrong way up can add up just as well, with every sign reversed.
import ../helpers { outline, table_of }

test "the balances round one day's transactions can say that the newest is at the top" {
  for (top, foot) in [
    ("Balance carried forward", "Balance brought forward"),
    ("31 Mar 2026 Balance", "1 Mar 2026 Balance"),
    ("Balance on 31 March 2026", "Balance on 1 March 2026"),
  ] {
    expect table_of(["{top} 96.50\n3 Mar 2026 CAFE 3.50\n{foot} 100.00"])
      == ["2026-03-03 CAFE −3.50 96.50 verified A2"]
  }
}

test "the balance that's brought forward at the foot comes before the row above it" {
  text = "Carried forward 94.50\n4 Mar 2026 BUS 2.00\n3 Mar 2026 CAFE 3.50\nBrought forward 100.00"
  expect outline([text]) == []
}

test "one late entry doesn't turn a statement round against its balances" {
  text = "Opening balance 100.00\n3 Mar 2026 CAFE 5.00 95.00\n2 Mar 2026 CAFE 5.00 90.00"
  expect outline([text]) == ["question: Which way does statement A run? at A2 A3"]
}

// Two statements can each add up, and yet give one transaction opposite signs.
import ../helpers { outline, table_of }

const printed = """
  Opening balance 100.00
  1 Mar 2026 TEA 1.00 99.00
  2 Mar 2026 CAFE 3.50 95.50
  3 Mar 2026 BUS 2.00 93.50
  """

const online = "Opening balance 92.00\n2 Mar 2026 CAFE 3.50 95.50\n3 Mar 2026 BUS 2.00 93.50"

test "the page asks if one statement's balances say in, and another's say out" {
  expect table_of([printed, online]) == [
    "2026-03-01 TEA −1.00 99.00 verified A2",
    "2026-03-02 CAFE 3.50 95.50 question A3+B2",
    "2026-03-03 BUS −2.00 93.50 verified A4+B3",
  ]
  expect outline([printed, online]) == [
    "question: The statements disagree about which way this went at A3",
    "difference: 7.00 is unexplained at A2 B1",
  ]
}

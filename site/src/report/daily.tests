// A table of daily balances, on statements that aren't grouped.
import ../helpers { outline, table_of, workbook_of }
import ./fixtures { march_period }
import ./report { report_of }

const top = """
  Statement period 1 March 2026 to 31 March 2026
  Opening balance 500.00
  15 Mar ATM 20.00
  WITHDRAWALS
  16 Mar REFUND 20.00
  """

const settled: List<Text> = [
  "2026-03-15 ATM WITHDRAWALS −20.00 480.00 verified A3",
  "2026-03-16 REFUND 20.00 500.00 verified A5",
]

test "daily balances settle the signs, however their table is laid out" {
  for rest in [
    "Daily balances\n15 Mar 480.00\n16 Mar 500.00",
    "DAILY ENDING BALANCE\nDATE AMOUNT\n03/16 500.00\n03/15 $480.00",
    "Daily ledger balances\nDate Balance ($) Date Balance ($)\n1 Mar 500.00 16 Mar 500.00\n15 Mar 480.00 CR 31 Mar 500.00",
    "Balance by date\n15 Mar 26 GBP 480.00\nPage 2 of 2\n{march_period}\nTern Bank\n16 Mar 26 GBP 500.00",
    "Daily balance summary\nDate\nAmount\n15 Mar\n480.00\n16 Mar\n\n500.00",
  ] {
    expect table_of(["{top}\n{rest}"]) == settled and outline(["{top}\n{rest}"]) == []
  }
}

test "a difference between two of them names their days" {
  text = "{top}\nDaily balances\n15 Mar 480.00\n16 Mar 500.00\n20 Mar 503.00"
  expect outline([text]) == ["difference: 3.00 is unexplained at A8 A9"]
  expect report_of(workbook_of([text])).findings[0].detail
    .starts_with("The balance goes from 500.00 on 16 Mar 2026 to 503.00 on 20 Mar 2026.")
}

test "a line of the table can be left out, and one that's miscopied is pointed out" {
  text = "{top}\nDaily balances\n14 Mar 1.00 [skip]\n15 Mar 480.00\n16 Mar 500.00"
  expect table_of([text]) == settled and outline([text]) == []
  garbled = "{top}\nDaily balances\n15 Mar 480.00\n14 Mar 5O0.00 17 Mar 500.00\n16 Mar 500.00"
  expect table_of([garbled]) == settled
  expect outline([garbled]) == ["warning: 1 line has a date but no amount at A8"]
}

test "the table may come first, and ends where the transactions begin" {
  table = "{march_period}\nOpening balance 500.00\nDaily balances\n15 Mar 480.00\n16 Mar 500.00"
  expect table_of(["{table}\n15 Mar ATM 20.00\n16 Mar 20.00"])
    == ["2026-03-15 ATM −20.00 480.00 verified A6", "2026-03-16  20.00 500.00 verified A7"]
  expect table_of(["{table}\nDate Description Amount\n15 Mar 20.00\nATM\n16 Mar 20.00\nREFUND"])
    == ["2026-03-15 ATM −20.00 480.00 verified A7", "2026-03-16 REFUND 20.00 500.00 verified A9"]
}

test "the table is left out where transactions have balances beside them" {
  text = "{top} 500.00\nDaily balances\n15 Mar 1.00\n16 Mar 2.00"
  expect outline([text]) == ["question: Which way did these go? at A2 A5"]
  expect table_of([text]).size == 2
}

test "the rows go by date and then as printed, with no question or warning about their order" {
  text = """
    Opening balance 100.00
    5 Feb 2026 TEA 1.00
    5 Feb 2026 BUS 2.00
    20 Dec CAFE 4.00
    Daily balances
    5 Feb 93.00 20 Dec 96.00
    """
  expect outline([text]) == []
  expect table_of([text]) == [
    "2025-12-20 CAFE −4.00 96.00 verified A4",
    "2026-02-05 TEA −1.00 95.00 verified A2",
    "2026-02-05 BUS −2.00 93.00 verified A3",
  ]
}

test "a daily balance's date counts like a transaction's" {
  start = "Opening balance 100.00\n03/03 TEA 1.00\nDaily balances"
  expect table_of(["{start}\n03/13/2021 99.00"]) == ["2021-03-03 TEA −1.00 99.00 verified A2"]
  expect outline(["{start}\n03/04/2021 99.00"])
    == ["question: Is 03/04 the 3rd of April, or March the 4th? at A4"]
  expect outline(["{start}\n04/31/2021 99.00"]) == ["warning: 1 date looks wrong at A4"]
}

test "so does its minus, or a dash before it" {
  start = "{march_period}\nOpening balance 10.00\n15 Mar ATM 20.00\nDaily balances"
  for balance in ["-10.00", "10.00 -", "10.00 DR", "- 10.00"] {
    expect table_of(["{start}\n15 Mar {balance} 16 Mar {balance}"])
      == ["2026-03-15 ATM −20.00 -10.00 verified A3"]
  }

  expect outline(["{start}\n15 Mar -10.00"], account: :card)
    == ["question: What does a minus mean on statement A? at A5"]
}

test "the table doesn't change how the transactions' lines are read" {
  text = "{march_period}\nOpening balance 500.00\n15 Mar 26 16 Mar 26 ATM 20.00\nDaily balances\n13 Mar 500.00\n14 Mar 500.00\n15 Mar 480.00"
  expect table_of([text.replace("\nDaily", "\n16 Mar 26 16 Mar 26 BUS 2.00\nDaily")])[0]
    == "2026-03-15 ATM −20.00 480.00 verified A3"
}

test "a balance that's carried forward is still checked, even if the dates move rows across it" {
  for (day, row, pins) in [("16", "A3", "A4 A8"), ("14", "A5", "A4 A6")] {
    text = "{march_period}\nBrought forward 500.00\n15 Mar ATM 20.00\nCarried forward 480.00\n{day} Mar BUS 2.00\nCarried forward 478.00\nDaily balances\n17 Mar 478.00"
    expect outline([text]) == [] and table_of([text])[0].ends_with("verified {row}")
    expect outline([text.replace("480.00", "481.00")]).map(it => it.last_bytes(5))
      == ["A2 A4", pins]
  }
}

test "with no transactions, they all have to be the same" {
  expect outline([
    "Opening balance 5.00\nClosing balance 5.00\nDaily balances\n2 Jan 6.00\n30 Dec 5.00",
  ])
    == [
      "difference: 1.00 is unexplained at A5 A4",
      "difference: 1.00 is unexplained at A4 A2",
      "warning: No transactions were found in statement A at A1",
    ]
}

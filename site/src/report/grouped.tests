// Statements that list each kind of transaction in a section of its own.
import ../helpers { outline, table_of, workbook_of }
import ../reading/account { Account }
import ../reading/reading { read_all }
import ./fixtures { march_heading, march_period }

pub const harbor = """
  First Harbor Bank
  March 1, 2026 through March 31, 2026
  Beginning Balance $1,000.00
  Ending Balance $2,233.50
  DEPOSITS AND ADDITIONS
  DATE DESCRIPTION AMOUNT
  03/02 Acme Payroll 900.00
  03/16 Acme Payroll 900.00
  Total Deposits and Additions $1,800.00
  ATM & DEBIT CARD WITHDRAWALS
  03/03 Corner Cafe 4.50
  03/18 Grocer 62.00
  Total ATM & Debit Card Withdrawals $66.50
  ELECTRONIC WITHDRAWALS
  03/05 Rent 500.00
  Total Electronic Withdrawals $500.00
  DAILY ENDING BALANCE
  DATE AMOUNT
  03/02 1,900.00
  03/03 1,895.50
  03/05 1,395.50
  03/16 2,295.50
  03/18 2,233.50
  """

pub const two_pages = """
  {march_heading}
  Deposits
  20 Mar REFUND 3.40
  Withdrawals
  14 Mar CAFE 3.40
  Page 2 of 2
  Withdrawals (continued)
  14 Mar CAFE 3.40
  Total withdrawals 6.80
  Closing balance 96.60
  """

// Returns each row's description and amount, with no balances to settle a sign.
pub fn moves(body: Str, account: Account = :bank) -> List<Text> {
  table_of(["{march_period}\n{body}"], account: account).map(it => it[11..].cut_text(" _ ").0)
}

fn is_grouped(body: Str) -> Bool {
  not read_all(workbook_of(["{march_period}\n{body}"])).list[0].sections.is_empty()
}

test "sections become one table in date order, with or without the daily balances" {
  for text in [harbor, Text(harbor.cut_text("\nDAILY").0)] {
    expect outline([text]) == []
    expect table_of([text]) == [
      "2026-03-02 Acme Payroll 900.00 1900.00 verified A7",
      "2026-03-03 Corner Cafe −4.50 1895.50 verified A11",
      "2026-03-05 Rent −500.00 1395.50 verified A15",
      "2026-03-16 Acme Payroll 900.00 2295.50 verified A8",
      "2026-03-18 Grocer −62.00 2233.50 verified A12",
    ]
  }
}

test "a heading that's repeated on a new page continues its section" {
  expect outline([two_pages]) == []
  expect table_of([two_pages]) == [
    "2026-03-14 CAFE −3.40 96.60 verified A6",
    "2026-03-14 CAFE −3.40 93.20 verified A9",
    "2026-03-20 REFUND 3.40 96.60 verified A4",
  ]
}

test "each kind has its direction, and a heading that names both gives no sign" {
  for (heading, on_bank, on_card) in [
    ("Deposits/Credits", "1.00", "1.00"),
    ("OTHER ADDITIONS:", "1.00", "1.00"),
    ("Other subtractions", "−1.00", "−1.00"),
    ("Cheques and other debits", "−1.00", "−1.00"),
    ("Purchases and adjustments", "−1.00", "−1.00"),
    ("Fees charged", "−1.00", "−1.00"),
    ("Interest Charged", "−1.00", "−1.00"),
    ("Payments", "−1.00", "1.00"),
    ("Payments and other credits", "±1.00", "1.00"),
    ("Deposits and withdrawals", "±1.00", "±1.00"),
    ("Deposits\n\nWithdrawals", "±1.00", "±1.00"),
    ("Withdrawals and other subtractions\nATM withdrawals", "−1.00", "−1.00"),
  ] {
    body = "{heading}\n13 Mar X 1.00\nTotal 1.00"
    expect is_grouped(body) and moves(body) == ["X {on_bank}"]
    expect moves(body, account: :card) == ["X {on_card}"]
  }
}

test "a printed sign or an answer outranks the heading" {
  expect moves(
    "Fees\n13 Mar A 1.00 CR\n13 Mar B 2.00 [in]\n13 Mar C 3.00\nDeposits\n13 Mar D -4.00"
  ) == ["A 1.00", "B 2.00", "C −3.00", "D −4.00"]
}

test "it takes a heading above, another or a total below, and no running balance" {
  expect is_grouped("Deposits\n13 Mar A 1.00\nFees")
  for body in [
    "13 Mar A 1.00\nDeposits\n14 Mar B 1.00\nTotal 1.00",
    "13 Mar AMAZON\nPAYMENTS 1.00\nDeposits\n14 Mar B 1.00\nTotal 1.00",
    "Deposits\n13 Mar A 1.00",
    "Deposits\n13 Mar A 1.00\nPage 2\nDeposits (continued)\n14 Mar B 1.00",
    "Deposits\n13 Mar A 1.00\nFees\n14 Mar B 1.00 5.00",
    "Deposits\nTotal 0.00\n13 Mar A 1.00\nFees",
    "ACME PAYMENTS\n13 Mar A 1.00\nTotal 1.00",
    "PURCHASE 4412\n13 Mar A 1.00\nTotal 1.00",
    "Deposits [skip]\n13 Mar A 1.00\nTotal 1.00",
    "13 Mar\nPURCHASE\nCAFE\n1.00\n14 Mar\nDEPOSITS\nACME\n2.00\nTotal 1.00",
  ] {
    expect not is_grouped(body)
  }
}

test "a description goes on over several lines, but not into a heading or a total" {
  expect moves(
    "Deposits\n13 Mar ACME 1.00\nSALARY\nFees\n14 Mar ATM 2.00\nLEEDS\nTotal fees 2.00\nThank you"
  ) == ["ACME SALARY 1.00", "ATM LEEDS −2.00"]
  expect moves(
    "Debits\n13 Mar\nPURCHASE\nCAFE\n1.00\nTotal debits\n1.00\nCredits\n14 Mar ACME\nPage 2\nCredits\nSALARY 2.00"
  ) == ["PURCHASE CAFE −1.00", "ACME SALARY 2.00"]
}

test "a row takes no date or amount from another section" {
  text = "{march_period}\nDeposits\n12 Mar A 1.00\n13 Mar B\nTotal deposits 1.00\nFees\nC 2.00\n14 Mar D 3.00"
  expect table_of([text]).map(it => it.last_bytes(2)) == ["A3", "A8"]
  expect outline([text])[..2] == [
    "warning: 1 line has a date but no amount at A4",
    "warning: 1 line has an amount but no date at A7",
  ]
}

test "a summary is left out with no warning, wherever it is" {
  summary = "Checks -500.00\nService fees\n-12.00\nTotal checks 500.00\nInterest paid 0.00"
  rows = "Deposits\n13 Mar A 1.00\nFees\n14 Mar B 3.00"
  (opening, closing) = ("{march_period}\nOpening balance 5.00", "Closing balance 3.00")
  for text in [
    "{opening}\n{summary}\n{closing}\n{rows}",
    "31 March 2026\n{summary}\n{rows}\n{closing}\nOpening balance 5.00",
    "{opening}\n{rows}\nTotal 3.00\n{summary}\n{closing}",
    "{opening}\n{rows}\nAccount summary\n{summary}\n{closing}",
    "{opening}\n{rows}\n{closing}\n{summary}",
    "{opening}\n{rows}\nChecks -500.00\nService fees -12.00\n{closing}",
  ] {
    expect outline([text]) == [] and table_of([text]).size == 2
  }
}

test "a row with no date of its own may be all bank wording" {
  expect moves("Fees\n13 Mar A 1.00\nATM fees 2.00\nPURCHASE 3.00\nTOTAL 4.00 [out]\nTotal 10.00")
    == ["A −1.00", "ATM fees −2.00", "PURCHASE −3.00", "TOTAL −4.00"]
}

test "a balance that's brought forward opens it, though its sections' dates run backward" {
  text = two_pages.replace("Opening balance", "Balance brought forward")
  expect outline([text]) == [] and table_of([text]) == table_of([two_pages])
}

pub const card = """
  Statement period 1 March 2026 to 31 March 2026
  Previous balance 410.00
  New balance 65.95
  PAYMENTS AND OTHER CREDITS
  13 Mar Payment Thank You 410.00
  PURCHASE
  2 Mar CAFE 4.75
  24 Mar GROCER 61.20
  """

fn questions(text: Text, account: Account? = none) -> List<Text> {
  outline([text], account).filter_map(it => it.strip_prefix("question: ").map(rest => Text(rest)))
}

test "a statement that only adds up as a card's asks if it is one, at its first heading" {
  expect questions(card) == ["Is this a credit card? at A4"]
  expect table_of([card]).map(it => it.contains("verified")) == [false, false, false]
  expect outline([card], account: :card) == []
  expect table_of([card], account: :card) == [
    "2026-03-02 CAFE −4.75 -414.75 verified A7",
    "2026-03-13 Payment Thank You 410.00 -4.75 verified A5",
    "2026-03-24 GROCER −61.20 -65.95 verified A8",
  ]
}

test "wording has the first say in where that's pinned, and an answer closes it" {
  expect questions(card.replace("New balance", "Credit limit 900.00\nNew balance"))
    == ["Is this a credit card? at A3"]
  expect questions(card, account: :bank) == []
}

test "it isn't asked if the statement adds up both ways, or neither" {
  expect questions(card.replace("65.95", "66.95")) == []
  expect outline([
    "{march_period}\nOpening balance 5.00\nCredits\n13 Mar A 1.00\nDebits\n14 Mar B 1.00\nClosing balance 5.00",
  ]) == []
}

test "it's asked of a card that puts a minus on spending" {
  text = card.replace("balance ", "balance -").replace(" AND OTHER CREDITS", "")
  expect questions(text) == ["Is this a credit card? at A4"]
  both = text.replace("4.75", "-4.75").replace("61.20", "-61.20")
  expect questions(both) == ["Is this a credit card? at A4"]
  expect questions(both, account: :card) == ["What does a minus mean on statement A? at A2"]
}

test "a line that just says Balance, under the last transaction, closes it" {
  text = "{march_period}\nOpening balance 100.00\nDeposits\n30 Mar PAY 20.00\nFees\n14 Mar ATM 10.00\nBalance 110.00"
  expect outline([text]) == []
  expect table_of([text])
    == ["2026-03-14 ATM −10.00 90.00 verified A6", "2026-03-30 PAY 20.00 110.00 verified A4"]
  expect not is_grouped("Deposits\n13 Mar A 1.00\nBalance 5.00\nFees\n14 Mar B 1.00\nBalance 4.00")
}

test "a Total with no figure, under a row that has no amount yet, isn't its amount" {
  expect outline(["{march_period}\n2 Mar CAFE\nTotal\nDeposits\n3 Mar PAY 1.00"]).size > 0
}

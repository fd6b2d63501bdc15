// Made-up statements in the shapes that real banks' copies take.
import ../helpers { outline, table_of }

test "an American checking statement" {
  text = """
    First Harbor Bank, N.A.
    P O Box 659754
    December 16, 2025 through January 15, 2026
    Account Number: 000000123456789
    CHECKING SUMMARY
    Beginning Balance $2,410.55
    Deposits and Additions 1,800.00
    ATM & Debit Card Withdrawals -54.12
    Electronic Withdrawals -120.00
    Fees -12.00
    Ending Balance $4,024.43
    TRANSACTION DETAIL
    DATE DESCRIPTION AMOUNT BALANCE
    Beginning Balance $2,410.55
    12/18 Card Purchase 12/17 Trader Bob's #552 Portland OR Card
    4412
    -54.12 2,356.43
    12/31 Acme Payroll PPD ID: 9111111101 1,800.00 4,156.43
    01/05 City Water Web ID: 2233 -120.00 4,036.43
    01/15 Monthly Service Fee -12.00 4,024.43
    Ending Balance $4,024.43
    Page 1 of 2
    IN CASE OF ERRORS OR QUESTIONS ABOUT YOUR ELECTRONIC FUNDS TRANSFERS: Call us at 1-800-555-0100
    """
  expect outline([text]) == []
  expect table_of([text]) == [
    "2025-12-18 Card Purchase 12/17 Trader Bob's #552 Portland OR Card 4412 −54.12 2356.43 verified A17",
    "2025-12-31 Acme Payroll PPD ID: 9111111101 1,800.00 4156.43 verified A18",
    "2026-01-05 City Water Web ID: 2233 −120.00 4036.43 verified A19",
    "2026-01-15 Monthly Service Fee −12.00 4024.43 verified A20",
  ]
}

test "a British statement with daily balances, which goes overdrawn" {
  text = """
    Your Statement
    Account Summary
    Opening Balance 40.10
    Payments In 500.00
    Payments Out 73.45
    Closing Balance 466.65
    Arranged Overdraft Limit 250.00
    12 March to 11 April 2026
    Date Payment type and details Paid out Paid in Balance
    11 Mar 26 BALANCE BROUGHT FORWARD . 40.10
    13 Mar 26 DD THAMES WATER 31.00
    ))) PRET A MANGER
    LONDON 4.95
    VIS INT'L 0012345678
    BOOKS PARIS
    EUR 43.00 @ 1.1467
    Visa Rate 37.50 33.35 D
    01 Apr 26 CR ACME LTD
    SALARY 500.00 466.65
    11 Apr 26 BALANCE CARRIED FORWARD 466.65
    Credit Interest Rates balance AER variable
    Arranged Overdraft interest 39.90%
    """
  expect outline([text]) == []
  expect table_of([text]) == [
    "2026-03-13 DD THAMES WATER −31.00 9.10 verified A11",
    "2026-03-13 ))) PRET A MANGER LONDON −4.95 4.15 verified A13",
    "2026-03-13 VIS INT'L 0012345678 BOOKS PARIS EUR 43.00 @ 1.1467 Visa Rate −37.50 -33.35 verified A17",
    "2026-04-01 CR ACME LTD SALARY 500.00 466.65 verified A19",
  ]
}

test "a credit card statement, with two dates a line and no running balance" {
  text = """
    Statement Closing Date 03/20/2026
    Payment Due Date 04/15/2026
    Minimum Payment Due $35.00
    Previous Balance $410.00
    Payments and Credits -$410.00
    Purchases +$131.48
    Fees Charged $0.00
    Interest Charged $0.00
    New Balance $131.48
    Credit Limit $5,000.00
    02/24 02/25 CORNER CAFE SEATTLE WA $4.75
    02/24 02/25 CORNER CAFE SEATTLE WA $4.75
    03/02 03/02 PAYMENT - THANK YOU -$410.00
    03/14 03/16 FELL OUTFITTERS $121.98
    Total fees charged in 2026 $0.00
    """
  expect outline([text]) == ["question: Is this a credit card? at A3"]
  expect outline([text], account: :card) == []
  expect table_of([text], account: :card) == [
    "2026-02-24 CORNER CAFE SEATTLE WA −4.75 -414.75 verified A11",
    "2026-02-24 CORNER CAFE SEATTLE WA −4.75 -419.50 verified A12",
    "2026-03-02 PAYMENT - THANK YOU 410.00 -9.50 verified A13",
    "2026-03-14 FELL OUTFITTERS −121.98 -131.48 verified A14",
  ]
}

test "rows from a spreadsheet, with a column lost and the zeros dropped" {
  text = "Date\tDetails\tAmount\tBalance\n13/03/2026\tBrought forward\t\t1200\n14/03/2026\tGrocer\t45.5\t1154.5\n\tHigh Street\t\t\n15/03/2026\tRefund\t20\t1174.5"
  expect outline([text]) == []
  expect table_of([text]) == [
    "2026-03-14 Grocer High Street −45.50 1154.50 verified A3",
    "2026-03-15 Refund 20.00 1174.50 verified A5",
  ]
}

test "a bank's website, with a heading for each day" {
  text = """
    Available balance £1,093.10
    Tuesday, 3 March 2026
    Corner Cafe
    -£3.40
    £1,093.10
    Corner Cafe
    -£3.50
    £1,096.50
    Monday, 2 March 2026
    Halden Studio
    +£1,000.00
    £1,100.00
    """
  expect table_of([text]) == [
    "2026-03-02 Halden Studio 1,000.00 1100.00 unchecked A11",
    "2026-03-03 Corner Cafe −3.50 1096.50 verified A7",
    "2026-03-03 Corner Cafe −3.40 1093.10 verified A4",
  ]
}

test "an overdraft whose minus stands apart from its figure" {
  for balance in ["-£ 10#", "− 10#", "-GBP 10#", "10# -"] {
    (opening, closing) = (balance.replace("#", "0.00"), balance.replace("#", "3.50"))
    expect table_of(["Opening balance {opening}\n3 Mar 2026 CAFE 3.50\nClosing balance {closing}"])
      == ["2026-03-03 CAFE −3.50 -103.50 verified A2"]
  }
}

test "a transfer with its sort code on the next line" {
  text = """
    Statement period 1 Mar 2026 to 31 Mar 2026
    Opening balance 100.00
    3 Mar TRANSFER 10.00
    20-11-45 12345678
    CAFE 3.50 86.50
    4 Mar BUS 2.00 84.50
    """
  expect table_of([text]) == [
    "2026-03-03 TRANSFER 20-11-45 12345678 −10.00 90.00 verified A3",
    "2026-03-03 CAFE −3.50 86.50 verified A5",
    "2026-03-04 BUS −2.00 84.50 verified A6",
  ]
}

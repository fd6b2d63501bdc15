import ./helpers { read_lines }

// Returns each transaction as "day|description|amount|balance", and each balance as "=figure".
fn gathered(text: Str) -> List<Text> {
  gather(read_lines(text)).items.map(item => match item {
    :balance(balance) => "={balance.figure.text}"
    :transaction(it) =>
      "{it.date.day}|{it.description}|{it.amount.text}|{it.balance?.figure.text else ""}"
  })
}

fn roles(text: Str) -> List<Role> { gather(read_lines(text)).roles }

test "where the amount comes first, the lines under it continue its description" {
  text = """
    3 Mar CARD PAYMENT 9.45
    BOOKSHOP NEW YORK
    USD 12.00
    CAFE 3.50 87.05
    HIGH STREET
    4 Mar PAY 10.00 97.05
    """
  expect gathered(text) == [
    "3|CARD PAYMENT BOOKSHOP NEW YORK USD 12.00|9.45|",
    "3|CAFE HIGH STREET|3.50|87.05",
    "4|PAY|10.00|97.05",
  ]
}

test "where the amount comes last, the lines above it begin its description" {
  text = """
    3 Mar VIS AMAZON
    PAYMENTS 9.45
    VIS CAFE
    HIGH STREET 3.50 87.05
    4 Mar CR ACME
    PAY 10.00 97.05
    """
  expect gathered(text) == [
    "3|VIS AMAZON PAYMENTS|9.45|",
    "3|VIS CAFE HIGH STREET|3.50|87.05",
    "4|CR ACME PAY|10.00|97.05",
  ]
}

test "each cell may be on a line of its own, with or without blank lines" {
  text = "Opening balance\n100.00\n3 Mar\nCAFE\n3.50\n96.50\n4 Mar\nPAY\nACME\n10.00\n106.50"
  expected: List<Text> = ["=100.00", "3|CAFE|3.50|96.50", "4|PAY ACME|10.00|106.50"]
  expect gathered(text) == expected
  expect gathered(text.replace("\n", "\n\n")) == expected
}

test "headings, page breaks, totals and small print stay out of the transactions" {
  text = """
    Tern Bank
    31 March 2026
    Overdraft limit 500.00
    Date Description Paid out Paid in Balance
    3 Mar CAFE 3.50 96.50
    Page 1 of 2
    Tern Bank
    1 March 2026 to 31 March 2026
    Date Description Paid out Paid in Balance
    BUS 2.00 94.50
    Tern Bank
    Total paid out 5.50
    Closing balance 94.50
    A replacement card costs 5.00
    """
  expect gathered(text) == ["3|CAFE|3.50|96.50", "3|BUS|2.00|94.50", "=94.50"]
}

test "a transaction goes on over a page break" {
  text = "3 Mar VIS CAFE\nCarried forward 100.00\nPage 2\nBrought forward 100.00\nLEEDS 3.50 96.50"
  expect gathered(text) == ["=100.00", "=100.00", "3|VIS CAFE LEEDS|3.50|96.50"]
}

test "identical lines are separate transactions" {
  expect gathered("3 Mar CAFE 3.50\n3 Mar CAFE 3.50") == ["3|CAFE|3.50|", "3|CAFE|3.50|"]
}

test "a line that has lost its date or its amount is pointed out" {
  expect roles("BUS 2.00 100.00\n3 Mar CAFE 3.50 96.50\n4 Mar BAKERY\n5 Mar PAY 9.00 99.00")
    == [:no_date, :transaction, :no_amount, :transaction]
}

test "a pencil mark leaves a line out, or makes it a transaction" {
  expect gathered("3 Mar CAFE 3.50 [skip]\n4 Mar BUS 2.00\nTOTAL 45.00") == ["4|BUS|2.00|"]
  expect gathered("4 Mar BUS 2.00\nTOTAL 45.00 [out]") == ["4|BUS|2.00|", "4|TOTAL|45.00|"]
}

test "leaving out a day's first transaction doesn't change the others" {
  expect gathered("2 Mar CAFE 3.50\n3 Mar BUS 2.00 [skip]\nLEEDS\nTEA 1.00")
    == ["2|CAFE|3.50|", "3|TEA|1.00|"]
}

expect gathered("3 Mar NEW BALANCE 89.99 10.01") == ["3|NEW BALANCE|89.99|10.01"]
expect gathered("") == []

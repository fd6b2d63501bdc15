fn read(word: Str) -> (Int, Marker)? { read_figure(word).map(it => (Int(it.cents), it.marker)) }

test "thousands and decimals are read in each country's way" {
  for word in ["1,234.56", "1.234,56", "1'234.56", "1 234,56", "1234.56", "£1,234.56", "1234,56€"] {
    expect read(word) == (123_456, :plain)
  }

  expect read("12,34,567.00") == (123_456_700, :plain)
  expect read(".50") == (50, :plain)
}

test "a sign may come before, after or round the figure" {
  for word in ["-3.50", "3.50-", "(3.50)", "−3.50", "-$3.50", "$-3.50", "($3.50)"] {
    expect read(word) == (350, :minus)
  }

  expect read("+3.50") == (350, :plus)
  expect read("3.50cr") == (350, :credit)
  expect read("3.50DR") == (350, :debit)
}

test "references, rates and dates aren't money" {
  for word in ["1234", "1.2345", "3.5", "1.25%", "01.03.26", "12,34.56", "--3.50", "A1.50", ".é"] {
    expect read(word) is none
  }
}

expect read("999,999,999,999.99") == (99_999_999_999_999, :plain)
expect read("1,000,000,000,000.00") is none

test "any amount reads back" (cents: Cents) {
  expect read("{(cents / 100).with_commas()}.{(cents % 100).zero_pad(2)}") == (Int(cents), :plain)
}

test "no word makes it panic" (word: Text) { _ = read_figure(word) }

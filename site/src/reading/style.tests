import ./helpers { read_lines }

// Returns each line as "date|words|cents".
fn parts(text: Str) -> List<Text> {
  read_lines(text).map(line => {
    "{line.date_text}|{line.words.join(" ")}|{line.figures.map(it => "{it.cents}").join(" ")}"
  })
}

expect parts("03 Mar  CAFE 12   3.50  1,096.50") == ["03 Mar|CAFE 12|350 109650"]
expect parts("03 Mar CAFE £ 3.50 - £ 96.50 CR [out]") == ["03 Mar|CAFE|350 9650"]
expect parts("03 Mar\u{a0}VITAMIN D") == ["03 Mar|VITAMIN D|"]
expect parts("") == ["||"]

test "an empty column's 0.00 is dropped, and a foreign price is description" {
  expect parts("3 Mar CAFE 3.50 0.00 96.50\n4 Mar PAY 0.00 9.00 105.50\n5 Mar USD 12.00 9.45 96.05")
    == ["3 Mar|CAFE|350 9650", "4 Mar|PAY|900 10550", "5 Mar|USD 12.00|945 9605"]
}

test "a marker that stands apart belongs to the figure before it" {
  expect read_lines("3 Mar FEE 5.00 2.00 OD")[0].figures.map(it => it.marker) == [:plain, :debit]
}

test "spaces are thousands only in a statement whose balances show that" {
  expect parts("3 Mar SHOP 12 345.00 655.00") == ["3 Mar|SHOP 12|34500 65500"]
  expect parts("3 Mar RENT 1 200,00 2 655,00") == ["3 Mar|RENT|120000 265500"]
  expect parts("Balance on March 31 250.00") == ["|Balance on March 31|25000"]
}

test "a spreadsheet's dropped zeros are put back" {
  expect parts("3 Mar\tCHEQUE\t1042\t50\t\t950\n4 Mar\tCAFE\t\t3.5\t\t946.5")
    == ["3 Mar|CHEQUE 1042|5000 95000", "4 Mar|CAFE|350 94650"]
  expect parts("3 Mar\tCHEQUE\t1042\t50.00") == ["3 Mar|CHEQUE 1042|5000"]
}

test "a name that begins with a number isn't part of the date" {
  expect parts(
    "1 Mar A 1.00\n2 Mar B 1.00\n3 Mar 24 HOUR GYM 1.00\n4 Mar 2020 VISION 1.00\n5 Mar C 1.00\n24/7 GYM 1.00"
  )[2..] == ["3 Mar|24 HOUR GYM|100", "4 Mar|2020 VISION|100", "5 Mar|C|100", "|24/7 GYM|100"]
}

test "a year that's printed only when it changes is read" {
  lines = read_lines("29 Dec 2025 A 1.00\n30 Dec B 1.00\n31 Dec C 1.00\n2 Jan 2026 D 1.00")
  expect lines.map(line => line.date?.year) == [2025, none, none, 2026]
}

expect parts("03/01 03/02 CAFE 3.50") == ["03/01 03/02|CAFE|350"]
expect parts("3 Mar CAFE 3,50 EUR 96,50 EUR") == ["3 Mar|CAFE|350 9650"]

test "no text makes it panic" (text: Text) { _ = read_lines(text) }

test "a dash for an empty column isn't a minus" {
  for text in ["3 Mar CAFE 3.50 - 96.50", "3 Mar PAY - 9.00 -", "Opening balance 100.00 - -"] {
    expect read_lines(text)[0].figures.all(it => it.marker == :plain)
  }
}

test "a date with hyphens is a date where the statement's others have them too" {
  expect parts("1 Mar 2026 to 31 Mar 2026\n03-03-26 CAFE 3.50")[1] == "03-03-26|CAFE|350"
  expect parts("31 March 2026\n03-03-26\nCAFE\n3.50")[1] == "03-03-26||"
}

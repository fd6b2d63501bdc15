import ../helpers { outline }

fn after_opening(lines: Str) -> List<Text> { outline(["Opening balance 100.00\n{lines}"]) }

expect after_opening("2 Mar CAFE 3.50 96.50")
  == ["question: Which year does statement A begin in? at A2"]

expect after_opening("03/04/26 CAFE 3.50 96.50")
  == ["question: Is 03/04 the 3rd of April, or March the 4th? at A2"]

expect after_opening("04/04/26 CAFE 3.50 96.50") == []
expect after_opening("30 Feb 2026 CAFE 3.50 96.50") == ["warning: 1 date looks wrong at A2"]
expect outline(["Dear customer"]) == ["warning: No transactions were found in statement A at A1"]

test "a date that's far out of order is pointed out" {
  lines = "2 Mar 2026 A 1.00\n3 Mar 2026 B 1.00\n4 Mar 2025 C 1.00\n5 Mar 2026 D 1.00 96.00"
  expect after_opening(lines) == ["warning: 1 date looks wrong at A4"]
}

test "lines that couldn't be read are pointed out" {
  expect after_opening("BUS 2.00\n2 Mar 2026 CAFE 3.50 96.50\n3 Mar 2026 TEA") == [
    "warning: 1 line has a date but no amount at A4",
    "warning: 1 line has an amount but no date at A2",
  ]
}

test "so is the top line, if something follows its amount" {
  text = "4 Mar 2026 BUS 2.00 94.50 Pending\n3 Mar 2026 CAFE 3.50 96.50\nOpening balance 100.00"
  expect outline([text]) == ["warning: 1 line has a date but no amount at A1"]
}

import ../helpers { outline, table_of, workbook_of }
import ./fixtures { statuses }
import ./grouped { harbor, two_pages }
import ./report { report_of }

test "a miscopied amount shows in its section's total, and between two daily balances" {
  text = harbor.replace("62.00", "26.00")
  expect statuses([text]) == "verified verified verified verified difference"
  expect outline([text]) == [
    "difference: 36.00 is unexplained in a section at A10 A13",
    "difference: 36.00 is unexplained at A22 A23",
  ]

  details = report_of(workbook_of([text])).findings.map(it => it.detail)
  expect details[0].starts_with("Its total is 66.50, but its 2 transactions come to 30.50.")
  expect details[1].contains("2,295.50 on 16 Mar 2026 to 2,233.50 on 18 Mar 2026")
}

test "so does a line that's left out" {
  text = harbor.replace("Cafe 4.50", "Cafe 4.50 [skip]")
  expect statuses([text]) == "verified verified verified verified"
  expect outline([text]) == [
    "difference: 4.50 is unexplained in a section at A10 A13",
    "difference: 4.50 is unexplained at A19 A20",
  ]
}

test "two lost lines that cancel out leave every row verified, but there's no all-clear" {
  text = harbor.replace("$1,800.00", "$1,850.00").replace("$500.00", "$550.00")
  expect table_of([text]) == table_of([harbor])
  expect outline([text]) == [
    "difference: 50.00 is unexplained in a section at A5 A9",
    "difference: 50.00 is unexplained in a section at A14 A16",
  ]
}

test "the rows are netted, over all of a section's pages" {
  text = two_pages.replace_first("CAFE 3.40", "CAFE 3.40 [in]")
  expect statuses([text]) == "difference difference difference"
  expect outline([text]) == [
    "difference: 6.80 is unexplained in a section at A5 A10",
    "difference: 6.80 is unexplained at A2 A11",
  ]
}

// Returns where each difference in a section is pinned.
fn pins(body: Str) -> List<Text> {
  outline(["1 March 2026 to 31 March 2026\n{body}"])
    .filter_map(it => it.cut_text("in a section at ").1.map(lines => Text(lines)))
}

test "a total's sign is ignored, and so is a total for both directions or for no section" {
  expect pins("Fees\n13 Mar A 1.00\nTotal fees -1.00\nTotal fees 9.00") == []
  expect pins("Fees\n13 Mar A 1.00 CR\nTotal 1.00\nCredits and debits\n14 Mar B 2.00\nTotal 9.00")
    == []
  expect pins("Fees\n13 Mar A 1.00\nTotal fees charged in 2026 9.00\nDeposits") == []
  expect pins("Fees\n13 Mar A 1.00\nTotal 9.00 [skip]\nDeposits") == []
}

test "a section with all of its lines lost is a difference" {
  expect pins("Fees\n13 Mar A 1.00\nOther\nDeposits\nATM deposits\nTotal 2 deposits 9.00")
    == ["A5 A7"]
}

test "under a closing balance, a total is the last section's only if it's worded as that is" {
  top = "ATM withdrawals\n13 Mar A 1.00\nClosing balance 5.00"
  expect pins("{top}\nTotal deposits 9.00\nTotal withdrawals 9.00") == []
  expect pins("{top}\nTotal ATM withdrawals 9.00") == ["A2 A5"]
}

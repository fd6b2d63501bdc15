import ../helpers { outline, table_of, workbook_of }
import ./grouped { moves }
import ./report { report_of }

pub const pair = "12/19 101 -300.00 01/05 102 -200.00"

pub const new_year = """
  Statement period December 15, 2025 to January 14, 2026
  Beginning balance on December 15, 2025 $100.00
  Deposits and other additions 900.00
  Checks -500.00
  Service fees -12.00
  Ending balance on January 14, 2026 $488.00
  Deposits and other additions
  01/02 ACME PAYROLL 900.00
  Total deposits and other additions $900.00
  Checks
  Date Check # Amount Date Check # Amount
  12/19 101 -300.00 01/05 102 -200.00
  Total checks -$500.00
  Service fees
  12/31 Monthly Maintenance Fee -12.00
  Total service fees -$12.00
  Daily ledger balances
  Date Balance ($) Date Balance ($)
  12/15 100.00 01/02 688.00
  12/19 -200.00 01/05 488.00
  12/31 -212.00
  """

test "each check is its own row, and December comes before January in every section" {
  for (lines, fee, second) in [(pair, 15, 12), ("101 ^ 12/19 300.00\n102 ^ 01/05 200.00", 16, 13)] {
    text = new_year.replace(pair, lines)
    expect outline([text]) == []
    expect table_of([text]) == [
      "2025-12-19 Check 101 −300.00 -200.00 verified A12",
      "2025-12-31 Monthly Maintenance Fee −12.00 -212.00 verified A{fee}",
      "2026-01-02 ACME PAYROLL 900.00 688.00 verified A8",
      "2026-01-05 Check 102 −200.00 488.00 verified A{second}",
    ]
  }
}

test "the number may come before or after the date, with marks round it" {
  for lines in [
    "101 03/19 3.00 2001* 03/20 $ 2.00",
    "Mar 19 #101 3.00 Mar 20 2001 2.00 *",
    "101 19 Mar 2026 3.00 DR\n* 2001 Mar 20 2.00\n* Out of sequence",
    "19 Mar Check 101 3.00\n20 Mar Cheque No. 2001 2.00",
    "03/19\t101\t3\t03/20\t2001\t2",
    "Balance brought forward 1 000,00\n03/19 101 3,00 03/20 2001 2,00",
  ] {
    body = "Checks paid\n{lines}\nDeposits\nDate Description Amount\n03/21 PAY 1.00"
    expect moves(body) == ["Check 101 −3.00", "Check 2001 −2.00", "PAY 1.00"]
  }
}

test "a check's number isn't its amount's thousands" {
  expect moves("Opening balance 1 000,00\nChecks\n03/19 101 300,00 03/20 102 1 200,00\nFees")
    == ["Check 101 −300.00", "Check 102 −1,200.00"]
}

test "other lines in the section, and numbers in other sections, are read as usual" {
  expect moves("Checks and debits\n03/18 7 ELEVEN 1.00\n101 03/19 ACME 2.00\nFees\n03/20 102 3.00")
    == ["7 ELEVEN −1.00", "Check 101 ACME −2.00", "102 −3.00"]
}

test "a mark at the end of a line goes for all of its checks" {
  line = "03/19 101 3.00 03/19 102 3.00"
  expect moves("Checks\n{line}\nFees") == ["Check 101 −3.00", "Check 102 −3.00"]
  expect moves("Checks\n{line} [in]\nFees") == ["Check 101 3.00", "Check 102 3.00"]
  expect moves("Checks\n{line} [skip]\nFees\n03/20 A 1.00\nTotal 1.00") == ["A −1.00"]
}

test "the page doesn't offer to leave out a line for the sake of one of its checks" {
  text = new_year.replace("01/05 488.00", "01/05 688.00")
  expect report_of(workbook_of([text])).findings.map(it => it.remedies) == [[], []]
}

test "the same statement twice has each check once" {
  expect table_of([new_year, new_year]).map(it => it.cut_text("verified ").1 else "")
    == ["A12+B12", "A15+B15", "A8+B8", "A12+B12"]
}

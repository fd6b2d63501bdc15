// A grouped statement, beside others that have the same days.
import ../helpers { outline, table_of, workbook_of }
import ./fixtures { all_clear, march_heading }
import ./grouped { harbor }
import ./report { report_of }

const paper = """
  {march_heading}
  Deposits
  30 Mar REFUND 20.00
  Withdrawals
  14 Mar SHOP 10.00
  30 Mar CAFE 3.40
  30 Mar CAFE 3.40
  Closing balance 103.20
  """

const website = """
  2 Apr 2026 BUS 2.00 101.20
  30 Mar 2026 CAFE 3.40 103.20
  30 Mar 2026 REFUND 20.00 106.60
  30 Mar 2026 CAFE 3.40 86.60
  """

const day: List<Text> = ["CAFE 86.60 2", "REFUND 106.60 2", "CAFE 103.20 2"]

test "a day takes the order of an ungrouped statement that has all of it" {
  expect all_clear(paper, website) == ["SHOP 90.00 1"] + day + ["BUS 101.20 1"]
}

test "that's so whichever starts first, and if it has nothing but that day" {
  earlier =
    "{website}\n14 Mar 2026 SHOP 10.00 90.00\n27 Feb 2026 PAY 1.00 100.00\nOpening balance 99.00"
  expect all_clear(paper, earlier) == ["PAY 100.00 1", "SHOP 90.00 2"] + day + ["BUS 101.20 1"]
  expect all_clear(paper, website.cut_text("101.20\n").1 else "") == ["SHOP 90.00 1"] + day
}

test "its balances tell a transfer in from one that's worded the same and goes out" {
  same = paper.replace("REFUND 20.00", "CAFE 3.40").replace("103.20", "86.60")
  online = "14 Mar 2026 SHOP 10.00\n30 Mar 2026 CAFE 3.40 86.60\n30 Mar 2026 CAFE 3.40 83.20\n30 Mar 2026 CAFE 3.40 86.60\n2 Apr 2026 BUS 2.00 84.60"
  expect all_clear(same, online)
    == ["SHOP 90.00 2", "CAFE 86.60 2", "CAFE 83.20 2", "CAFE 86.60 2", "BUS 84.60 1"]
}

test "its balances count in full, so a wrong one keeps its rows from being verified" {
  report = report_of(workbook_of([paper, website.replace("106.60", "106.70")]))
  expect report.aside.is_empty()
  expect report.entries.map(it => it.status)
    == [:verified, :verified, :difference, :difference, :verified]
}

test "they settle the signs that a heading doesn't give" {
  both =
    paper.replace("Deposits", "Deposits and withdrawals").replace("Withdrawals", "Debits\nCredits")
  expect all_clear(both, website) == all_clear(paper, website)
}

test "an answer on the other statement's line outranks the heading, and shows in the total" {
  totaled = paper.replace("Closing", "Total 16.80\nClosing")
  answered = "{website}\n14 Mar 2026 SHOP 10.00 [in]\nOpening balance 100.00"
  expect table_of([totaled, answered])[0] == "2026-03-14 SHOP 10.00 _ difference A6+B5"
  expect outline([totaled, answered])[0] == "difference: 13.60 is unexplained in a section at A5 A9"
}

test "a line that another statement supplies comes before its day's balance" {
  lost = harbor.replace("Cafe 4.50", "Cafe 4.50 [skip]")
  online = "2 Mar 2026 Acme Payroll 900.00 1,900.00\n3 Mar 2026 Corner Cafe 4.50 1,895.50\n5 Mar 2026 Rent 500.00 1,395.50"
  expect table_of([lost, online])[1] == "2026-03-03 Corner Cafe −4.50 1895.50 verified B2"
  expect outline([lost, online]) == ["difference: 4.50 is unexplained in a section at A10 A13"]
}

test "but the next statement's late entry comes after it" {
  march = harbor.replace("Ending Balance $2,233.50", "") + "\n03/31 2,233.50"
  april = "1 April 2026 to 30 April 2026\n30 Mar BUS 2.00 2,231.50"
  expect outline([march, april]) == []
}

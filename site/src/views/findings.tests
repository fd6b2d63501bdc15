import test_tabs { css, role }

import ../report/fixtures { march_heading }
import ./helpers { dates, findings, headline, page_with, page_with_example, pins, totals }

with test_tabs

const all_clear = "Everything adds up to the cent, from the first balance to the last."

test "the example's question, difference and gap can each be dealt with" {
  tab = page_with_example()
  expect findings(tab) == [
    "Which way did these go?",
    "At best, 12.50 is unexplained",
    "412.30 is unaccounted for between B and C",
  ]
  expect tab.texts(css(".finding .line-link")) == ["C6", "C12", "C14", "C16", "C19", "B2", "C4"]
  expect totals(tab) == ["6,482.49", "2,916.51", "186.06"]

  tab.click("C8 went out")
  expect headline(tab) == "27 of 30 transactions verified"
  tab.click("Leave out line C16")
  expect headline(tab) == "29 of 29 transactions verified"
  expect totals(tab) == ["6,527.49", "3,045.07"] and not tab.is_visible(all_clear)

  tab.click("Add another")
  tab.type("Statement text", "1 Feb 2026 to 28 Feb 2026\n14 Feb FLORIST 412.30 3,339.18")
  tab.click("Add statement")
  expect tab.is_visible(all_clear) and headline(tab) == "30 of 30 transactions verified"
}

test "an answer can be given in the table, outlasts a reload, and can be taken back" {
  text = "Opening balance 50.00\n2 Mar 2026 SHOP 20.00\nFRIEND 20.00 50.00"
  tab = page_with([
    text,
    "{text}\n3 Mar BUS 2.00 48.00".replace("Opening balance", "1 Mar 2026 PAY -1.00"),
  ])
  tab.click("Mark B2 as 20.00 in")
  tab.reload()
  expect tab.texts(css("tbody .money-in")) == ["", "20.00", "", ""]
  expect tab.texts(css("tbody .badge")) == ["your answer"]

  tab.click("Show line A2")
  tab.click("Take back my answer")
  expect tab.count(css("tbody .undecided")) == 4
}

test "a double click answers one question, and not the next as well" {
  tab = page_with(["2 Mar 2026 A 1.00\nB 2.00\nC 3.00"])
  tab.double_click("A1 went out")
  expect totals(tab) == ["0.00", "1.00", "5.00"]
}

test "many signs can be answered at once, and taken back if they don't fit" {
  tab = page_with(["Opening balance 50.00\n2 Mar 2026 A 1.00{"\nB 1.00".repeat(5)} 46.00"])
  tab.click("All 6 went out")
  expect findings(tab) == ["2.00 is unexplained"]
    and headline(tab) == "0 of 6 transactions verified"
  tab.click("Take back my answers here")
  tab.click("A4 came in")
  expect tab.is_visible(all_clear) and totals(tab) == ["1.00", "5.00"]
}

test "of many open signs, the largest are asked first" {
  tab = page_with(["2 Mar 2026 A 1.00\nB 2.00\nC 3.00\nD 90.00\nE 5.00\nF 6.00"])
  expect tab.texts(css(".signs b")) == ["90.00", "6.00", "5.00", "3.00", "2.00"]
}

test "the customer says whether a coffee at the seam is one or two" {
  tab = page_with(["1 Mar 2026 BUS -2.00\n2 Mar 2026 CAFE -3.50", "2 Mar 2026 CAFE -3.50"])
  expect totals(tab) == ["0.00", "9.00"]
  tab.click("1 is printed twice")
  expect totals(tab) == ["0.00", "5.50"]
  tab.click("Undo")
  tab.click("They’re separate transactions")
  expect totals(tab) == ["0.00", "9.00"] and findings(tab) == ["3 transactions can’t be checked"]
}

test "the customer says which of two pieces of a day came first" {
  tab = page_with(["2 Mar 2026 CAFE 1.00 7.00", "2 Mar 2026 BUS 1.00 8.00"])
  expect headline(tab) == "0 of 2 transactions verified"
  tab.click("They’re separate transactions, and B comes first")
  expect tab.texts(css("tbody .description")) == ["BUS", "CAFE"]
  expect totals(tab) == ["0.00", "1.00", "1.00"]
}

test "the page asks for the order of a date, and for a year" {
  tab = page_with(["Opening balance 9.00\n03/04 CAFE 3.50 5.50"])
  tab.click("March 4")
  year = tab.texts(css(".remedy button"))[1]
  tab.click(year)
  expect dates(tab) == ["4 Mar {year}"] and tab.is_visible(all_clear)
}

test "nothing is verified until it's known which way a one-day statement runs" {
  tab = page_with(["2 Mar 2026 CAFE 1.00 7.00\n2 Mar 2026 CAFE 1.00 8.00"])
  expect headline(tab) == "0 of 2 transactions verified"
  tab.click("The newest is at the top")
  expect headline(tab) == "1 of 2 transactions verified" and totals(tab) == ["0.00", "1.00", "1.00"]
}

test "the page asks whether a balance that keeps rising is a card's" {
  text = "Opening balance 0.00\n2 Mar 2026 A 1.00\nB 2.00\nC 4.00\nD 8.00 15.00"
  tab = page_with([text])
  tab.click("It’s a credit card")
  expect totals(tab) == ["0.00", "15.00"] and tab.is_visible(all_clear)
  expect tab.is_visible("4 signed by the balances, as a credit card’s")
  tab.click("Undo")
  tab.click("It’s a bank account")
  expect totals(tab) == ["15.00", "0.00"] and tab.is_visible(all_clear)
}

test "two statements in one paste aren't merged until they're split" {
  one = "Opening balance 9.00\n2 Mar 2026 CAFE 3.50 5.50\nClosing balance 5.50"
  tab = page_with(["{one}\n{one}"])
  expect totals(tab) == ["0.00", "7.00"]
  tab.click("Start a new statement at A4")
  expect totals(tab) == ["0.00", "3.50"] and tab.is_visible(all_clear)
}

test "a long list of findings is cut short until it's asked for" {
  tab = page_with(["Opening balance 9.00{"\n2 Mar 2026 CAFE 3.50 9.00".repeat(6)}"])
  expect findings(tab).size == 4
  tab.click("Show 2 more")
  expect findings(tab).size == 6
}

test "a statement with balances but no transactions says how much is unexplained" {
  tab = page_with(["Opening balance 420.00\nClosing balance 470.00"])
  expect findings(tab) == ["50.00 is unexplained", "No transactions were found in statement A"]
  expect tab.is_visible("The balance goes from 420.00 to 470.00. No transaction comes between.")
  expect tab.texts(css(".finding .line-link")) == ["A1", "A2", "A1"]
}

test "the customer says which of two statements has a sign right" {
  tab = page_with([
    "Opening balance 100.00\n1 Mar 2026 TEA 1.00 99.00\n2 Mar 2026 CAFE 3.50 95.50\n3 Mar 2026 BUS 2.00 93.50",
    "Opening balance 92.00\n2 Mar 2026 CAFE 3.50 95.50\n3 Mar 2026 BUS 2.00 93.50",
  ])
  expect headline(tab) == "2 of 3 transactions verified"
  tab.click("A3 went out")
  expect totals(tab) == ["0.00", "6.50"]
  expect findings(tab) == ["7.00 is unexplained", "7.00 is unexplained"]
  tab.click("Undo")
  tab.click("A3 came in")
  expect headline(tab) == "3 of 3 transactions verified"
    and findings(tab) == ["7.00 is unexplained"]
}

test "the customer says which of a day's like rows a short statement has" {
  tab = page_with([
    "Opening balance 99.00\n2 Mar 2026 SHOP 20.00\nSHOP 20.00\nSHOP 20.00\nSHOP 20.00 99.00\n3 Mar BUS 1.00 98.00",
    "2 Mar 2026 SHOP 20.00 79.00",
  ])
  tab.click("1 is printed twice (B1 is A4)")
  tab.reload()
  expect totals(tab) == ["20.00", "1.00", "60.00"]
    and headline(tab) == "2 of 5 transactions verified"
  expect tab.texts(css("tbody .balance")) == ["", "", "79.00", "99.00", "98.00"]
}

test "the customer gives the sign of the first row after a missing month" {
  tab = page_with([
    "Statement period 1 January 2026 to 31 January 2026\nOpening balance 120.00\n5 Jan SHOP 20.00 100.00",
    "Statement period 1 March 2026 to 31 March 2026\n5 Mar CAFE 10.00 110.00\n6 Mar BUS 2.00 108.00",
  ])
  expect findings(tab) == ["Which way did this go?", "No statement covers 1–28 Feb 2026"]
  expect headline(tab) == "2 of 3 transactions verified"
  tab.click("B2 went out")
  expect findings(tab) == ["20.00 is unaccounted for between A and B"]
  tab.click("Undo")
  tab.click("B2 came in")
  expect findings(tab) == ["No statement covers 1–28 Feb 2026"]
  expect headline(tab) == "3 of 3 transactions verified"
}

test "a day that's in pieces is unchecked until it's pasted whole" {
  tab = page_with([
    "Opening balance 503.40\n19 Nov 2025 TRANSFER 3.40 500.00\nClosing balance 500.00",
    "Opening balance 500.00\n19 Nov 2025 REFUND 3.40 503.40\nClosing balance 503.40",
    "Opening balance 500.00\n19 Nov 2025 REFUND 3.40\nTRANSFER 3.40\nTRANSFER 3.40 496.60\nClosing balance 496.60",
  ])
  expect findings(tab) == ["19 Nov 2025 may be joined wrongly"] and pins(tab) == ["A2", "B2", "C2"]
  expect tab.texts(css(".finding p"))[0].ends_with("Paste the day whole, in place of the pieces.")
  expect tab.texts(css("tbody .verdict")).all(it => it == "Unchecked")

  for name in ["A", "B"] {
    tab.click(role(:tab, name))
    tab.click("Remove statement")
  }

  tab.click("C2 came in")
  expect tab.is_visible(all_clear) and headline(tab) == "3 of 3 transactions verified"
}

test "lines that may be transactions are left out together, and one Undo brings them back" {
  tab = page_with([
    "{march_heading}\n2 Mar CAFE 3.40 96.60\nBUS -2.00 Pending\nMONEY IN 20.00 116.60",
  ])
  expect findings(tab) == ["2 lines may be transactions"] and pins(tab) == ["A4", "A5"]
  expect tab.texts(css("tbody .description")) == ["CAFE BUS -2.00 Pending"]

  tab.click("Leave out these 2 lines")
  expect findings(tab) == [] and tab.texts(css("tbody .description")) == ["CAFE"]

  tab.click("Undo")
  expect findings(tab) == ["2 lines may be transactions"] and pins(tab) == ["A4", "A5"]
  expect tab.texts(css("tbody .description")) == ["CAFE BUS -2.00 Pending"]
}

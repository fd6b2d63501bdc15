// "Is this a credit card?", from the paste to the download.
import csv
import test_tabs { BrowserTab, css }

import ./helpers { findings, headline, last_balance, page_with, pins, totals }

with test_tabs

const question = "Is this a credit card?"

const march = """
  Tern Bank Current Account
  Statement period 1 March 2026 to 31 March 2026
  Opening balance 500.00
  4 Mar RENT 80.00 420.00
  5 Mar CAFE 3.00 417.00
  6 Mar SALARY 1,000.00 1,417.00
  Closing balance 1,417.00
  """

const advert = "Ask us about a credit card with a credit limit that suits you."

const april = """
  Statement period 1 April 2026 to 30 April 2026
  Overdraft credit limit 500.00
  Opening balance 1,417.00
  4 Apr RENT 80.00 1,337.00
  Closing balance 1,337.00
  """

// Returns the rows' statuses, which have to be the same in the table, the copy and the download.
fn statuses(tab: BrowserTab) -> List<Text> {
  shown = tab.texts(css("tbody .verdict"))
  tab.click("Copy table")
  expect csv.rows(tab.copied() else "", '\t')[1..].map(row => row[6]) == shown
  tab.click("Download CSV")
  file = tab.downloads().last() else panic("there should be a download")
  expect csv.rows(file.body.utf8_lossy(), ',')[1..].map(row => row[6]) == shown
  shown
}

test "a balance that keeps rising isn't verified until the kind of account is known" {
  text = """
    Opening balance 100.00
    13 Mar 2026 CAFE 3.00 103.00
    14 Mar 2026 GROCER 20.00 123.00
    15 Mar 2026 FUEL 50.00 173.00
    16 Mar 2026 BOOKS 7.00 180.00
    """
  tab = page_with([text])
  expect findings(tab) == [question] and pins(tab) == ["A2"]
  expect headline(tab) == "0 of 4 transactions verified"
  expect statuses(tab) == ["Question", "Question", "Question", "Question"]
  expect totals(tab) == ["80.00", "0.00"] and not tab.is_visible("Verified balance")

  tab.click("It’s a credit card")
  expect totals(tab) == ["0.00", "80.00"] and last_balance(tab) == "−180.00"
  expect headline(tab) == "4 of 4 transactions verified" and tab.is_visible("Verified balance")
}

test "an advert for a card raises the question, and the answer is kept" {
  tab = page_with(["{march}\n{advert}"])
  expect findings(tab) == [question] and pins(tab) == ["A8"]
  expect headline(tab) == "0 of 3 transactions verified" and totals(tab) == ["83.00", "1,000.00"]
  expect statuses(tab) == ["Question", "Question", "Question"]

  tab.click("It’s a bank account")
  tab.click("Undo")
  expect findings(tab) == [question] and headline(tab) == "0 of 3 transactions verified"

  tab.click("It’s a bank account")
  tab.reload()
  expect findings(tab) == [] and headline(tab) == "3 of 3 transactions verified"
  expect totals(tab) == ["1,000.00", "83.00"] and last_balance(tab) == "1,417.00"
  expect statuses(tab) == ["Verified", "Verified", "Verified"]
}

test "a debit card's heading raises the question, and the settings answer it" {
  tab = page_with([march.replace("Current Account", "Debit Card Statement")])
  expect findings(tab) == [question] and pins(tab) == ["A1"]
  expect headline(tab) == "0 of 3 transactions verified"

  tab.click("How it’s read")
  tab.type("All statements are for", "A bank account")
  expect findings(tab) == [] and headline(tab) == "3 of 3 transactions verified"
  expect totals(tab) == ["1,000.00", "83.00"]
}

test "one statement's wording raises one question for them all" {
  tab = page_with([march])
  expect findings(tab) == [] and headline(tab) == "3 of 3 transactions verified"

  tab.click("Add another")
  tab.type("Statement text", april)
  tab.click("Add statement")
  expect findings(tab) == [question] and pins(tab) == ["B2"]
  expect headline(tab) == "0 of 4 transactions verified"

  tab.click("It’s a bank account")
  expect totals(tab) == ["1,000.00", "163.00"] and headline(tab) == "4 of 4 transactions verified"
}

test "a real card's statement is asked about too" {
  text = """
    Statement period 1 March 2026 to 31 March 2026
    Previous balance 410.00
    Minimum payment due 25.00
    New balance 65.95
    2 Mar CAFE 4.75
    3 Mar PAYMENT RECEIVED 410.00 CR
    4 Mar GROCER 61.20
    """
  tab = page_with([text])
  expect findings(tab) == [question] and pins(tab) == ["A3"]
  expect headline(tab) == "0 of 3 transactions verified"

  tab.click("It’s a credit card")
  expect totals(tab) == ["410.00", "65.95"] and last_balance(tab) == "−65.95"
  expect headline(tab) == "3 of 3 transactions verified"
}

test "paying a card from a bank account raises no question" {
  tab = page_with([march.replace("CAFE", "HERON CARD MINIMUM PAYMENT")])
  expect findings(tab) == [] and headline(tab) == "3 of 3 transactions verified"
  expect totals(tab) == ["1,000.00", "83.00"]
}

// "Is this a credit card?", from the paste to the download.
import csv
import test_tabs { BrowserTab, css }

import ./helpers { findings, headline, page_with, totals }

with test_tabs

const question = "Is this a credit card?"

fn pins(tab: BrowserTab) -> List<Text> { tab.texts(css(".finding .line-link")) }

fn last_balance(tab: BrowserTab) -> Text? { tab.texts(css("tbody .balance")).last() }

// Returns the rows' statuses, which have to be the same in the table, the copy and the download.
fn statuses(tab: BrowserTab) -> List<Text> {
  shown = tab.texts(css("tbody .verdict"))
  tab.click("Copy table")
  expect csv.rows(tab.copied() else "", '\t')[1..].map(row => row[6]) == shown
  tab.click("Download CSV")
  file = tab.downloads().last() else panic("there should be a download")
  expect csv.rows(file.body.utf8_lossy(), ',')[1..].map(row => row[6]) == shown
  shown
}

test "a balance that keeps rising isn't verified until the kind of account is known" {
  text = """
    Opening balance 100.00
    13 Mar 2026 CAFE 3.00 103.00
    14 Mar 2026 GROCER 20.00 123.00
    15 Mar 2026 FUEL 50.00 173.00
    16 Mar 2026 BOOKS 7.00 180.00
    """
  tab = page_with([text])
  expect findings(tab) == [question] and pins(tab) == ["A2"]
  expect headline(tab) == "0 of 4 transactions verified"
  expect statuses(tab) == ["Question", "Question", "Question", "Question"]
  expect totals(tab) == ["80.00", "0.00"] and not tab.is_visible("Verified balance")

  tab.click("It’s a credit card")
  expect totals(tab) == ["0.00", "80.00"] and last_balance(tab) == "−180.00"
  expect headline(tab) == "4 of 4 transactions verified" and tab.is_visible("Verified balance")
}

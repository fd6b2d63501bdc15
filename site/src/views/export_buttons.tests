import csv
import test_tabs

import ./helpers { page_with }

with test_tabs

const text = "Opening balance 9.00\n2 Mar 2026 CAFE 3.50 5.50\n3 Mar 2026 BUS 2.00"

test "the download and the copy have every row, even during a search" {
  tab = page_with([text])
  tab.type("Search", "bus")
  tab.click("Copy table")
  expected = """
    Date,Description,Money in,Money out,In or out,Balance,Status,Lines,Note
    2026-03-02,CAFE,,3.50,,5.50,Verified,A2,
    2026-03-03,BUS,,,2.00,,Unchecked,A3,
    """
  expect (tab.copied() else "").lines() == expected.replace(",", "\t").lines()
  expect tab.is_visible("Copied 2 transactions, of which 1 isn’t verified.")

  tab.click("Download CSV")
  [file] = tab.downloads() else panic("there should be one download")
  expect file.name == "transactions.csv"
  expect csv.rows(file.body.utf8_lossy(), ',') == csv.rows(expected, ',')
}

test "an empty table can't be exported" {
  expect page_with(["Dear customer"]).is_disabled("Download CSV")
}

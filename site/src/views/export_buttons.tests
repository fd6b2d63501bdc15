import csv
import test_tabs { BrowserTab, css }

import ../report/bookkeeping { march, recent }
import ./helpers { findings, page_with }

with test_tabs

const text = "Opening balance 9.00\n2 Mar 2026 CAFE 3.50 5.50\n3 Mar 2026 BUS 2.00"
const button = "Download for bookkeeping"

test "the download and the copy have every row, even during a search" {
  tab = page_with([text])
  tab.type("Search", "bus")
  tab.click("Copy table")
  expected = """
    Date,Description,Money in,Money out,In or out,Balance,Status,Lines,Note
    2026-03-02,CAFE,,3.50,,5.50,Verified,A2,
    2026-03-03,BUS,,,2.00,,Unchecked,A3,
    """
  expect (tab.copied() else "").lines() == expected.replace(",", "\t").lines()
  expect tab.is_visible("Copied 2 transactions, of which 1 isn’t verified.")

  tab.click("Download CSV")
  [file] = tab.downloads() else panic("there should be one download")
  expect file.name == "transactions.csv"
  expect csv.rows(file.body.utf8_lossy(), ',') == csv.rows(expected, ',')
}

test "an empty table can't be exported" {
  tab = page_with(["Dear customer"])
  expect tab.is_disabled("Download CSV") and tab.is_disabled(button)
}

const heading = "Date,Amount,Description,ID"

const march_lines: List<Text> = [
  heading,
  "2026-03-02,-3.40,CORNER CAFE,out-2026-03-02-340-1",
  `2026-03-14,1200.00,"ACME, INC PAYROLL",in-2026-03-14-120000-1`,
  "2026-03-30,-500.00,RENT,out-2026-03-30-50000-1",
  "2026-03-31,-2.00,CITY BUSES,out-2026-03-31-200-1",
]

const recent_lines: List<Text> = [
  "2026-03-31,-2.00,Card payment to City Buses Ltd,out-2026-03-31-200-1",
  "2026-03-31,-6.00,Pixel Books,out-2026-03-31-600-1",
  "2026-04-02,-20.00,Greenway Grocers,out-2026-04-02-2000-1",
]

// Presses the button, and returns the lines of the file, or none if it saved nothing.
fn saved(tab: BrowserTab) -> List<Text>? {
  earlier = tab.downloads().size
  tab.click(button)
  file = copy try tab.downloads().get(earlier)
  expect file.name == "bookkeeping.csv"
  file.body.utf8_lossy().lines().map(line => Text(line))
}

test "the file for bookkeeping has one signed amount and an ID on each line" {
  tab = page_with([march])
  expect saved(tab) == march_lines
  expect tab.is_visible("Downloaded 4 transactions.")
}

test "it's the same when sorted or searched, after a reload, and after Clear all" {
  set_time_limit(120s)
  tab = page_with([march])
  tab.click("Description")
  expect tab.texts(css("tbody .description"))[0] == "ACME, INC PAYROLL"
  expect saved(tab) == march_lines
  tab.type("Search", "rent")
  expect saved(tab) == march_lines
  tab.reload()
  expect saved(tab) == march_lines
  tab.click("Clear all")
  tab.type("Statement text", march)
  tab.click("Add statement")
  expect saved(tab) == march_lines
}

test "a list adds its own lines, and the rest keep their IDs" {
  expect saved(page_with([march, recent])) == march_lines[..4] + recent_lines
}

test "so they do if the list is pasted first" {
  expect saved(page_with([recent, march])) == march_lines[..4] + recent_lines
}

test "it saves nothing until a sign is given" {
  tab = page_with([recent])
  expect saved(tab) is none
  expect tab.is_visible(
    "Nothing was saved. Answer this first: Which way did the 2.00 on line A3 go?"
  )
  tab.click("A3 went out")
  expect saved(tab) == [Text(heading)] + recent_lines
  expect tab.is_visible("Downloaded 3 transactions, of which 1 isn’t verified.")
}

test "it saves nothing until it's known to be a card" {
  card = """
    Statement period 1 March 2026 to 31 March 2026
    Credit limit 2,000.00
    Opening balance 100.00
    2 Mar SHOP 30.00 130.00
    20 Mar PAYMENT 100.00 30.00
    """
  tab = page_with([card])
  expect saved(tab) is none
  expect tab.is_visible("Nothing was saved. Answer this first: Is this a credit card?")
  tab.click("It’s a credit card")
  expect saved(tab) == [
    Text(heading),
    "2026-03-02,-30.00,SHOP,out-2026-03-02-3000-1",
    "2026-03-20,100.00,PAYMENT,in-2026-03-20-10000-1",
  ]
}

test "a gap doesn't stop it" {
  may = """
    Statement period 1 May 2026 to 31 May 2026
    Opening balance 900.00
    5 May RENT 500.00 400.00
    Closing balance 400.00
    """
  tab = page_with([march, may])
  expect findings(tab) == ["794.60 is unaccounted for between A and B"]
  expect saved(tab) == march_lines + ["2026-05-05,-500.00,RENT,out-2026-05-05-50000-1"]
}

test "an amount with no sign stops it, but not the other download" {
  tab = page_with([march.replace("RENT 500", "RENT 550")])
  expect saved(tab) is none
  expect tab.is_visible(
    "Nothing was saved. There’s no sign for the 550.00 on line A5. First mend what doesn’t add up, or mark it as in or out in the table."
  )
  tab.click("Download CSV")
  expect tab.downloads().map(file => file.name) == ["transactions.csv"]
}

test "a difference whose signs are printed doesn't stop it" {
  tab = page_with([march.replace("RENT 500", "RENT -550")])
  expect saved(tab)
    == march_lines[..3] + ["2026-03-30,-550.00,RENT,out-2026-03-30-55000-1", march_lines[4]]
  expect tab.is_visible("Downloaded 4 transactions, of which 1 isn’t verified.")
}

test "a description can't run as a formula, and its amount has no mark" {
  expect saved(page_with(["2 Mar 2026 =SUM(A1) -1.00"]))
    == [Text(heading), "2026-03-02,-1.00,'=SUM(A1),out-2026-03-02-100-1"]
}

test "the buttons fit on a phone" {
  tab = page_with([march])
  tab.resize(320, 640)
  expect not tab.overflows_horizontally(css(".summary"))
  expect not tab.overflows_horizontally(css("html"))
  expect saved(tab) == march_lines
}

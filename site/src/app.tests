import test_tabs { css, open_tab }

with test_tabs

const week = """
  Statement period 29 Dec 2025 to 4 Jan 2026
  Opening balance 100.00
  30 Dec TRANSFER 1,042.50 1,142.50
  REF TICKETS
  02 Jan CAFE 3.40
  CAFE 3.40 1,135.70
  """

test "a pasted statement becomes a table" {
  tab = open_tab("/")
  expect tab.is_disabled("Add statement")
  tab.type("Statement text", week)
  tab.click("Add statement")
  expect tab.texts(css("tbody time")) == ["30 Dec 2025", "2 Jan 2026", "2 Jan 2026"]
  expect tab.texts(css("tbody .description")) == ["TRANSFER REF TICKETS", "CAFE", "CAFE"]
  expect tab.texts(css("tbody .money-in")) == ["1,042.50", "", ""]
  expect tab.texts(css("tbody .money-out")) == ["", "3.40", "3.40"]
  expect tab.texts(css("tbody .balance")) == ["1,142.50", "1,139.10", "1,135.70"]
  expect tab.texts(css(".stats dd")) == ["1,042.50", "6.80"]
  expect tab.is_visible("3 of 3 transactions verified")
}

test "each stage says how much it did" {
  tab = open_tab("/")
  tab.click("Try an example")
  expect tab.texts(css(".stages li")) == [
    "34 gathered from 74 lines",
    "34 given a year",
    "4 joined in overlaps",
    "25 signed by the balances",
  ]
}

test "statements outlast a reload, until they're cleared" {
  tab = open_tab("/")
  tab.click("Try an example")
  tab.reload()
  expect tab.is_visible("24 of 30 transactions verified")
  tab.click("Clear all")
  expect not (tab.stored(:local, "workbook") else "").contains("Tern")
  tab.click("Undo")
  expect tab.is_visible("24 of 30 transactions verified")
  tab.click("Redo")
  expect tab.is_visible("Try an example")
}

test "a text file is a statement, and a PDF is turned away" {
  tab = open_tab("/")
  tab.add_file("week.txt", "text/plain", week.bytes)
  tab.add_file("week.pdf", "application/pdf", "%PDF-1.7".bytes)
  tab.drop_files(css(".drop-zone"), ["week.pdf", "week.txt"])
  expect tab.is_visible("3 of 3 transactions verified")
  expect tab.is_visible("week.pdf isn’t plain text. Open it, copy its text, and paste that.")
}

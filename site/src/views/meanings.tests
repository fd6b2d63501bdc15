// The questions about what a statement's marks mean, as the page asks and keeps them.
import test_tabs { BrowserTab, css }

import ../report/thousands { rent }
import ./helpers { findings, headline, last_balance, page_with, pins, totals }

with test_tabs

const website = """
  Previous balance -100.00
  13 Mar 2026 CAFE -3.00 -103.00
  14 Mar 2026 PAYMENT 50.00 -53.00
  """

fn card_page_with(texts: [Text]) -> BrowserTab {
  tab = page_with(texts)
  tab.click("How it’s read")
  tab.type("All statements are for", "A credit card")
  tab.press("escape")
  tab
}

test "what a card's minus means is asked, kept, and can be undone or changed" {
  tab = card_page_with([website])
  expect findings(tab) == ["What does a minus mean on statement A?"] and pins(tab) == ["A1"]
  expect headline(tab) == "0 of 2 transactions verified"

  tab.click("A payment")
  expect headline(tab) == "2 of 2 transactions verified" and totals(tab) == ["3.00", "50.00"]
  tab.click("Undo")
  expect headline(tab) == "0 of 2 transactions verified"

  tab.click("Spending")
  tab.reload()
  expect findings(tab) == [] and headline(tab) == "2 of 2 transactions verified"
  expect totals(tab) == ["50.00", "3.00"] and last_balance(tab) == "−53.00"

  tab.click("How it’s read")
  expect tab.is_visible("A balance with a minus is read as what you owe.")
  tab.type("A minus means", "A payment")
  expect findings(tab) == [] and headline(tab) == "2 of 2 transactions verified"
  expect totals(tab) == ["3.00", "50.00"] and last_balance(tab) == "53.00"

  tab.type("All statements are for", "A bank account")
  expect findings(tab) == [] and totals(tab) == ["50.00", "3.00"]
  expect not tab.is_visible("A minus means")
}

test "each statement's minus has its own answer, and every row waits for them all" {
  paper = "Previous balance 53.00\n20 Mar 2026 PAYMENT -60.00 -7.00"
  tab = card_page_with([website])
  tab.click("Spending")
  tab.click("Add another")
  tab.type("Statement text", paper)
  tab.click("Add statement")
  expect findings(tab) == ["What does a minus mean on statement B?"] and pins(tab) == ["B2"]
  expect headline(tab) == "0 of 3 transactions verified"

  tab.click("A payment")
  expect findings(tab) == [] and headline(tab) == "3 of 3 transactions verified"
  expect totals(tab) == ["110.00", "3.00"] and last_balance(tab) == "7.00"
}

test "what a dash means is asked, kept, and can be undone or changed" {
  text = """
    Opening balance - 100.00
    13 Mar 2026 CAFE 3.00 - 103.00
    14 Mar 2026 GROCER 20.00 - 123.00
    """
  tab = page_with([text])
  expect findings(tab) == ["What does a dash before a balance mean on statement A?"]
  expect pins(tab) == ["A1"] and headline(tab) == "0 of 2 transactions verified"
  expect tab.texts(css(".line .words")) == text.lines().map(it => Text(it))

  tab.click("They’re empty columns")
  expect headline(tab) == "2 of 2 transactions verified" and totals(tab) == ["23.00", "0.00"]
  tab.click("Undo")
  expect headline(tab) == "0 of 2 transactions verified"

  tab.click("They’re minuses")
  tab.reload()
  expect findings(tab) == [] and headline(tab) == "2 of 2 transactions verified"
  expect totals(tab) == ["0.00", "23.00"] and last_balance(tab) == "−123.00"

  tab.click("How it’s read")
  expect tab.is_visible("It’s read as a minus.")
  tab.type("A dash before a balance means", "An empty column")
  expect findings(tab) == [] and headline(tab) == "2 of 2 transactions verified"
  expect totals(tab) == ["23.00", "0.00"] and last_balance(tab) == "123.00"
}

test "a balance's dash is shown once, where it's printed" {
  text = "Opening balance – GBP 1.00\n13 Mar 2026 TEA - GREEN 3.00 – 4.00"
  expect page_with([text]).texts(css(".line .words")) == text.lines().map(it => Text(it))
}

test "what a space in an amount means is asked, kept, and can be undone or changed" {
  question = "Is a space in an amount between its thousands on statement A?"
  tab = page_with([rent])
  expect findings(tab)[0] == question and pins(tab)[0] == "A1"
  tab.click("Download for bookkeeping")
  expect tab.downloads().is_empty()

  tab.click("They’re part of the description")
  expect not findings(tab).has(question) and totals(tab) == ["0.00", "203.40"]
  tab.click("Undo")

  tab.click("They’re thousands")
  tab.reload()
  expect not findings(tab).has(question) and totals(tab) == ["0.00", "1,203.40"]
  expect tab.texts(css(".line .words")) == rent.lines().map(it => Text(it))
  tab.click("Download for bookkeeping")
  expect tab.downloads()[0].body.utf8_lossy().contains("2026-03-15,-1200.00,RENT,")

  tab.click("How it’s read")
  expect tab.is_visible("It’s read as a thousand.")
  tab.type("The 1 in 1 200,00 is", "Part of the description")
  expect totals(tab) == ["0.00", "203.40"]
}

fn questions(tab: BrowserTab) -> List<Text> { tab.texts(css(".finding.is-question h3")) }

test "a space is asked about before a dash, and each has an answer of its own" {
  set_time_limit(120s)
  space = "Is a space in an amount between its thousands on statement A?"
  dash = "What does a dash before a balance mean on statement A?"
  tab = page_with(["15.03.2026 RENT 1 200,00-\n17.03.2026 CAFE 3,40- - 96,60"])
  expect questions(tab) == [space, dash] and pins(tab)[..2] == ["A1", "A2"]

  tab.click("They’re thousands")
  expect questions(tab) == [dash] and totals(tab) == ["0.00", "1,203.40"]
  tab.click("They’re minuses")
  expect questions(tab) == [] and last_balance(tab) == "−96.60"
  tab.reload()
  expect questions(tab) == [] and totals(tab) == ["0.00", "1,203.40"]
  expect last_balance(tab) == "−96.60"

  tab.click("How it’s read")
  expect tab.value("The 1 in 1 200,00 is") == "thousands"
  expect tab.value("A dash before a balance means") == "minus"
  tab.type("The 1 in 1 200,00 is", "Work it out")
  expect questions(tab) == [space] and totals(tab) == ["0.00", "203.40"]
  expect last_balance(tab) == "−96.60"
}

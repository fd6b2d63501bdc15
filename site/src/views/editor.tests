import test_tabs { BrowserTab, open_tab, wait }

import ./helpers { findings, headline, page_with }

with test_tabs

const field = "Text of the statement"
const miscopied = "Opening balance 100.00\n2 Mar 2026 CAFE 8.50 96.50"

// Types, and then pauses.
fn retype(tab: BrowserTab, text: Str) {
  tab.type(field, text)
  wait(250ms)
}

test "typing is kept if the editor is left before the pause" {
  tab = page_with([miscopied])
  tab.click("Edit")
  tab.type(field, miscopied.replace("8.50", "3.50"))
  tab.click("Done")
  expect headline(tab) == "1 of 1 transaction verified"
}

test "so it is if the page is reloaded before the pause" {
  tab = page_with([miscopied])
  tab.click("Edit")
  tab.type(field, miscopied.replace("8.50", "3.50"))
  tab.reload()
  expect headline(tab) == "1 of 1 transaction verified"
}

test "the table follows the typing, which is undone in one step" {
  tab = page_with([miscopied])
  tab.click("Edit")
  retype(tab, miscopied.replace("8.50", "4.50"))
  expect findings(tab) == ["At best, 1.00 is unexplained"]
  retype(tab, miscopied.replace("8.50", "3.50"))
  expect headline(tab) == "1 of 1 transaction verified"
  tab.click("Undo")
  expect tab.value(field) == miscopied and findings(tab) == ["At best, 5.00 is unexplained"]
}

test "an answer stays with its line when lines are added above it" {
  tab = page_with(["2 Mar 2026 CAFE 3.50"])
  tab.click("Edit")
  tab.click("A1 went out")
  expect tab.value(field) == "2 Mar 2026 CAFE 3.50 [out]"
  retype(tab, "1 Mar 2026 BUS 3.50\n{tab.value(field)}")
  expect tab.is_visible("A1 went out") and not tab.is_visible("A2 went out")
}

test "Enter and Tab are saved like any other key" {
  tab = page_with([miscopied])
  tab.click("Edit")
  tab.press_in(field, "enter")
  tab.press_in(field, "tab")
  typed = tab.value(field)
  expect typed.size == miscopied.size + 2
  wait(250ms)
  tab.reload()
  tab.click("Edit")
  expect tab.value(field) == typed
}

test "emptying a statement leaves it there to paste into" {
  tab = page_with([miscopied])
  tab.click("Edit")
  retype(tab, "")
  expect findings(tab) == ["No transactions were found in statement A"] and tab.is_visible(field)
}

test "two tabs take turns without losing or undoing each other's work" {
  first = page_with([miscopied])
  first.click("Edit")
  second = open_tab("/")
  second.click("Mark A2 as 8.50 out")
  expect first.value(field) == "{miscopied} [out]" and not first.is_visible("Undo")
  retype(first, first.value(field).replace("8.50", "3.50"))
  expect headline(second) == "1 of 1 transaction verified"
}

// Each place where text can be typed.
table Box | label: Str              | opener: Str {
  welcome | "Statement text"        | ""
  another | "Statement text"        | "Add another"
  editor  | "Text of the statement" | "Edit"
}

test "whatever field she's typing in, a reload loses none of it" {
  set_time_limit(120s)
  (box, pause) = (each(Box.all), each(0ms, 250ms))
  tab = page_with(if box == :welcome { [] } else { [miscopied] })
  if box != :welcome { tab.click(box.opener) }
  tab.type(box.label, "3 Mar 2026 BUS 2.00")
  wait(pause)
  tab.reload()
  if box != :welcome { tab.click(box.opener) }
  expect tab.value(box.label) == "3 Mar 2026 BUS 2.00"
}

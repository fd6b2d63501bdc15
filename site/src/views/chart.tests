import test_tabs { css }

import ./helpers { page_with }

with test_tabs

// These cover ten days and a balance of up to 100.00, so that positions are round numbers.
const early =
  "1 Mar 2026 to 4 Mar 2026\nOpening balance 100.00\n1 Mar A 20.00 80.00\n3 Mar B 30.00 50.00"

const late = "8 Mar 2026 to 10 Mar 2026\nOpening balance 40.00\n8 Mar C 30.00 10.00\n10 Mar D 5.00"

test "the line follows the verified balances, and breaks at a gap" {
  tab = page_with([late, early])
  expect tab.attribute(css("polyline:nth-of-type(1)"), "points")
    == "0.00,0.00 5.00,0.00 5.00,20.00 25.00,20.00 25.00,50.00 30.00,50.00"
  expect tab.attribute(css("polyline:nth-of-type(2)"), "points")
    == "70.00,60.00 75.00,60.00 75.00,90.00 90.00,90.00"
  expect tab.texts(css(".limit")) == ["100.00", "0.00"]
  expect tab.texts(css("figcaption span")) == ["1 Mar 2026", "Verified balance", "10 Mar 2026"]
  expect tab.attribute(css(".band.is-gap"), "style") == "left: 20%; width: 60%;"
  expect tab.attribute(css(".band.is-unchecked"), "style") == "left: 90%; width: 10%;"
}

test "each statement has a bar over its own days, which shows it" {
  tab = page_with([early, late, early])
  expect tab.attribute("Show statement B", "style") == "grid-row: 1; margin-left: 70%; width: 30%;"
  expect tab.attribute("Show statement C", "style") == "grid-row: 2; margin-left: 0%; width: 40%;"
  tab.click("Show statement B")
  expect tab.is_visible("Statement B")
}

test "an overdraft is drawn below the zero line, and nothing unverified is drawn at all" {
  tab = page_with(["Opening balance 25.00\n1 Mar 2026 A 100.00 75.00 DR"])
  expect tab.texts(css(".limit")) == ["25.00", "−75.00"]
    and tab.attribute(css(".zero"), "y1") == "25"
  tab.click("Edit")
  tab.type("Text of the statement", "1 Mar 2026 A 100.00 75.00")
  tab.click("Done")
  expect tab.count(css(".chart")) == 0
}

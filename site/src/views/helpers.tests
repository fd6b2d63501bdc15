import test_tabs { BrowserTab, css, open_tab }

// Opens the page in a wide window, and pastes each of the statements.
pub fn page_with(texts: [Text]) -> BrowserTab {
  tab = open_tab("/")
  tab.resize(1440, 2400)
  for at, text in texts {
    if at > 0 { tab.click("Add another") }
    tab.type("Statement text", text)
    tab.click("Add statement")
  }

  tab
}

pub fn page_with_example() -> BrowserTab {
  tab = page_with([])
  tab.click("Try an example")
  tab
}

pub fn headline(tab: BrowserTab) -> Text { tab.texts(css(".summary h2")).join("") }

pub fn findings(tab: BrowserTab) -> List<Text> { tab.texts(css(".finding h3")) }

pub fn pins(tab: BrowserTab) -> List<Text> { tab.texts(css(".finding .line-link")) }

pub fn last_balance(tab: BrowserTab) -> Text? { tab.texts(css("tbody .balance")).last() }

pub fn totals(tab: BrowserTab) -> List<Text> { tab.texts(css(".stats dd")) }

pub fn dates(tab: BrowserTab) -> List<Text> { tab.texts(css("tbody time")) }

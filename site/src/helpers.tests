import time { Date }

import ./reading/account { Account }
import ./report/report { report_of }
import ./report/wording
import ./workbook { Workbook }

pub const today = Date { year: 2027, month: 1, day: 9 }

pub fn workbook_of(texts: [Text], account: Account? = none) -> Workbook {
  var workbook = Workbook { account }
  for text in texts { _ = workbook.add(text, today) }
  workbook
}

// Returns each finding as "kind: title at lines".
pub fn outline(texts: [Text], account: Account? = none) -> List<Text> {
  report_of(workbook_of(texts, account)).findings.map(it => {
    "{it.kind.name}: {it.title} at {it.places.map(wording.line).join(" ")}"
  })
}

// Returns each entry as "date description net balance status sources".
pub fn table_of(texts: [Text], account: Account? = none) -> List<Text> {
  report_of(workbook_of(texts, account)).entries.map(entry => {
    amount = if entry.in_or_out is some(unsigned) {
      "±{unsigned}"
    } else {
      wording.money(entry.net())
    }

    balance = entry.balance.map(it => "{it}") else "_"
    sources = entry.sources.map(wording.line).join("+")
    "{entry.date} {entry.description} {amount} {balance} {entry.status.name} {sources}"
  })
}

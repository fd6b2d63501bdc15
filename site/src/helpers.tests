import time { Date }

import ./report/report { report_of }
import ./report/wording
import ./workbook { Workbook }

pub const today = Date { year: 2027, month: 1, day: 9 }

pub fn workbook_of(texts: [Text]) -> Workbook {
  var workbook = Workbook {}
  for text in texts { _ = workbook.add(text, today) }
  workbook
}

// Returns each finding as "kind: title at lines".
pub fn outline(texts: [Text]) -> List<Text> {
  report_of(workbook_of(texts)).findings.map(it => {
    "{it.kind.name}: {it.title} at {it.places.map(wording.line).join(" ")}"
  })
}

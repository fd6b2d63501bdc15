import time { Date }

import ./workbook { Workbook }

pub const today = Date { year: 2027, month: 1, day: 9 }

pub fn workbook_of(texts: [Text]) -> Workbook {
  var workbook = Workbook {}
  for text in texts { _ = workbook.add(text, today) }
  workbook
}

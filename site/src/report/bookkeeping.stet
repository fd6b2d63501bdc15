// The table as a bookkeeping program takes it. That skips any line whose ID it has met before, so
// an ID is made only of what every statement agrees on, and never of wording, lines or balances.
import time { Date }

import ./entry { Entry, Money }

// `nth` counts, from 1, the table's rows that have this date and signed amount.
pub data Id { date: Date, cents: Int, nth: Int }

pub data Line { date: Date, amount: Money, description: Text, id: Id }

// If this form changed, everything that has been imported would be imported again.
pub fn Id.written(self) -> Text {
  "{if @cents < 0 { "out" } else { "in" }}-{@date}-{@cents.abs()}-{@nth}"
}

pub fn lines_of(entries: [Entry]) -> List<Line> {
  var lines = List<Line>(), seen = Map<(Date, Int), Int>()
  for entry in entries {
    (date, cents) = (entry.date, entry.net())
    nth = 1 + (seen.get((date, cents)) else 0)
    seen[(date, cents)] = nth
    lines.push(Line {
      date,
      amount: Money.units(cents),
      description: entry.description,
      id: Id { date, cents, nth },
    })
  }

  lines
}

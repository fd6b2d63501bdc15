// The table as a bookkeeping program takes it. That skips any line whose ID it has met before, so
// an ID is made only of what every statement agrees on, and never of wording, lines or balances.
import time { Date }

import ./entry { Entry, Money }
import ./finding { Finding }
import ./report { Report }
import ./wording

// `nth` counts, from 1, the table's rows that have this date and signed amount.
pub data Id { date: Date, cents: Int, nth: Int }

pub data Line { date: Date, amount: Money, description: Text, id: Id }

// What has to be settled first, since a line has no status to show any doubt.
pub type Unsettled = question(Text) | no_sign(amount: Text)

pub fn Unsettled.advice(self) -> Text {
  match self {
    :question(question) => "Answer this first: {question}"
    :no_sign(amount) => "There’s no sign for {amount}. First mend what doesn’t add up, or mark it as in or out in the table."
  }
}

// If this form changed, everything that has been imported would be imported again.
pub fn Id.written(self) -> Text {
  "{if @cents < 0 { "out" } else { "in" }}-{@date}-{@cents.abs()}-{@nth}"
}

pub fn lines_of(report: Report) -> List<Line> {
  if report.findings.first_where(it => it.kind == :question) is some(finding) {
    fail Unsettled.question(question_in(finding, report.entries))
  }

  if report.entries.first_where(it => it.in_or_out is not none) is some(entry) {
    fail Unsettled.no_sign(amount_on_line(entry))
  }

  numbered(report.entries)
}

fn numbered(entries: [Entry]) -> List<Line> {
  var lines = List<Line>(), seen = Map<(Date, Int), Int>()
  for entry in entries {
    (date, cents) = (entry.date, entry.net())
    nth = 1 + (seen.get((date, cents)) else 0)
    seen[(date, cents)] = nth
    lines.push(Line {
      date,
      amount: Money.units(cents),
      description: entry.description,
      id: Id { date, cents, nth },
    })
  }

  lines
}

// A question about signs has a title that doesn't say which amounts it's asking about.
fn question_in(finding: Finding, entries: [Entry]) -> Text {
  [:choose_signs([place, ..])] = finding.remedies else return finding.title
  entry = entries.first_where(it => it.sources.has(place)) else panic("every row is in the table")
  "Which way did {amount_on_line(entry)} go?"
}

fn amount_on_line(entry: Entry) -> Text {
  "the {wording.money(entry.amount())} on line {wording.line(entry.sources[0])}"
}

// The table as a bookkeeping program takes it. That skips any line whose ID it has met before, so
// an ID is made only of what every statement agrees on, and never of wording, lines or balances.
import time { Date }

import ../ledger/row { Cents }
import ./entry { Entry, Money }
import ./finding { Finding }
import ./report { Report }
import ./by_stretch { net_is_shown }
import ./wording

// `nth` counts, from 1, the table's rows that have this date and signed amount.
pub data Id { date: Date, cents: Int, nth: Int }

pub data BookLine { date: Date, amount: Money, description: Text, id: Id }

// What has to be settled first, since a line has no status to show any doubt.
pub type Unsettled = question(Text) | no_sign(amount: Text)

pub fn Unsettled.advice(self) -> Text {
  match self {
    :question(question) => "Answer this first: {question}"
    :no_sign(amount) => "There’s no sign for {amount}. First mend what doesn’t add up, or mark it as in or out in the table."
  }
}

// If this form changed, everything that has been imported would be imported again.
pub fn Id.written(self) -> Text {
  claim result[0] is 'a'..='z' and result.bytes.all(it => it is 'a'..='z' | '0'..='9' | '-')
  claim if Cents.of(@cents.abs()) is not none and 1 <= @nth <= 1_000_000_000 { result.size <= 40 }

  proof has_few_digits(@cents.abs(), 14)
  proof has_few_digits(@nth, 10)
  "{if @cents < 0 { "out" } else { "in" }}-{@date}-{@cents.abs()}-{@nth}"
}

proof fn has_few_digits(number: Int, digits: Int) {
  require digits >= 1
  claim if 0 <= number < 10.power(digits) { decimal(number).size <= digits }

  if digits > 1 { has_few_digits(number / 10, digits - 1) }
}

// How many of the table's rows have that date and signed amount.
spec fn like_rows(entries: [Entry], date: Date, cents: Int) -> Int {
  entries.count(it => it.date == date and it.net() == cents)
}

// Whether there's a line for each row, in order, and its ID counts the like rows down to that one.
spec fn are_lines_for(lines: [BookLine], entries: [Entry]) -> Bool {
  lines.size == entries.size and every i in 0..lines.size {
    lines[i].date == entries[i].date
      and lines[i].amount.units == entries[i].net()
      and lines[i].description == entries[i].description
      and lines[i].id.date == entries[i].date
      and lines[i].id.cents == entries[i].net()
      and lines[i].id.nth == like_rows(entries[..=i], entries[i].date, entries[i].net())
  }
}

pub fn lines_of(report: Report) -> List<BookLine> {
  claim fails
    == (report.findings.any(it => it.kind is :question)
      or report.entries.any(it => it.in_or_out is not none))

  claim if succeeds { are_lines_for(result, report.entries) }

  // Each line has the amount that the table shows, with a minus just if it's in the Out column.
  claim if succeeds {
    every i, entry in report.entries {
      result[i].amount.units.abs() == entry.amount()
        and (result[i].amount.units < 0) == (entry.money_out is not none)
    }
  }

  if report.findings.first_where(it => it.kind == :question) is some(finding) {
    fail Unsettled.question(question_in(finding, report.entries))
  }

  if report.entries.first_where(it => it.in_or_out is not none) is some(entry) {
    fail Unsettled.no_sign(amount_on_line(entry))
  }

  prove every i in 0..report.entries.size { report.entries[i].nets_as_shown() } by {
    net_is_shown(report.entries, report.stretches, i, report.stretches.size)
  }

  numbered(report.entries)
}

fn numbered(entries: [Entry]) -> List<BookLine> {
  claim are_lines_for(result, entries)

  var lines = List<BookLine>(), seen = Map<(Date, Int), Int>()
  for at, entry in entries {
    invariant are_lines_for(lines, entries[..at])
    invariant every day: Date {
      every move: Int {
        (seen.get((day, move)) else 0) == like_rows(entries[..at], day, move)
      }
    }

    (date, cents) = (entry.date, entry.net())
    nth = 1 + (seen.get((date, cents)) else 0)
    seen[(date, cents)] = nth
    lines.push(BookLine {
      date,
      amount: Money.units(cents),
      description: entry.description,
      id: Id { date, cents, nth },
    })
  }

  lines
}

// A question about signs has a title that doesn't say which amounts it's asking about.
fn question_in(finding: Finding, entries: [Entry]) -> Text {
  [:choose_signs([place, ..])] = finding.remedies else return finding.title
  entry = entries.first_where(it => it.sources.has(place)) else panic("every row is in the table")
  "Which way did {amount_on_line(entry)} go?"
}

fn amount_on_line(entry: Entry) -> Text {
  "the {wording.money(entry.amount())} on line {wording.line(entry.sources[0])}"
}

// No line makes the program skip another of the same download.
pub proof fn ids_differ(lines: [BookLine], entries: [Entry], earlier: Int, later: Int) {
  require are_lines_for(lines, entries) and 0 <= earlier < later < lines.size
  claim lines[earlier].id != lines[later].id
}

// So which IDs a day has depends only on its signed amounts.
proof fn ids_are_counted(lines: [BookLine], entries: [Entry], id: Id) {
  require are_lines_for(lines, entries)
  claim lines.any(it => it.id == id) == (1 <= id.nth <= like_rows(entries, id.date, id.cents))

  if lines.size > 0 {
    ids_are_counted(lines[..lines.size - 1], entries[..entries.size - 1], id)
  }
}

spec fn moves_on(entries: [Entry], day: Date) -> [Int] {
  entries.filter(it => it.date == day).map(it => it.net())
}

// Two tables with the same signed amounts on a day, in any order, give the same IDs for it.
pub proof fn same_day_same_ids(
  lines: [BookLine],
  entries: [Entry],
  other_lines: [BookLine],
  other_entries: [Entry],
  id: Id,
) {
  require are_lines_for(lines, entries) and are_lines_for(other_lines, other_entries)
  require is_permutation(moves_on(entries, id.date), moves_on(other_entries, id.date))
  claim lines.any(it => it.id == id) == other_lines.any(it => it.id == id)

  prove like_rows(entries, id.date, id.cents) == moves_on(entries, id.date).count_of(id.cents)
  prove like_rows(other_entries, id.date, id.cents)
    == moves_on(other_entries, id.date).count_of(id.cents)

  ids_are_counted(lines, entries, id)
  ids_are_counted(other_lines, other_entries, id)
}

pub proof fn written_ids_differ(one: Id, other: Id) {
  require one != other
  claim one.written() != other.written()
}

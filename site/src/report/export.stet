// The table as a spreadsheet takes it. A payee chooses its own description, so both writers stop a
// cell from running as a formula.
import csv
import extra/data_table/clipboard_text

import ./entry { Entry, Money }
import ./wording

const headings: List<Text> = [
  "Date", "Description", "Money in", "Money out", "In or out", "Balance", "Status", "Lines", "Note",
]

pub fn as_csv(entries: [Entry]) -> Text {
  var writer = csv.Writer.for_people(',', [:general, :words])
  for row in rows(entries) { writer.write_row(row) }

  // Excel needs the mark at the start to read the file as UTF-8.
  "\u{feff}{writer.take_text()}"
}

pub fn for_clipboard(entries: [Entry]) -> Text { clipboard_text.write(rows(entries)) }

fn rows(entries: [Entry]) -> List<List<Text>> { [headings] + entries.map(cells) }

fn cells(entry: Entry) -> List<Text> {
  [
    "{entry.date}",
    entry.description,
    cell(entry.money_in),
    cell(entry.money_out),
    cell(entry.in_or_out),
    cell(entry.balance),
    entry.status.label,
    entry.sources.map(wording.line).join(" "),
    entry.note,
  ]
}

fn cell(value: Money?) -> Text { value.map(it => "{it}") else "" }

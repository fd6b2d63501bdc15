// The table as a spreadsheet or a bookkeeping program takes it. A payee chooses its own
// description, so every writer stops a cell from running as a formula.
import csv
import extra/data_table/clipboard_text

import ./bookkeeping { BookLine }
import ./entry { Entry, Money }
import ./wording

const headings: List<Text> = [
  "Date", "Description", "Money in", "Money out", "In or out", "Balance", "Status", "Lines", "Note",
]

pub fn as_csv(entries: [Entry]) -> Text {
  var writer = csv.Writer.for_people(',', [:general, :words])
  for row in rows(entries) { writer.write_row(row) }

  // Excel needs the mark at the start to read the file as UTF-8.
  "\u{feff}{writer.take_text()}"
}

pub fn for_clipboard(entries: [Entry]) -> Text { clipboard_text.write(rows(entries)) }

// This has no mark at the start, which a program could take for part of the first heading.
pub fn for_bookkeeping(lines: [BookLine]) -> Text {
  var writer = csv.Writer.for_people(',', [:general, :general, :words])
  writer.write_row(["Date", "Amount", "Description", "ID"])
  for line in lines {
    writer.write_row(["{line.date}", "{line.amount}", line.description, line.id.written()])
  }

  with_fewest_quotes(writer.take_text())
}

// The writer for people quotes every cell of a row that has a minus. Its marks stay.
fn with_fewest_quotes(file: Str) -> Text {
  written = csv.rows(file, ',') catch _ { panic("the writer's own file can be read") }
  var writer = csv.Writer.for_programs(',')
  for row in written { writer.write_row(row) }

  writer.take_text()
}

fn rows(entries: [Entry]) -> List<List<Text>> { [headings] + entries.map(cells) }

fn cells(entry: Entry) -> List<Text> {
  [
    "{entry.date}",
    entry.description,
    cell(entry.money_in),
    cell(entry.money_out),
    cell(entry.in_or_out),
    cell(entry.balance),
    entry.status.label,
    entry.sources.map(wording.line).join(" "),
    entry.note,
  ]
}

fn cell(value: Money?) -> Text { value.map(it => "{it}") else "" }

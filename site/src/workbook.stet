// All that the customer has given the page. Everything that it shows is worked out from this.
import json { Json }
import time { Date }

import ./ledger/join { Answer }
import ./ledger/row { Place }
import ./reading/account { Account, MinusMeaning }
import ./reading/dashes { DashMeaning }
import ./reading/pencil { Pencil, with_marks }
import ./reading/printed_date { DateOrder }
import ./reading/spaces { SpaceMeaning }

// A setting that's none is left for the page to work out.
pub data Statement {
  key id: Int,
  text: Text,
  pasted_on: Date,
  first_year: time.Year? = none,
  is_newest_first: Bool? = none,
  overlap: Answer? = none,
  minus: MinusMeaning? = none,
  dash: DashMeaning? = none,
  is_grouping_off: Bool = false,
  space: SpaceMeaning? = none,
}

pub data Workbook {
  statements: List<Statement> = [],
  account: Account? = none,
  date_order: DateOrder? = none,
}

Workbook is Json

// Statements are called A to Z, then AA, AB and so on.
pub fn name_of(id: Int) -> Text {
  if id < 1 { return "" }
  name_of((id - 1) / 26) + "ABCDEFGHIJKLMNOPQRSTUVWXYZ"[(id - 1) % 26..].first_bytes(1)
}

// Returns the new statement's id.
pub fn Workbook.add(edit self, text: Str, today: Date) -> Int {
  id = @next_id()
  @statements.push(Statement {
    id,
    text: text.replace("\r\n", "\n").replace("\r", "\n"),
    pasted_on: today,
  })

  id
}

pub fn Workbook.statement(self, id: Int) -> edit Statement? {
  @statements.first_where(it => it.id == id)
}

// The settings go with the last statement, since the next may be from another bank.
pub fn Workbook.remove(edit self, id: Int) {
  @statements.retain(it => it.id != id)
  if @statements.is_empty() { self = Workbook {} }
}

pub fn Workbook.mark(edit self, places: [Place], pencil: Pencil?) {
  for edit statement in @statements {
    lines = places.filter(place => place.statement == statement.id).map(place => place.line)
    statement.text = with_marks(statement.text, lines, pencil)
  }
}

// Makes that line and those below it a statement of their own. It goes next in the list, since a
// statement with no year takes it from the one before. Its figures mean what they did.
pub fn Workbook.split_at(edit self, place: Place) {
  at = @statements.find_where(it => it.id == place.statement) else return
  whole = copy @statements[at]
  lines = whole.text.split_text("\n").map(line => Text(line))
  if not (1 < place.line <= lines.size) { return }
  @statements[at].text = lines[..place.line - 1].join("\n")
  @statements.insert(at + 1, Statement {
    id: @next_id(),
    text: lines[place.line - 1..].join("\n"),
    pasted_on: whole.pasted_on,
    minus: whole.minus,
    dash: whole.dash,
    space: whole.space,
    is_grouping_off: whole.is_grouping_off,
  })
}

fn Workbook.next_id(self) -> Int { 1 + (@statements.map(it => it.id).max() else 0) }

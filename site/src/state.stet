// What the page remembers. Every change to the workbook goes through here, so that it can be
// undone.
import locale
import storage
import time
import extra/undo

import ./ledger/row { Place }
import ./reading/pencil { Pencil }
import ./report/report { report_of }
import ./workbook { Statement, Workbook }

const undo_steps = 100

var history = undo.History<Workbook>.new(undo_steps)

// The statement that the last change typed into, if it was typing.
var typed_into: Int? = none

// Another tab's work can't be undone from this one.
live saved = storage.slot("workbook", Workbook {}, on.outside_change: forget_history())

pub live workbook = @saved.value
pub live report = report_of(@workbook)
pub live can_undo = @history.can_undo()
pub live can_redo = @history.can_redo()

pub fn add_statements(texts: [Text]) {
  now = Clock.now()
  today = locale.local_date(now) else time.date(now)
  change(it => for text in texts { _ = it.add(text, today) })
}

pub fn mark(places: [Place], pencil: Pencil?) { change(it => it.mark(places, pencil)) }

pub fn change_statement(id: Int, make_change: fn(edit Statement)) {
  change(it => if edit it.statement(id) is some(statement) { make_change(edit statement) })
}

// A run of typing in one statement is undone in one step.
pub fn retype(id: Int, text: Str) {
  var changed = copy @workbook
  if edit changed.statement(id) is some(statement) { statement.text = text }
  if changed == @workbook { return }
  if @typed_into != id { @history.record(@workbook) }
  save(changed)
  @typed_into = id
}

pub fn change(make_change: fn(edit Workbook)) {
  var changed = copy @workbook
  make_change(edit changed)
  if changed == @workbook { return }
  @history.record(@workbook)
  save(changed)
}

pub fn undo() {
  var restored = copy @workbook
  if @history.undo(edit restored) { save(restored) }
}

pub fn redo() {
  var restored = copy @workbook
  if @history.redo(edit restored) { save(restored) }
}

fn save(changed: Workbook) {
  @saved.set(changed)
  @typed_into = none
}

fn forget_history() {
  @history.clear()
  @typed_into = none
}

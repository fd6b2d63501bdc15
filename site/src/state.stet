// What the page remembers. Every change to the workbook goes through here, so that it can be
// undone.
import locale
import storage
import time
import extra/undo

import ./ledger/row { Place }
import ./reading/pencil { Pencil }
import ./report/report { report_of }
import ./workbook { Statement, Workbook }

const undo_steps = 100
const typing_pause = 250ms

var history = undo.History<Workbook>.new(undo_steps)

// The statement that the last change typed into, if it was typing.
var typed_into: Int? = none

// A statement's id, and the text that it will have at the next pause.
var unsaved: (Int, Text)? = none

// Another tab's work can't be undone from this one.
live saved = storage.slot("workbook", Workbook {}, on.outside_change: forget_history())

// What's in the paste form. It's this tab's alone, and goes when the tab is closed.
live saved_draft = storage.slot("draft", "", area: :session)

pub live draft = @saved_draft.value
pub live workbook = @saved.value
pub live report = report_of(@workbook)
pub live is_typing = @unsaved is not none
pub live can_undo = @history.can_undo()
pub live can_redo = @history.can_redo()

pub fn set_draft(text: Text) { @saved_draft.set(text) }

pub fn add_statements(texts: [Text]) {
  now = Clock.now()
  today = locale.local_date(now) else time.date(now)
  change(it => for text in texts { _ = it.add(text, today) })
}

pub fn mark(places: [Place], pencil: Pencil?) { change(it => it.mark(places, pencil)) }

pub fn change_statement(id: Int, make_change: fn(edit Statement)) {
  change(it => if edit it.statement(id) is some(statement) { make_change(edit statement) })
}

// Years of statements take a moment to work through, so that waits for a pause in the typing.
pub action retype(id: Int, text: Text) {
  restart if running

  @unsaved = (id, text)
  await sleep(typing_pause)
  finish_typing()
}

// The pause never comes if the page is closed, reloaded or put away first.
task save_on_leaving {
  loop {
    await Window.wait_for(["pagehide", "visibilitychange"])
    finish_typing()
  }
}

// A run of typing in one statement is undone in one step.
pub fn finish_typing() {
  (id, text) = @unsaved.take() else return
  var changed = copy @workbook
  if edit changed.statement(id) is some(statement) { statement.text = text }
  if changed == @workbook { return }
  if @typed_into != id { @history.record(@workbook) }
  save(changed)
  @typed_into = id
}

pub fn change(make_change: fn(edit Workbook)) {
  finish_typing()
  var changed = copy @workbook
  make_change(edit changed)
  if changed == @workbook { return }
  @history.record(@workbook)
  save(changed)
}

pub fn undo() {
  finish_typing()
  var restored = copy @workbook
  if @history.undo(edit restored) { save(restored) }
}

pub fn redo() {
  finish_typing()
  var restored = copy @workbook
  if @history.redo(edit restored) { save(restored) }
}

fn save(changed: Workbook) {
  @saved.set(changed)
  @typed_into = none
}

fn forget_history() {
  @history.clear()
  @typed_into = none
}

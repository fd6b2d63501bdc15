// What the customer is looking at. None of this is saved.
import ./ledger/row { Place }
import ./state

// How far below the top of its list a line is brought, in pixels.
const scroll_margin = 140.0

// A narrow window shows one of these at a time.
pub type Side = table | statements

var wanted: Int? = none
pub var line: Place? = none
pub var is_editing = false
pub var side = Side.table

// It falls back to the first statement, since the one that was wanted may have been removed.
pub live statement: Int? = {
  ids = state.workbook.statements.map(it => it.id)
  if @wanted is some(id) and ids.has(id) { id } else { ids.first() }
}

// The next statements to be pasted start with a clean slate.
task start_over {
  run while state.workbook.statements.is_empty()

  show_statement(none)
  @side = :table
}

pub fn show_side(chosen: Side) { @side = chosen }

pub fn show_statement(id: Int?) {
  @wanted = id
  @line = none
  @is_editing = false
}

pub fn toggle_editing() { @is_editing = not @is_editing }

pub fn toggle_line(place: Place) {
  @line = if @line == place { none } else { place }
}

pub action show_line(place: Place) {
  restart if running

  @wanted = place.statement
  @line = place.whole_line()
  @is_editing = false
  @side = :statements
  await next_draw()
  Window.scroll_to_row("lines", "{place.line}", -scroll_margin)
}

// The statements that were pasted, one at a time.
import icons { Icon }
import widgets/dialog
import widgets/tabs

import ../focus
import ../reading/reading { Reading }
import ../report/wording
import ../state
import ../workbook { name_of }
import ./editor { Editor }
import ./paste_form { PasteForm }
import ./settings { Settings }
import ./source_lines { SourceLines }

pub view Statements() {
  live ids = state.workbook.statements.map(it => it.id)

  <section class="statements" aria-label="Statements">
    if focus.statement is some(id) {
      <header>
        <tabs.Tabs
          id="statements"
          aria-label="Statements"
          items={@ids}
          selected={id}
          on.select={focus.show_statement(value)}
        >
          view label(each) { {name_of(each)} }
        </tabs.Tabs>
        <AddButton/>
      </header>
      <tabs.Panel id="statements" class="panel">
        for reading in state.report.readings.list if reading.id == id {
          <StatementPanel reading={reading}/>
        }
      </tabs.Panel>
    }
  </section>
}

view AddButton() {
  var is_open = false

  fn finish() {
    @is_open = false
    focus.show_statement(state.workbook.statements.last()?.id)
  }

  <button class="small" on.click={@is_open = true}><Icon name={icons.plus}/>"Add another"</button>
  if @is_open {
    <dialog.Dialog class="add-dialog" aria-label="Add a statement" on.close={@is_open = false}>
      <h2>"Add a statement"</h2>
      <p class="muted">
        "It can be from any time, and can overlap the others, if it’s for the same account."
      </p>
      <PasteForm on.add={finish()}>
        <button type="button" class="ghost end" on.click={@is_open = false}>"Cancel"</button>
      </PasteForm>
    </dialog.Dialog>
  }
}

view StatementPanel(reading: Reading) {
  <div class="sheet-heading">
    <hgroup>
      <h2>"Statement {name_of(reading.id)}"</h2>
      <p>
        if reading.period() is some(period) { "{wording.days(period)} · " }
        {reading.rows.size.with_noun("transaction", "transactions")}
      </p>
    </hgroup>
    <button class="small" class.ghost={not focus.is_editing} on.click={focus.toggle_editing()}>
      if focus.is_editing {
        <Icon name={icons.check}/>"Done"
      } else {
        <Icon name={icons.pencil}/>"Edit"
      }
    </button>
    <Settings reading={reading}/>
    <button
      class="ghost icon"
      aria-label="Remove statement"
      data-tip="Remove statement"
      on.click={state.change(it => it.remove(reading.id))}
    >
      <Icon name={icons.trash_2}/>
    </button>
  </div>
  if focus.is_editing and state.workbook.statement(reading.id) is some(statement) {
    <Editor id={statement.id} text={statement.text}/>
  } else {
    <SourceLines reading={reading}/>
  }
}

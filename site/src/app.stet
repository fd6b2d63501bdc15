import icons { Icon }
import widgets/toasts
import widgets/tooltips

import ./state
import ./views/welcome { Welcome }
import ./views/workspace { Workspace }
import ./workbook { Workbook }

view Page() {
  <div class="app">
    <TopBar/>
    if state.workbook.statements.is_empty() { <Welcome/> } else { <Workspace/> }
    <toasts.ToastList/>
    <tooltips.Tooltips/>
  </div>
}

view TopBar() {
  <header class="top-bar">
    <img src="/icon.svg" alt="" width="26" height="26"/>
    <h1>"Statement Text to Transactions"</h1>
    if state.can_undo or state.can_redo {
      <button
        class="ghost icon"
        aria-label="Undo"
        data-tip="Undo"
        disabled={not state.can_undo}
        on.click={state.undo()}
      >
        <Icon name={icons.undo_2}/>
      </button>
      <button
        class="ghost icon"
        aria-label="Redo"
        data-tip="Redo"
        disabled={not state.can_redo}
        on.click={state.redo()}
      >
        <Icon name={icons.redo_2}/>
      </button>
    }
    if not state.workbook.statements.is_empty() {
      <button class="ghost" on.click={clear_all()}>"Clear all"</button>
    }
  </header>
}

fn clear_all() {
  state.change(it => it = Workbook {})
  state.set_draft("")
  toasts.show("Cleared. Undo brings it back until you leave the page.")
}

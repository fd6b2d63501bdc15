// Takes the whole table away, whatever it's searched or sorted by.
import browser
import icons { Icon }
import widgets/toasts

import ../report/export { as_csv, for_clipboard }
import ../state

pub view ExportButtons() {
  live is_empty = state.report.entries.is_empty()

  <button disabled={@is_empty} on.click={copy_table()}>
    <Icon name={icons.clipboard}/>"Copy table"
  </button>
  <button class="primary" disabled={@is_empty} on.click={download()}>
    <Icon name={icons.download}/>"Download CSV"
  </button>
}

action copy_table() {
  skip if running

  if await Clipboard.write(for_clipboard(state.report.entries)) {
    announce("Copied")
  } else {
    toasts.show("This browser wouldn’t copy it. Download it instead.", kind: :error)
  }
}

fn download() {
  Files.download(File([as_csv(state.report.entries)], "transactions.csv"))
  announce("Downloaded")
}

fn announce(verb: Str) {
  count = state.report.entries.size
  done = "{verb} {count.with_noun("transaction", "transactions")}"
  open = count - state.report.totals().verified
  if open == 0 {
    toasts.show("{done}.", kind: :success)
  } else {
    toasts.show("{done}, of which {open.with_noun("isn’t", "aren’t")} verified.")
  }
}

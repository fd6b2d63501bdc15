// Takes the whole table away, whatever it's searched or sorted by.
import browser
import icons { Icon }
import widgets/toasts

import ../report/bookkeeping { lines_of }
import ../report/export { as_csv, for_bookkeeping, for_clipboard }
import ../state

pub view ExportButtons() {
  live is_empty = state.report.entries.is_empty()

  <button disabled={@is_empty} on.click={copy_table()}>
    <Icon name={icons.clipboard}/>"Copy table"
  </button>
  <button class="primary" disabled={@is_empty} on.click={download()}>
    <Icon name={icons.download}/>"Download CSV"
  </button>
  <button disabled={@is_empty} on.click={download_for_bookkeeping()}>
    <Icon name={icons.download}/>"Download for bookkeeping"
  </button>
}

action copy_table() {
  skip if running

  if await Clipboard.write(for_clipboard(state.report.entries)) {
    announce("Copied")
  } else {
    toasts.show("This browser wouldn’t copy it. Download it instead.", kind: :error)
  }
}

fn download() {
  Files.download(File([as_csv(state.report.entries)], "transactions.csv"))
  announce("Downloaded")
}

fn download_for_bookkeeping() {
  lines = lines_of(state.report) catch unsettled {
    toasts.show("Nothing was saved. {unsettled.advice()}", kind: :warning, duration: 10s)
    return
  }

  Files.download(File([for_bookkeeping(lines)], "bookkeeping.csv"))
  announce("Downloaded")
}

fn announce(verb: Str) {
  count = state.report.entries.size
  done = "{verb} {count.with_noun("transaction", "transactions")}"
  open = count - state.report.totals().verified
  if open == 0 {
    toasts.show("{done}.", kind: :success)
  } else {
    toasts.show("{done}, of which {open.with_noun("isn’t", "aren’t")} verified.")
  }
}

// Where a statement's text comes in.
import uploads
import widgets/toasts

import ../state

pub view PasteForm(on.add, children: view()) {
  fn submit() {
    if state.draft.is_blank() { return }
    state.add_statements([state.draft])
    state.set_draft("")
    on.add()
  }

  action open(files: List<File>) {
    queue if running

    texts = await read_texts(files)
    if texts.is_empty() { return }
    state.add_statements(texts)
    await on.add()
  }

  <uploads.DropZone on.files={open(value)}>
    <form class="paste-form" on.submit={submit()}>
      <textarea
        aria-label="Statement text"
        placeholder="Select a whole statement, with its heading and balances, and paste it here."
        spellcheck="false"
        autofocus
        value={state.draft}
        on.input={state.set_draft(value)}
      ></textarea>
      <div class="row">
        <button class="primary" disabled={state.draft.is_blank()}>"Add statement"</button>
        <uploads.FileButton accept=".txt,.tsv,text/plain" on.files={open(value)}>
          "Open text files"
        </uploads.FileButton>
        children()
      </div>
    </form>
  </uploads.DropZone>
}

fn read_texts(files: List<File>) -> List<Text> {
  var texts = List<Text>()
  for file in files {
    if await Files.read_text(file) is some(text) and not text.starts_with("%PDF") {
      texts.push(text)
    } else {
      toasts.show(
        "{Files.name(file)} isn’t plain text. Open it, copy its text, and paste that.",
        kind: :error,
      )
    }
  }

  texts
}

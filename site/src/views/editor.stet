// Edits a statement's text. The table follows the typing, so there's no draft to lose.
import extra/code_view { CodeField, Mark }

import ../focus
import ../state

pub view Editor(id: Int, text: Text) {
  var typed = text

  // The lines that findings are pinned to stay marked until they're mended.
  live marks = {
    lines = text.split_text("\n")
    state.report.findings
      .flat_map(finding => finding.pinned())
      .filter(place => place.statement == id and place.line <= lines.size)
      .map(place => Mark { line: place.line, start: 0, end: lines[place.line - 1].size })
  }

  // An answer, an Undo or another tab can change the text too.
  task follow_text {
    restart on text

    if not state.is_typing { @typed = text }
  }

  task go_to_line {
    line = focus.line?.line else 1
    Window.place_caret(
      "editor",
      text.split_text("\n").first_items(line).map(it => Text(it)).join("\n"),
    )
  }

  <div class="editor">
    <CodeField
      id="editor"
      aria-label="Text of the statement"
      indent={"\t"}
      marks={@marks}
      value={edit @typed}
      on.input={state.retype(id, @typed)}
      on.blur={state.finish_typing()}
    />
  </div>
}

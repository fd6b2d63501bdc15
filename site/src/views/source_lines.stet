// A statement's text, with what was made of each line.
import ../focus
import ../reading/pencil { Pencil }
import ../reading/reading { Reading }
import ../report/annotation { Annotation, annotate }
import ../state

pub view SourceLines(reading: Reading) {
  live annotations = annotate(reading, state.report)

  <ol id="lines" class="lines" aria-label="Lines">
    for annotation in @annotations key annotation.place.line row_height 25 {
      <SourceLine annotation={annotation}/>
    }
  </ol>
}

view SourceLine(annotation: Annotation) {
  live is_open = focus.line == annotation.place

  <li
    class="line role-{annotation.role.name} is-{annotation.flag?.name else "plain"}"
    class.open={@is_open}
  >
    <button
      class="plain line-text"
      data-line={annotation.place.line}
      aria-expanded={@is_open}
      disabled={annotation.role == :blank}
      on.click={focus.toggle_line(annotation.place)}
    >
      line = annotation.line
      <span class="line-number">"{line.number} "</span>
      <span class="words">
        if line.date_text != "" { <span class="date">{line.date_text}</span> " " }
        {line.words.join(" ")}
        for at, figure in line.figures key at {
          " "
          if annotation.dash_before(at) is some(dash) { "{dash} " }
          <span class="figure" class.amount={at == 0 and annotation.role == :transaction}>
            {figure.text}
          </span>
        }
        if line.pencil is some(pencil) { " " <span class="pencil">{pencil.text()}</span> }
      </span>
      <span class="tag">{annotation.tag()}</span>
    </button>
    if @is_open { <LineDetail annotation={annotation}/> }
  </li>
}

view LineDetail(annotation: Annotation) {
  fn mark(pencil: Pencil?) { state.mark([annotation.place], pencil) }

  // An answer is written on every statement's line for the transaction.
  fn take_back() {
    state.mark(annotation.entries.flat_map(it => it.sources) + [annotation.place], none)
  }

  <div class="line-detail">
    <p>{annotation.explanation()}</p>
    <div class="row">
      match annotation.line.pencil {
        some(:skip) => <button class="small" on.click={mark(none)}>"Put it back"</button>
        some(_) => <button class="small" on.click={take_back()}>"Take back my answer"</button>
        none => if annotation.role != :set_aside {
          <button class="small" on.click={mark(:skip)}>"Leave this line out"</button>
        } else if not annotation.line.figures.is_empty() {
          <button class="small" on.click={mark(:money_in)}>"It’s money in"</button>
          <button class="small" on.click={mark(:money_out)}>"It’s money out"</button>
        }
      }
    </div>
  </div>
}

// The questions, gaps and differences, each with what can be done about it.
import icons { Icon }

import ../report/finding { Finding }
import ../state
import ./line_links { LineLinks }
import ./remedies { RemedyButtons }

const first_few = 4

pub view Findings() {
  var shows_all = false
  live findings = state.report.findings
  live shown = if @shows_all { @findings.size } else { min(first_few, @findings.size) }

  <section class="findings" aria-label="To look at" tabindex="-1">
    if @findings.is_empty() {
      <p class="all-clear is-verified">
        <Icon name={icons.circle_check}/>
        "Everything adds up to the cent, from the first balance to the last."
      </p>
    }
    for at, finding in @findings[..@shown] key at { <FindingCard finding={finding}/> }
    if @shown < @findings.size {
      <button class="ghost" on.click={@shows_all = true}>
        "Show {@findings.size - @shown} more"
      </button>
    }
  </section>
}

view FindingCard(finding: Finding) {
  <article class="finding is-{finding.kind.name}">
    <header>
      <span class="kind">{finding.kind.label}</span>
      <h3>{finding.title}</h3>
      <LineLinks places={finding.places}/>
    </header>
    <p>{finding.detail}</p>
    for at, remedy in finding.remedies key at { <RemedyButtons remedy={remedy}/> }
  </article>
}

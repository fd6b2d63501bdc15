// The finished table, under a summary of it.
import ../report/wording { money }
import ../state
import ./chart { Chart }
import ./entry_table { EntryTable }
import ./export_buttons { ExportButtons }
import ./findings { Findings }

pub view Result() {
  <div class="result">
    <Summary/>
    <Chart/>
    <Findings/>
    <EntryTable/>
  </div>
}

view Summary() {
  live totals = state.report.totals()
  live count = state.report.entries.size

  <header class="summary">
    <h2>
      "{@totals.verified.with_commas()} of {@count.with_noun("transaction", "transactions")} verified"
    </h2>
    <div class="exports"><ExportButtons/></div>
  </header>
  <Stages/>
  <dl class="stats">
    <div><dt>"Money in"</dt><dd class="success">{money(@totals.money_in)}</dd></div>
    <div><dt>"Money out"</dt><dd>{money(@totals.money_out)}</dd></div>
    if @totals.in_or_out > 0 {
      <div><dt>"Not yet in or out"</dt><dd class="warning">{money(@totals.in_or_out)}</dd></div>
    }
  </dl>
}

view Stages() {
  live tally = state.report.tally()

  <ol class="stages" aria-label="What was done">
    <li>
      <b>{@tally.gathered.with_commas()}</b>
      " gathered from {@tally.lines.with_noun("line", "lines")}"
    </li>
    <li><b>{@tally.years.with_commas()}</b> " given a year"</li>
    <li><b>{@tally.joined.with_commas()}</b> " joined in overlaps"</li>
    <li>
      <b>{@tally.signs.with_commas()}</b> " signed by the balances"
      if state.report.readings.account == :card { ", as a credit card’s" }
    </li>
  </ol>
}

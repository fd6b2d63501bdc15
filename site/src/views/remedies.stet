// The buttons that answer a question or mend a difference.
import time

import ../focus
import ../ledger/join { Answer, Doubt }
import ../ledger/overlap { Way }
import ../ledger/row { Place }
import ../report/entry { Entry }
import ../report/finding { Remedy }
import ../report/wording
import ../state
import ../workbook { name_of }

// Any more signs than this are asked for as these are answered, and in the table.
const max_signs = 5

pub view RemedyButtons(remedy: Remedy) {
  <div class="row remedy">
    match remedy {
      :choose_signs(places) | :settle_dispute(places) => <SignChoices places={places}/>
      :choose_overlap(doubt) => <OverlapChoices doubt={doubt}/>
      :choose_account => {
        <button class="small" on.click={state.change(it => it.account = :card)}>
          "It’s a credit card"
        </button>
        <button class="small" on.click={state.change(it => it.account = :bank)}>
          "It’s a bank account"
        </button>
      }
      :choose_meaning(id, :minus) => {
        <button class="small" on.click={state.change_statement(id, it => it.minus = :payment)}>
          "A payment"
        </button>
        <button class="small" on.click={state.change_statement(id, it => it.minus = :spending)}>
          "Spending"
        </button>
      }
      :choose_meaning(id, :dash) => {
        <button class="small" on.click={state.change_statement(id, it => it.dash = :minus)}>
          "They’re minuses"
        </button>
        <button class="small" on.click={state.change_statement(id, it => it.dash = :empty_column)}>
          "They’re empty columns"
        </button>
      }
      :choose_meaning(id, :space) => {
        <button class="small" on.click={state.change_statement(id, it => it.space = :thousands)}>
          "They’re thousands"
        </button>
        <button class="small" on.click={state.change_statement(id, it => it.space = :description)}>
          "They’re part of the description"
        </button>
      }
      :choose_date_order => {
        <button class="small" on.click={state.change(it => it.date_order = :day_first)}>
          "3 April"
        </button>
        <button class="small" on.click={state.change(it => it.date_order = :month_first)}>
          "March 4"
        </button>
      }
      :choose_direction(id) => {
        <button class="small" on.click={set_direction(id, false)}>
          "The oldest is at the top"
        </button>
        <button class="small" on.click={set_direction(id, true)}>"The newest is at the top"</button>
      }
      :choose_year(id, year) => <YearChoices id={id} guess={year}/>
      :leave_out(places) => <button class="small" on.click={state.mark(places, :skip)}>
        "Leave out {lines(places)}"
      </button>
      :rub_out(places) => <button class="small" on.click={state.mark(places, none)}>
        "Take back my answers here"
      </button>
      :split_at(place) => <button class="small" on.click={split(place)}>
        "Start a new statement at {wording.line(place)}"
      </button>
    }
  </div>
}

view SignChoices(places: [Place]) {
  live open = {
    wanted = Set.of(places)
    state.report.entries.filter(entry => entry.sources.any(place => wanted.has(place)))
  }

  // The largest amounts settle the most, and are the likeliest to be remembered.
  live asked = if @open.size > max_signs {
    @open.sorted_by(entry => -entry.amount())
  } else {
    @open
  }

  <ul class="signs">
    for entry in @asked.first_items(max_signs) { <SignChoice entry={entry}/> }
  </ul>
  if @open.size > max_signs {
    <small class="muted">"and {@open.size - max_signs} more, none larger"</small>
    <button class="small end" on.click={state.mark(@open.flat_map(it => it.sources), :money_out)}>
      "All {@open.size} went out"
    </button>
  }
}

view SignChoice(entry: Entry) {
  <li>
    <time class="muted">{wording.day(entry.date)}</time>
    <span class="what">{entry.description}</span>
    <b>{wording.money(entry.amount())}</b>
    <button
      class="small"
      aria-label="{entry.id} came in"
      on.click={state.mark(entry.sources, :money_in)}
    >
      "Came in"
    </button>
    <button
      class="small"
      aria-label="{entry.id} went out"
      on.click={state.mark(entry.sources, :money_out)}
    >
      "Went out"
    </button>
  </li>
}

view OverlapChoices(doubt: Doubt) {
  for at, way in doubt.question.options key at {
    answer = Answer { question: doubt.question, way }
    <button
      class="small"
      on.click={state.change_statement(doubt.statement, it => it.overlap = answer)}
    >
      {way_label(way, doubt.first_pairs[at], doubt)}
    </button>
  }
}

view YearChoices(id: Int, guess: Int) {
  for year in guess - 3..=guess + 1 {
    <button
      class="small"
      on.click={state.change_statement(id, it => it.first_year = time.Year.of(year))}
    >
      "{year}"
    </button>
  }
}

fn set_direction(id: Int, is_newest_first: Bool) {
  state.change_statement(id, it => it.is_newest_first = is_newest_first)
}

fn split(place: Place) {
  state.change(it => it.split_at(place))
  focus.show_statement(state.workbook.statements.map(it => it.id).max())
}

fn lines(places: [Place]) -> Text {
  if places is [only] { "line {wording.line(only)}" } else { "these {places.size} lines" }
}

// Says just enough to tell the way from the others.
fn way_label(way: Way, first_pair: (Place, Place)?, doubt: Doubt) -> Text {
  var label: Text = if way.shared == 0 {
    "They’re separate transactions"
  } else {
    "{way.shared.with_noun("is", "are")} printed twice"
  }

  rivals = doubt.question.options.filter(it => it.shared == way.shared and it != way)
  if rivals.any(it => it.starts_earlier != way.starts_earlier) {
    label += ", and {name_of(doubt.statement)} comes {if way.starts_earlier { "first" } else { "second" }}"
  }

  if rivals.any(it => it.starts_earlier == way.starts_earlier)
      and first_pair is some((left, right)) {
    label += " ({wording.line(right)} is {wording.line(left)})"
  }

  label
}

// Shows what the page worked out about a statement, and lets the customer overrule it.
import icons { Icon }
import widgets/menus

import ../reading/account { Notation }
import ../reading/dashes { DashMeaning }
import ../reading/dating { YearSource }
import ../reading/reading { Reading }
import ../reading/spaces { SpaceMeaning }
import ../state
import ../workbook { Statement }

// How far back the list of years goes.
const years_offered = 15

pub view Settings(reading: Reading) {
  <menus.Popover
    class="ghost icon"
    aria-label="How it’s read"
    data-tip="How it’s read"
    popup_label="Settings"
  >
    view label() { <Icon name={icons.sliders_horizontal}/> }
    <div class="stack">
      if state.workbook.statement(reading.id) is some(statement) {
        if statement.is_grouping_off or not reading.sections.is_empty() {
          <GroupingField statement={statement}/>
        }
        <YearField reading={reading} statement={statement}/>
        <OrderField reading={reading} statement={statement}/>
        if reading.space is some(space) { <SpaceField statement={statement} meaning={space}/> }
        if reading.dash is some(dash) { <DashField statement={statement} meaning={dash}/> }
        if reading.notation != :bank { <MinusField statement={statement}/> }
      }
      <hr/>
      <AccountFields notation={reading.notation}/>
    </div>
  </menus.Popover>
}

view GroupingField(statement: Statement) {
  <div>
    <label>
      <input
        type="checkbox"
        checked={not statement.is_grouping_off}
        on.change={state.change_statement(statement.id, it => it.is_grouping_off = not checked)}
      />
      "Grouped by kind"
    </label>
    <small class="muted">
      if statement.is_grouping_off {
        "You turned that off, so its headings and totals aren’t used."
      } else {
        "It’s read as grouped, so each section’s heading gives its signs."
      }
    </small>
  </div>
}

view YearField(reading: Reading, statement: Statement) {
  latest = statement.pasted_on.year + 1

  <label>
    "Begins in"
    <select
      aria-label="Begins in"
      disabled={reading.year_source == :transactions}
      value={statement.first_year}
      on.change={state.change_statement(reading.id, it => it.first_year = value)}
    >
      <option value="">"Work it out"</option>
      for year in reverse latest - years_offered..=latest { <option value={year}>"{year}"</option> }
    </select>
    <small>{year_origin(reading.year_source)}</small>
  </label>
}

view OrderField(reading: Reading, statement: Statement) {
  <label>
    "Runs"
    <select
      aria-label="Runs"
      value={statement.is_newest_first}
      on.change={state.change_statement(reading.id, it => it.is_newest_first = value)}
    >
      <option value="">"Work it out"</option>
      <option value="false">"Oldest first"</option>
      <option value="true">"Newest first"</option>
    </select>
    <small>
      if reading.is_by_date {
        "Its rows go by date, and then as printed."
      } else if reading.is_newest_first == true {
        "It’s read from the bottom up."
      } else {
        "It’s read from the top down."
      }
    </small>
  </label>
  if statement.overlap is not none {
    <button class="small" on.click={state.change_statement(reading.id, it => it.overlap = none)}>
      "Ask about its overlap again"
    </button>
  }
}

view SpaceField(statement: Statement, meaning: SpaceMeaning) {
  <label>
    "The 1 in 1 200,00 is"
    <select
      aria-label="The 1 in 1 200,00 is"
      value={statement.space}
      on.change={state.change_statement(statement.id, it => it.space = value)}
    >
      <option value="">"Work it out"</option>
      <option value="thousands">"A thousand"</option>
      <option value="description">"Part of the description"</option>
    </select>
    <small>
      if meaning == :thousands {
        "It’s read as a thousand."
      } else {
        "It’s read as part of the description."
      }
    </small>
  </label>
}

view DashField(statement: Statement, meaning: DashMeaning) {
  <label>
    "A dash before a balance means"
    <select
      aria-label="A dash before a balance means"
      value={statement.dash}
      on.change={state.change_statement(statement.id, it => it.dash = value)}
    >
      <option value="">"Work it out"</option>
      <option value="minus">"A minus"</option>
      <option value="empty_column">"An empty column"</option>
    </select>
    <small>
      if meaning == :minus { "It’s read as a minus." } else { "It’s read as an empty column." }
    </small>
  </label>
}

view MinusField(statement: Statement) {
  <label>
    "A minus means"
    <select
      aria-label="A minus means"
      value={statement.minus}
      on.change={state.change_statement(statement.id, it => it.minus = value)}
    >
      <option value="">"Work it out"</option>
      <option value="payment">"A payment"</option>
      <option value="spending">"Spending"</option>
    </select>
    <small>"It’s read as a payment unless you say otherwise."</small>
  </label>
}

view AccountFields(notation: Notation) {
  <label>
    "All statements are for"
    <select
      aria-label="All statements are for"
      value={state.workbook.account}
      on.change={state.change(it => it.account = value)}
    >
      <option value="">"Work it out"</option>
      <option value="bank">"A bank account"</option>
      <option value="card">"A credit card"</option>
    </select>
    <small>{meaning_of_balance(notation)}</small>
  </label>
  <label>
    "03/04 means"
    <select
      aria-label="03/04 means"
      value={state.workbook.date_order}
      on.change={state.change(it => it.date_order = value)}
    >
      <option value="">"Work it out"</option>
      <option value="day_first">"3 April"</option>
      <option value="month_first">"March 4"</option>
    </select>
    <small>"A statement with a date such as 13/04 settles that for itself."</small>
  </label>
}

fn year_origin(source: YearSource) -> Text {
  match source {
    :transactions => "The transactions print their own years."
    :chosen => "You chose the year."
    :heading(line) => "The year is from line {line}."
    :neighbor => "The year is from the statement that it adjoins."
    :guessed | :unsettled(_) => "The year is a guess."
  }
}

table meaning_of_balance(notation: Notation) -> Str {
  :bank           => "A printed balance is read as what you have."
  :spending(true) => "A balance with a minus is read as what you owe."
  else            => "A printed balance is read as what you owe."
}

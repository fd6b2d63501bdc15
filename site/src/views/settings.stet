// Shows what the page worked out about a statement, and lets the customer overrule it.
import icons { Icon }
import widgets/menus

import ../reading/account { MinusMeaning, Notation }
import ../reading/dashes { DashMeaning }
import ../reading/dating { YearSource }
import ../reading/marks { Meanings }
import ../reading/reading { Reading }
import ../reading/spaces { SpaceMeaning }
import ../state
import ../workbook { Statement }

// How far back the list of years goes.
const years_offered = 15

pub view Settings(reading: Reading) {
  <menus.Popover
    class="ghost icon"
    aria-label="How it’s read"
    data-tip="How it’s read"
    popup_label="Settings"
  >
    view label() { <Icon name={icons.sliders_horizontal}/> }
    <div class="stack">
      if state.workbook.statement(reading.id) is some(statement) {
        if statement.is_grouping_off or not reading.sections.is_empty() {
          <GroupingField statement={statement}/>
        }
        <YearField reading={reading} statement={statement}/>
        <OrderField reading={reading} statement={statement}/>
        <MeaningFields meanings={reading.meanings} statement={statement}/>
      }
      <hr/>
      <AccountFields notation={reading.notation}/>
    </div>
  </menus.Popover>
}

view GroupingField(statement: Statement) {
  <div>
    <label>
      <input
        type="checkbox"
        checked={not statement.is_grouping_off}
        on.change={state.change_statement(statement.id, it => it.is_grouping_off = not checked)}
      />
      "Grouped by kind"
    </label>
    <small class="muted">
      if statement.is_grouping_off {
        "You turned that off, so its headings and totals aren’t used."
      } else {
        "It’s read as grouped, so each section’s heading gives its signs."
      }
    </small>
  </div>
}

view YearField(reading: Reading, statement: Statement) {
  latest = statement.pasted_on.year + 1

  <label>
    "Begins in"
    <select
      aria-label="Begins in"
      disabled={reading.year_source == :transactions}
      value={statement.first_year}
      on.change={state.change_statement(reading.id, it => it.first_year = value)}
    >
      <option value="">"Work it out"</option>
      for year in reverse latest - years_offered..=latest { <option value={year}>"{year}"</option> }
    </select>
    <small>{year_origin(reading.year_source)}</small>
  </label>
}

view OrderField(reading: Reading, statement: Statement) {
  <label>
    "Runs"
    <select
      aria-label="Runs"
      value={statement.is_newest_first}
      on.change={state.change_statement(reading.id, it => it.is_newest_first = value)}
    >
      <option value="">"Work it out"</option>
      <option value="false">"Oldest first"</option>
      <option value="true">"Newest first"</option>
    </select>
    <small>
      if reading.is_by_date {
        "Its rows go by date, and then as printed."
      } else if reading.is_newest_first == true {
        "It’s read from the bottom up."
      } else {
        "It’s read from the top down."
      }
    </small>
  </label>
  if statement.overlap is not none {
    <button class="small" on.click={state.change_statement(reading.id, it => it.overlap = none)}>
      "Ask about its overlap again"
    </button>
  }
}

view MeaningFields(meanings: Meanings, statement: Statement) {
  if meanings.space is some(space) {
    <MeaningField
      label="The 1 in 1 200,00 is"
      said={statement.space?.name else ""}
      note={space_note(space.read_as)}
      on.choose={state.change_statement(
        statement.id,
        it => it.space = SpaceMeaning.from_name(value),
      )}
    >
      <option value="thousands">"A thousand"</option>
      <option value="description">"Part of the description"</option>
    </MeaningField>
  }
  if meanings.dash is some(dash) {
    <MeaningField
      label="A dash before a balance means"
      said={statement.dash?.name else ""}
      note={dash_note(dash.read_as)}
      on.choose={state.change_statement(statement.id, it => it.dash = DashMeaning.from_name(value))}
    >
      <option value="minus">"A minus"</option>
      <option value="empty_column">"An empty column"</option>
    </MeaningField>
  }
  if meanings.minus is not none {
    <MeaningField
      label="A minus means"
      said={statement.minus?.name else ""}
      note="It’s read as a payment unless you say otherwise."
      on.choose={state.change_statement(
        statement.id,
        it => it.minus = MinusMeaning.from_name(value),
      )}
    >
      <option value="payment">"A payment"</option>
      <option value="spending">"Spending"</option>
    </MeaningField>
  }
}

// The children are an option for each meaning. They go by its name, which is "" to work it out.
view MeaningField(label: Str, said: Str, note: Str, children: view(), on.choose: Text) {
  <label>
    {label}
    <select aria-label={label} value={said} on.change={on.choose(value)}>
      <option value="">"Work it out"</option>
      children()
    </select>
    <small>{note}</small>
  </label>
}

view AccountFields(notation: Notation) {
  <label>
    "All statements are for"
    <select
      aria-label="All statements are for"
      value={state.workbook.account}
      on.change={state.change(it => it.account = value)}
    >
      <option value="">"Work it out"</option>
      <option value="bank">"A bank account"</option>
      <option value="card">"A credit card"</option>
    </select>
    <small>{meaning_of_balance(notation)}</small>
  </label>
  <label>
    "03/04 means"
    <select
      aria-label="03/04 means"
      value={state.workbook.date_order}
      on.change={state.change(it => it.date_order = value)}
    >
      <option value="">"Work it out"</option>
      <option value="day_first">"3 April"</option>
      <option value="month_first">"March 4"</option>
    </select>
    <small>"A statement with a date such as 13/04 settles that for itself."</small>
  </label>
}

fn year_origin(source: YearSource) -> Text {
  match source {
    :transactions => "The transactions print their own years."
    :chosen => "You chose the year."
    :heading(line) => "The year is from line {line}."
    :neighbor => "The year is from the statement that it adjoins."
    :guessed | :unsettled(_) => "The year is a guess."
  }
}

table space_note(meaning: SpaceMeaning) -> Str {
  :thousands   => "It’s read as a thousand."
  :description => "It’s read as part of the description."
}

table dash_note(meaning: DashMeaning) -> Str {
  :minus        => "It’s read as a minus."
  :empty_column => "It’s read as an empty column."
}

table meaning_of_balance(notation: Notation) -> Str {
  :bank           => "A printed balance is read as what you have."
  :spending(true) => "A balance with a minus is read as what you owe."
  else            => "A printed balance is read as what you owe."
}

// The one clean table.
import icons { Icon }
import extra/data_table { FilterOption, Width, column }

import ../reading/pencil { Pencil }
import ../report/entry { Entry, Money, Status }
import ../report/wording
import ../state
import ./line_links { LineLinks }

pub view EntryTable() {
  live money_width = width_for(state.report.entries)
  live columns = [
    column("date", "Date", width: 104),
    column("description", "Description", cell_class: "wrap", also_shows: ["note", "in_or_out"]),
    column("money_in", "In", width: @money_width),
    column("money_out", "Out", width: @money_width),
    column("balance", "Balance", sortable: false, width: @money_width),
    column(
      "status",
      "Status",
      options: Status.all.map(it => FilterOption { value: it.name, label: it.label }),
      width: 116,
    ),
    column("lines", "Lines", width: 96, has_data: false),
  ]

  live table = data_table.table(state.report.entries, entry => entry.id, @columns, is_paged: false)

  <section class="entries" aria-label="Transactions">
    <div class="row">
      <data_table.Search table={@table}/>
      <data_table.Filter table={@table} field="status"/>
    </div>
    <data_table.Table
      table={@table}
      label="Transactions"
      empty="No transactions yet."
      cards={false}
      cell={Cell}
    />
  </section>
}

view Cell(entry: Entry, field: Text) {
  match field {
    "date" => <time>{wording.day(entry.date)}</time>
    "description" => {
      <span class="description">{entry.description}</span>
      if entry.basis == :answer { " " <span class="badge">"your answer"</span> }
      if entry.note != "" { <small class="note">{entry.note}</small> }
    }
    "money_in" if entry.in_or_out is not none => <Undecided entry={entry} pencil={:money_in}/>
    "money_out" if entry.in_or_out is not none => <Undecided entry={entry} pencil={:money_out}/>
    "money_in" => <span class="money-in">{amount(entry.money_in)}</span>
    "money_out" => <span class="money-out">{amount(entry.money_out)}</span>
    "balance" => <span class="balance">{amount(entry.balance)}</span>
    "status" => <span class="verdict is-{entry.status.name}">
      <StatusIcon status={entry.status}/>{entry.status.label}
    </span>
    else => <LineLinks places={entry.sources}/>
  }
}

view StatusIcon(status: Status) {
  match status {
    :verified => <Icon name={icons.check}/>
    :question => <Icon name={icons.circle_help}/>
    :difference => <Icon name={icons.equal_not}/>
    :unchecked => <Icon name={icons.circle_dashed}/>
  }
}

// An amount with no sign stands in both columns, until it's picked in one.
view Undecided(entry: Entry, pencil: Pencil) {
  way = if pencil == :money_in { "in" } else { "out" }

  <button
    class="plain undecided"
    aria-label="Mark {entry.id} as {amount(entry.in_or_out)} {way}"
    data-tip="Mark as money {way}"
    on.click={state.mark(entry.sources, pencil)}
  >
    "{amount(entry.in_or_out)}?"
  </button>
}

// A figure must never be cut short, so the columns are as wide as the longest needs.
fn width_for(entries: [Entry]) -> Width {
  largest =
    entries.map(entry => max(entry.amount(), (entry.balance?.units else 0).abs())).max() else 0
  Width(32 + 8 * max(7, wording.money(largest).size))
}

fn amount(value: Money?) -> Text { value.map(it => wording.money(it.units)) else "" }

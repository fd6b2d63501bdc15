// The one clean table.
import extra/data_table { FilterOption, column }

import ../report/entry { Entry, Money, Status }
import ../report/wording
import ../state
import ./line_links { LineLinks }

pub view EntryTable() {
  live columns = [
    column("date", "Date", width: 112),
    column("description", "Description", cell_class: "wrap", also_shows: ["note", "in_or_out"]),
    column("money_in", "In", width: 100),
    column("money_out", "Out", width: 100),
    column("balance", "Balance", sortable: false, width: 108),
    column(
      "status",
      "Status",
      options: Status.all.map(it => FilterOption { value: it.name, label: it.label }),
      width: 116,
    ),
    column("lines", "Lines", width: 96, has_data: false),
  ]

  live table = data_table.table(state.report.entries, entry => entry.id, @columns, is_paged: false)

  <section class="entries" aria-label="Transactions">
    <div class="row">
      <data_table.Search table={@table}/>
      <data_table.Filter table={@table} field="status"/>
    </div>
    <data_table.Table
      table={@table}
      label="Transactions"
      empty="No transactions yet."
      class="in-pane"
      cell={Cell}
    />
  </section>
}

view Cell(entry: Entry, field: Text) {
  match field {
    "date" => <time>{wording.day(entry.date)}</time>
    "description" => {
      <span class="description">{entry.description}</span>
      if entry.note != "" { <small class="note">{entry.note}</small> }
    }
    "money_in" => <span class="money-in">{amount(entry.money_in)}</span>
    "money_out" => <span class="money-out">{amount(entry.money_out)}</span>
    "balance" => <span class="balance">{amount(entry.balance)}</span>
    "status" => <span class="status is-{entry.status.name}">{entry.status.label}</span>
    else => <LineLinks places={entry.sources}/>
  }
}

fn amount(value: Money?) -> Text { value.map(it => wording.money(it.units)) else "" }

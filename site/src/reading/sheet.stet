// One statement, once its transactions have been gathered, and before they have years or signs.
import ../ledger/row { Place }
import ../workbook { Statement }
import ./daily { daily_tables }
import ./dating { Undated, date_all }
import ./direction { which_way }
import ./gather { Item, PrintedBalance, Role, balances_of, drafts_of, gather }
import ./grouping { gather_grouped }
import ./heading { clues_in, dates_in, heading_of }
import ./line { Line, Style }
import ./marks { Meanings }
import ./order { shown_order }
import ./own_dates { Run, run_of_daily, runs_of }
import ./printed_date { DateOrder, PrintedDate }
import ./section { Section }
import ./spaces { SpaceMeaning, could_have_spaces }
import ./style { lines_in, style_of }

// `heading` is all its lines outside the transactions.
pub data Sheet {
  statement: Statement,
  lines: List<Line>,
  roles: List<Role>,
  items: List<Item>,
  sections: List<Section>,
  is_by_date: Bool,
  heading: List<Line>,
  // No balance beside an amount shows what a space in one means, and some line may have one.
  could_have_spaces: Bool,
  meanings: Meanings = Meanings {},
}

// Whether nothing has been made of its marks yet.
pub spec fn Sheet.is_as_printed(self) -> Bool { @meanings == Meanings {} }

pub fn sheet_of(statement: Statement, space: SpaceMeaning = :description) -> Sheet {
  claim result.statement == statement and result.is_as_printed()

  texts = statement.text.split_text("\n")
  var style = style_of(texts), lines = lines_in(texts, style)
  tables = daily_tables(lines, texts, style)

  // The transactions' habits are the same with a table as without.
  if not tables.is_empty() {
    style = style_of(lines.filter(it => not tables.has(it.number)).map(it => texts[it.number - 1]))
    lines = lines_in(texts, style)
  }

  is_open = not style.has_spaced_thousands and could_have_spaces(lines)
  if is_open and space == :thousands {
    style = Style { ..style, has_spaced_thousands: true, has_only_spaced_amounts: true }
    lines = lines_in(texts, style)
  }

  grouped = if statement.is_grouping_off {
    none
  } else {
    gather_grouped(lines, texts, style, tables)
  }

  gathered = grouped?.gathered else gather(lines, known: tables)
  Sheet {
    statement,
    lines,
    roles: gathered.roles,
    items: gathered.items,
    sections: grouped?.sections else [],
    is_by_date: grouped is not none or gathered.items.any(it => it.is_daily()),
    heading: heading_of(lines, gathered.roles, drafts_of(gathered.items)),
    could_have_spaces: is_open,
  }
}

pub fn Sheet.row_dates(self) -> List<PrintedDate> { drafts_of(@items).map(draft => draft.date) }

pub fn Sheet.daily(self) -> List<PrintedBalance> { balances_of(@items.filter(it => it.is_daily())) }

fn Sheet.daily_dates(self) -> List<PrintedDate> {
  @daily().map(it => it.date else panic("a daily balance has a date"))
}

pub fn Sheet.dates(self) -> List<PrintedDate> { @row_dates() + @daily_dates() + dates_in(@heading) }

pub fn Sheet.order(self, usual: DateOrder) -> DateOrder { shown_order(@dates()) else usual }

pub fn Sheet.swappable(self) -> Place? {
  if drafts_of(@items).first_where(draft => draft.date.could_swap()) is some(draft) {
    return @place(draft.line)
  }

  if @daily().first_where(it => it.date?.could_swap() == true) is some(balance) {
    return @place(balance.line)
  }

  // The heading's dates only matter if they supply other years.
  if not dates_in(@heading).any(date => date.could_swap()) { return none }
  (day_first, month_first) = (@undated(:day_first), @undated(:month_first))
  if date_all([day_first])[0].dates == date_all([month_first])[0].dates {
    none
  } else {
    @place(try day_first.runs.first()?.options[0].line)
  }
}

pub fn Sheet.place(self, line: Int) -> Place { Place { statement: @statement.id, line } }

pub fn Sheet.runs(self, order: DateOrder) -> List<Run> {
  clues = clues_in(@heading, order)
  rows = drafts_of(@items).map(draft => draft.line)
  if clues.is_empty() { run_of_daily(@daily(), order, rows.size) } else { runs_of(clues, rows) }
}

pub fn Sheet.undated(self, order: DateOrder) -> Undated {
  runs = @runs(order)
  rows = drafts_of(@items).map(draft => draft.line)
  days = @row_dates().map(date => date.in_order(order))
  is_reversed = @statement.is_newest_first else which_way(self, order, runs)
  Undated {
    days: if is_reversed == true { days.reversed() } else { days },
    is_reversed,
    runs: if is_reversed == true { runs.reversed() } else { runs },
    first_year: @statement.first_year,
    pasted_on: @statement.pasted_on,
    is_unordered: @is_by_date,
    balance_days: @daily_dates().map(date => date.in_order(order)),
    balance_rows: @daily().map(balance => {
      above = max(0, rows.partition_point(line => line < balance.line) - 1)
      if is_reversed == true { rows.size - 1 - above } else { above }
    }),
  }
}

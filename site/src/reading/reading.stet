// Runs the stages that turn each statement's text into dated rows.
import time { Date }

import ../ledger/aside { balances_on, set_aside }
import ../ledger/row { Balance, Place, Row, Transaction }
import ../ledger/stretch { Stretch, stretches_of }
import ../workbook { Statement, Workbook }
import ./account { Account, MinusMeaning, Notation, doubtful_minus, has_card_wording, notation_of }
import ./by_date { in_date_order, place_daily }
import ./coverage { Silence, silences_in, with_gaps_counted }
import ./daily { daily_tables }
import ./dashes { DashMeaning, first_dash, with_dashes_as }
import ./dating { Dated, Undated, YearSource, date_all }
import ./gather { Item, PrintedBalance, Role, balances_of, drafts_of, gather }
import ./grouping { gather_grouped }
import ./heading { clues_in, dates_in, heading_of }
import ./line { Line, Style }
import ./order { is_newest_first, likelier_order, runs_backward, shown_order, with_summary_placed }
import ./own_dates { Run, period_of, run_of_daily, runs_of, years_in_order }
import ./period { Period }
import ./printed_date { DateOrder, PrintedDate }
import ./section { Section, Sum, section_at, sums_of }
import ./spaces {
  SpaceMeaning, could_have_spaces, first_space, has_other_thousands, has_signed_thousands,
  has_spaced_balance,
}
import ./stray_dates { Calendar, stray_dates, with_dates }
import ./style { lines_in, style_of }

// One statement, as it was understood. Its rows are oldest first.
pub data Reading {
  key id: Int,
  lines: List<Line>,
  roles: List<Role>,
  rows: List<Row>,
  // Its balances, if it has no rows to put them on.
  loose_balances: List<Balance>,
  // Its stretches as they're printed, round the balances that have no place once it's in date
  // order.
  aside: List<Stretch>,
  // It has none unless it's grouped by kind.
  sections: List<Section>,
  sums: List<Sum>,
  // Its rows go by date, and then as printed.
  is_by_date: Bool,
  printed_period: Period?,
  year_source: YearSource,
  years_supplied: Int,
  // It's none if that can't be told, and the rows are then as they're printed.
  is_newest_first: Bool?,
  // The lines whose dates don't exist, such as the 30th of February.
  impossible_dates: List<Int>,
  notation: Notation,
  // Its first minus, if the customer has yet to say what that means.
  open_minus: Place? = none,
  // What a dash before a balance is read as. It's none if there's no such dash.
  dash: DashMeaning?,
  // Its first such dash, if neither the customer nor the balances have said what that means.
  open_dash: Place?,
  // The same, for a space that may part an amount's thousands.
  space: SpaceMeaning?,
  open_space: Place?,
}

// `swappable` is a line whose date could be read either way, if nothing settles which.
pub data Readings {
  list: List<Reading>,
  account: Account,
  // The first line that suggests a card, if the customer hasn't said what kind of account it is.
  card_wording: Place?,
  // Without either, the first heading of a statement that only adds up as a card's.
  card_heading: Place?,
  date_order: DateOrder,
  swappable: Place?,
  silences: List<Silence>,
}

// A statement whose transactions have been gathered. `heading` is all its other lines.
data Sheet {
  statement: Statement,
  lines: List<Line>,
  roles: List<Role>,
  items: List<Item>,
  sections: List<Section>,
  is_by_date: Bool,
  heading: List<Line>,
  dash: DashMeaning? = none,
  open_dash: Place? = none,
  // No balance beside an amount shows what a space in one means, and some line may have one.
  could_have_spaces: Bool,
  space: SpaceMeaning? = none,
  open_space: Place? = none,
}

// Whether it can't be told which way the statement with that id runs.
pub spec fn is_undirected(readings: [Reading], id: Int) -> Bool {
  readings.any(it => it.id == id and it.is_newest_first is none)
}

// Whether it goes by what the customer said that the statement's minus, dash and spaces mean.
pub spec fn Reading.heeds(self, statement: Statement, account: Account) -> Bool {
  (if statement.dash is some(said) {
    @open_dash is none and (@dash is none or @dash == some(said))
  })
    and (if statement.space is some(said) {
      @open_space is none and (@space is none or @space == some(said))
    })
    and if statement.minus is some(said) {
      @open_minus is none and match @notation {
        :bank => account == :bank
        :card => said == :payment
        :spending(_) => said == :spending
      }
    }
}

// The statements are of one account, so what one shows about its dates goes for the others.
pub fn read_all(workbook: Workbook) -> Readings {
  // Once the customer has said which way a statement runs, that's settled.
  claim result.list.size == workbook.statements.size and every i, statement in workbook.statements {
    result.list[i].id == statement.id
      and if statement.is_newest_first is some(said) {
        result.list[i].is_newest_first == some(said)
      }
  }

  claim every i, statement in workbook.statements {
    result.list[i].heeds(statement, result.account)
  }

  printed = workbook.statements.map(statement => sheet_of(statement))
  card_wording = if workbook.account is none {
    printed.filter_map(it => it.card_wording()).first()
  } else {
    none
  }

  account = workbook.account else (if card_wording is none { :bank } else { :card })
  known_order = workbook.date_order else shown_order(printed.flat_map(sheet => sheet.dates()))
  date_order = known_order else likelier_order(printed.flat_map(sheet => sheet.row_dates()))

  sheets = printed.map(sheet => sheet.with_marks_read(date_order, account))
  undated = sheets.map(sheet => sheet.undated(sheet.order(date_order)))
  dated = date_all(undated)
  apart = List.filled_by(sheets.size, at => Reading {
    ..sheets[at].reading(undated[at], dated[at], account),
    open_minus: if workbook.account == :card { sheets[at].open_minus() } else { none },
  })

  silences = silences_in(apart)
  list = apart.map(reading => with_gaps_counted(reading, silences))
  swappable = if known_order is none {
    sheets.filter_map(it => it.swappable()).first()
  } else {
    none
  }

  card_heading = if workbook.account is none and card_wording is none {
    List
      .filled_by(printed.size, at => printed[at].card_heading(apart[at], date_order))
      .filter_map(it => it)
      .first()
  } else {
    none
  }

  Readings { list, account, card_wording, card_heading, date_order, swappable, silences }
}

// The printed period, or else the days from the first transaction to the last.
pub fn Reading.period(self) -> Period? {
  dates =
    @rows.map(row => row.date()) + (@printed_period.map(it => [it.from, it.to].list()) else [])
  Period.spanning(dates)
}

pub fn Reading.has_difference(self) -> Bool {
  (stretches_of(@rows) + @aside).any(it => it.verdict == :differs)
    or @loose_balances.any(it => it.cents != @loose_balances[0].cents)
}

// Whether its balances are known to fit, and its totals agree.
fn Reading.adds_up(self) -> Bool {
  moves = Map.of(@rows, row => (row.place(), row.term().low))
  (stretches_of(@rows) + @aside).all(it => it.verdict is not :differs | :too_many)
    and @sums.all(sum => sum.rows.sum(place => moves[place]).abs() == sum.cents)
}

fn sheet_of(statement: Statement, space: SpaceMeaning = :description) -> Sheet {
  claim result.statement == statement and result.is_as_printed()

  texts = statement.text.split_text("\n")
  var style = style_of(texts), lines = lines_in(texts, style)
  tables = daily_tables(lines, texts, style)

  // The transactions' habits are the same with a table as without.
  if not tables.is_empty() {
    style = style_of(lines.filter(it => not tables.has(it.number)).map(it => texts[it.number - 1]))
    lines = lines_in(texts, style)
  }

  is_open = not style.has_spaced_thousands and could_have_spaces(lines)
  if is_open and space == :thousands {
    style = Style { ..style, has_spaced_thousands: true, has_only_spaced_amounts: true }
    lines = lines_in(texts, style)
  }

  grouped = if statement.is_grouping_off {
    none
  } else {
    gather_grouped(lines, texts, style, tables)
  }

  gathered = grouped?.gathered else gather(lines, known: tables)
  Sheet {
    statement,
    lines,
    roles: gathered.roles,
    items: gathered.items,
    sections: grouped?.sections else [],
    is_by_date: grouped is not none or gathered.items.any(it => it.is_daily()),
    heading: heading_of(lines, gathered.roles, drafts_of(gathered.items)),
    could_have_spaces: is_open,
  }
}

// Only the lines outside the transactions count, since a bank account pays off cards too.
fn Sheet.card_wording(self) -> Place? { @place(try @heading.first_where(has_card_wording)?.number) }

// Returns its first heading, if it adds up as a card's but not as it has been read.
fn Sheet.card_heading(self, as_bank: Reading, usual: DateOrder) -> Place? {
  first = try @sections.first()
  if not as_bank.has_difference() { return none }

  // What its minus means is only asked once it's known to be a card's.
  is_open = @open_minus() is not none
  meanings = MinusMeaning.all.filter(it => is_open or it == (@statement.minus else :payment))
  if meanings.any(it => @adds_up_as_card(it, usual)) { @place(first.headings[0]) } else { none }
}

fn Sheet.adds_up_as_card(self, minus: MinusMeaning, usual: DateOrder) -> Bool {
  sheet =
    Sheet { ..self, statement: Statement { ..@statement, minus } }.with_marks_read(usual, :card)
  undated = sheet.undated(sheet.order(usual))
  sheet.reading(undated, date_all([undated])[0], :card).adds_up()
}

// Whether nothing has been made of its dashes or its spaces yet.
spec fn Sheet.is_as_printed(self) -> Bool {
  @dash is none and @open_dash is none and @space is none and @open_space is none
}

fn Sheet.with_marks_read(self, usual: DateOrder, account: Account) -> Sheet {
  @without_strays(usual).with_spaces_read(usual, account).with_dashes_read(usual, account)
}

// A row whose date is a stray one takes the date above, and that line is set aside.
fn Sheet.without_strays(self, usual: DateOrder) -> Sheet {
  claim result
    == Sheet { ..self, items: result.items, roles: result.roles, heading: result.heading }

  strays = @strays(@order(usual))
  if strays.is_empty() { return self }
  var roles = copy @roles
  for line, _ in strays { roles[line - 1] = :set_aside }
  items = with_dates(strays, @items)
  Sheet { ..self, heading: heading_of(@lines, roles, drafts_of(items)), items, roles }
}

// Each section has an order of its own.
fn Sheet.strays(self, order: DateOrder) -> Map<Int, PrintedDate> {
  var found = Map<Int, PrintedDate>()
  if drafts_of(@items).all(draft => draft.lone is none) { return found }
  in_line = @lines.count(line => {
    line.date is not none
      and not line.words.is_empty()
      and @roles[line.number - 1] is :transaction | :description | :no_amount
  })

  runs = @runs(order)
  bounds = if runs is [only] { only.own_bounds() } else { none }
  period = if bounds is some(:within(days)) { some(days) } else { none }
  calendar = Calendar { order, period, is_newest_first: @statement.is_newest_first }
  for items in @items
      .filter(it => not it.is_daily())
      .chunks_by(it => section_at(@sections, it.line())) {
    for line, date in stray_dates(items, in_line, calendar) { found[line] = date }
  }

  found
}

// Goes by the customer's answer, or else by the first of the statement's habits that tells.
fn Sheet.with_spaces_read(self, usual: DateOrder, account: Account) -> Sheet {
  claim result.statement == @statement
  claim if @is_as_printed() {
    result.dash is none
      and result.open_dash is none
      and if @statement.space is some(said) {
        result.open_space is none and (result.space is none or result.space == some(said))
      }
  }

  if not @could_have_spaces { return self }
  joined = Sheet { ..sheet_of(@statement, :thousands).without_strays(usual), space: :thousands }
  line = first_space(joined.items) else return self
  apart = Sheet { ..self, space: :description }
  if @statement.space is some(said) {
    return if said == :thousands { joined } else { apart }
  }

  if has_spaced_balance(joined.items) { return joined }
  if has_other_thousands(@lines) { return apart }
  fits = joined.could_add_up_somehow(usual, account)
  if fits != apart.could_add_up_somehow(usual, account) {
    return if fits { joined } else { apart }
  }

  if has_signed_thousands(joined.items) {
    joined
  } else {
    Sheet { ..apart, open_space: @place(line) }
  }
}

// Whether it could with some meaning that its dashes may have.
fn Sheet.could_add_up_somehow(self, usual: DateOrder, account: Account) -> Bool {
  meanings = DashMeaning.all.filter(it => it == (@statement.dash else it))
  meanings.any(it => @with_dashes(it).could_add_up(@order(usual), account))
}

// Goes by the customer's answer, or else by the only meaning that the sheet's balances allow.
fn Sheet.with_dashes_read(self, usual: DateOrder, account: Account) -> Sheet {
  claim result.statement == @statement
    and result.space == @space
    and result.open_space == @open_space
  claim if @statement.dash is some(said) {
    result.open_dash == @open_dash and (result.dash == @dash or result.dash == some(said))
  }

  line = first_dash(@items) else return self
  if @statement.dash is some(said) { return @with_dashes(said) }
  fitting = DashMeaning.all.filter(it => @with_dashes(it).could_add_up(@order(usual), account))
  if fitting is [only] { return @with_dashes(only) }
  Sheet { ..@with_dashes(:empty_column), open_dash: @place(line) }
}

fn Sheet.with_dashes(self, meaning: DashMeaning) -> Sheet {
  Sheet { ..self, items: with_dashes_as(meaning, @items), dash: meaning }
}

// Whether there's no difference between its own balances, in some direction that it may run.
fn Sheet.could_add_up(self, order: DateOrder, account: Account) -> Bool {
  var undated = @undated(order)
  dated = date_all([undated])[0]
  directions: List<Bool> = if undated.is_reversed is some(known) { [known] } else { [false, true] }
  for is_reversed in directions {
    undated.is_reversed = is_reversed
    if not @reading(undated, dated, account).has_difference() { return true }
  }

  false
}

fn Sheet.open_minus(self) -> Place? {
  if @statement.minus is none { @place(try doubtful_minus(@items)) } else { none }
}

fn Sheet.row_dates(self) -> List<PrintedDate> { drafts_of(@items).map(draft => draft.date) }

fn Sheet.daily(self) -> List<PrintedBalance> { balances_of(@items.filter(it => it.is_daily())) }

fn Sheet.daily_dates(self) -> List<PrintedDate> {
  @daily().map(it => it.date else panic("a daily balance has a date"))
}

fn Sheet.dates(self) -> List<PrintedDate> { @row_dates() + @daily_dates() + dates_in(@heading) }

fn Sheet.order(self, usual: DateOrder) -> DateOrder { shown_order(@dates()) else usual }

fn Sheet.swappable(self) -> Place? {
  if drafts_of(@items).first_where(draft => draft.date.could_swap()) is some(draft) {
    return @place(draft.line)
  }

  if @daily().first_where(it => it.date?.could_swap() == true) is some(balance) {
    return @place(balance.line)
  }

  // The heading's dates only matter if they supply other years.
  if not dates_in(@heading).any(date => date.could_swap()) { return none }
  (day_first, month_first) = (@undated(:day_first), @undated(:month_first))
  if date_all([day_first])[0].dates == date_all([month_first])[0].dates {
    none
  } else {
    @place(try day_first.runs.first()?.options[0].line)
  }
}

fn Sheet.place(self, line: Int) -> Place { Place { statement: @statement.id, line } }

fn Sheet.runs(self, order: DateOrder) -> List<Run> {
  clues = clues_in(@heading, order)
  rows = drafts_of(@items).map(draft => draft.line)
  if clues.is_empty() { run_of_daily(@daily(), order, rows.size) } else { runs_of(clues, rows) }
}

fn Sheet.undated(self, order: DateOrder) -> Undated {
  runs = @runs(order)
  rows = drafts_of(@items).map(draft => draft.line)
  days = @row_dates().map(date => date.in_order(order))
  is_reversed = @statement.is_newest_first else @direction(order, runs)
  Undated {
    days: if is_reversed == true { days.reversed() } else { days },
    is_reversed,
    runs: if is_reversed == true { runs.reversed() } else { runs },
    first_year: @statement.first_year,
    pasted_on: @statement.pasted_on,
    is_unordered: @is_by_date,
    balance_days: @daily_dates().map(date => date.in_order(order)),
    balance_rows: @daily().map(balance => {
      above = max(0, rows.partition_point(line => line < balance.line) - 1)
      if is_reversed == true { rows.size - 1 - above } else { above }
    }),
  }
}

fn Sheet.direction(self, order: DateOrder, runs: [Run]) -> Bool? {
  period = period_of(runs)?.days
  if @is_by_date {
    listed = @items.filter(it => not it.is_daily())
    return runs_backward(listed, order, period, is_grouped: not @sections.is_empty())
  }

  usual = is_newest_first(@items, order, period)
  dates = years_in_order(runs, @row_dates().map(date => date.in_order(order))) else return usual
  by_own_dates = is_newest_first(with_years(@items, dates), order, period) else return usual

  // With only one date to go by, a row may be just beyond it, and not nearly a year the other way.
  has_one_date = runs is [only] and only.has_one_end()
  if has_one_date and usual == (not by_own_dates) { none } else { by_own_dates }
}

// There's a date for each transaction.
fn with_years(take items: List<Item>, dates: [Date]) -> List<Item> {
  var passed = 0
  for edit item in items {
    if edit item is :transaction(draft) {
      draft.date.year = dates[passed].year
      passed += 1
    }
  }

  items
}

fn Sheet.reading(self, undated: Undated, dated: Dated, account: Account) -> Reading {
  claim result.id == @statement.id and result.is_newest_first == undated.is_reversed
  claim result.dash == @dash and result.open_dash == @open_dash
  claim result.space == @space and result.open_space == @open_space
  claim match result.notation {
    :bank => account == :bank
    :card => @statement.minus != :spending
    :spending(_) => @statement.minus == :spending
  }

  var listed = @items.filter(it => not it.is_daily())
  if undated.is_reversed == true { listed.reverse() }
  items = with_summary_placed(listed)
  var impossible_dates = List<Int>()
  for at, draft in drafts_of(items) {
    if dated.dates[at].day != undated.days[at].day { impossible_dates.push_unique(draft.line) }
  }

  notation = notation_of(@items, account, @statement.minus)
  var daily = List<Balance>()
  days = undated.balance_dates(dated)
  for at, printed in @daily() {
    if days[at].day != undated.balance_days[at].day { impossible_dates.push_unique(printed.line) }
    daily.push(Balance { ..@balance(printed, notation), day: days[at] })
  }

  (rows, loose_balances) = @rows(items, dated.dates, notation)
  reading = Reading {
    id: @statement.id,
    lines: @lines,
    roles: @roles,
    sums: sums_of(@sections, @statement.id, rows, notation),
    rows,
    loose_balances,
    aside: [],
    sections: @sections,
    is_by_date: @is_by_date,
    printed_period: undated.printed_period(dated),
    year_source: dated.source,
    years_supplied: undated.days.count(day => day.year is none),
    is_newest_first: undated.is_reversed,
    impossible_dates,
    notation,
    dash: @dash,
    open_dash: @open_dash,
    space: @space,
    open_space: @open_space,
  }

  if @is_by_date {
    reading.by_date(daily.sorted_by(it => it.day?.day_number() else 0))
  } else {
    reading
  }
}

// `daily` are its daily balances, in order of date.
fn Reading.by_date(take self, daily: [Balance]) -> Reading {
  if @rows.is_empty() {
    opening = @loose_balances.first_items(1)
    return Reading { ..self, loose_balances: opening + daily + @loose_balances[opening.size..] }
  }

  var rows = in_date_order(@rows)
  aside = set_aside(@rows, balances_on(rows))
  place_daily(edit rows, daily)
  Reading { ..self, rows, aside }
}

fn Sheet.balance(self, printed: PrintedBalance, notation: Notation) -> Balance {
  Balance { cents: notation.held(printed.figure), place: @place(printed.line) }
}

// A balance on a line of its own goes with the row above it, or with the first if there's none.
// Returns the rows, and the balances that found no row.
fn Sheet.rows(
  self,
  items: [Item],
  dates: [Date],
  notation: Notation,
) -> (List<Row>, List<Balance>) {
  directions = @sections.map(it => it.direction(notation))
  var rows = List<Row>(), leading = List<Balance>()
  for item in items {
    printed = match item {
      :balance(balance) => some(balance)
      :transaction(draft) => {
        transaction = Transaction {
          place: Place { ..@place(draft.line), nth: draft.nth },
          date: dates[rows.size],
          description: draft.description,
          amount: draft.amount.cents,
          sign: notation.sign_of(
            draft,
            section_at(@sections, draft.line).map(at => directions[at]) else none,
          ),
        }

        rows.push(Row(transaction, before: replace(edit leading, [])))
        draft.balance
      }
    }

    found = printed else continue
    balance = @balance(found, notation)
    if edit rows.last() is some(row) { row.after.push(balance) } else { leading.push(balance) }
  }

  (rows, leading)
}

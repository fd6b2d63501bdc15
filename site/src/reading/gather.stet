// Gathers each transaction from the lines that it's scattered over.
import ./figure { Figure }
import ./layout { Layout, LineKind, layout_of }
import ./line { Line }
import ./pencil { Pencil }
import ./phrases { Label }
import ./printed_date { PrintedDate }
import ./stranded { has_dated_sum }
import ./total_wording { could_be_total }
import ./unread { flag_dated_sums }

// More lines than this under an amount are the page's footer.
const max_continuation = 4

// What became of a line.
pub type Role =
  | blank
  | transaction
  | description
  | balance
  // A section's heading, and its total.
  | heading
  | total
  | daily_balance
  // A daily balance, on a statement whose transactions have their own.
  | spare_balance
  | set_aside
  | skipped
  | no_amount
  | no_date

pub data PrintedBalance {
  line: Int,
  figure: Figure,
  label: Label = :running,
  date: PrintedDate? = none,
}

// A date that's alone on its line. `above` is one before it, with more on its line, that no row has
// taken.
pub data LoneDate { line: Int, above: PrintedDate? }

// `line` is the one that has the amount, and `nth` is as in a Place.
pub data Draft {
  line: Int,
  nth: Int = 0,
  date: PrintedDate,
  lone: LoneDate? = none,
  description: Text,
  amount: Figure,
  balance: PrintedBalance?,
  pencil: Pencil?,
}

pub type Item = transaction(Draft) | balance(PrintedBalance)

// The items are in the order that they're printed in, and there's a role for each line.
pub data Gathered { items: List<Item>, roles: List<Role> }

type Gatherer {
  layout: Layout,
  items: List<Item> = [],
  roles: List<Role>,
  // Banks often print the date only on a day's first transaction.
  date: PrintedDate? = none,
  // The line of that date if it's alone there, and the last other date if no row has taken it.
  lone_line: Int? = none,
  untaken: PrintedDate? = none,
  // Lines of text that may belong to the last amount, or to the next.
  waiting: List<Line> = [],
  // Nothing has come between the last transaction and the waiting lines.
  can_continue: Bool = false,
  is_past_closing: Bool = false,
  // A balance's name, whose figure may be on the next line.
  label: Label? = none,
}

// `known` has the kinds that earlier stages found, by line number.
pub fn gather(lines: [Line], known: Map<Int, LineKind> = Map()) -> Gathered {
  layout = layout_of(lines, known)
  var gatherer = Gatherer { layout, roles: List.filled(lines.size, Role.set_aside) }
  for at, line in lines {
    gatherer.read(line, layout.kinds[at], is_heading: at < layout.body_start)
  }

  gatherer.flush()
  flag_dated_sums(lines, layout.kinds, edit gatherer.roles)
  if not known.is_empty() { free_last_balance(edit gatherer.items, lines) }
  if has_running_balance(gatherer.items) {
    gatherer.items.retain(item => not item.is_daily())
    for edit role in gatherer.roles {
      if role == :daily_balance { role = :spare_balance }
    }
  }

  Gathered { items: gatherer.items, roles: gatherer.roles }
}

// A line such as "Balance 96.60" under the last transaction isn't beside it, if no other has one.
fn free_last_balance(edit items: List<Item>, lines: [Line]) {
  last = items.find_last_where(item => item is :transaction(_)) else return
  if has_running_balance(items[..last]) { return }
  if edit items[last] is :transaction(draft)
      and draft.balance is some(it)
      and lines[it.line - 1].label() is not none {
    balance = draft.balance.take() else panic("it has one")
    items.insert(last + 1, :balance(balance))
  }
}

// Its date if that has more on its line, or else any such date above it that no row has taken.
pub fn Draft.date_in_line(self) -> PrintedDate? {
  if @lone is some(it) { it.above } else { @date }
}

pub fn Item.line(self) -> Int {
  match self {
    :transaction(draft) => draft.line
    :balance(balance) => balance.line
  }
}

pub fn Item.is_daily(self) -> Bool { self is :balance(balance) and balance.label == :daily }

// Whether a transaction has a balance beside it.
pub fn has_running_balance(items: [Item]) -> Bool {
  items.any(item => item is :transaction(draft) and draft.balance is not none)
}

pub fn drafts_of(items: [Item]) -> List<Draft> {
  items.filter_map(item => if item is :transaction(draft) { some(draft) } else { none })
}

// Those on lines of their own, and those beside an amount.
pub fn balances_of(items: [Item]) -> List<PrintedBalance> {
  items.filter_map(item => match item {
    :balance(balance) => some(balance)
    :transaction(draft) => draft.balance
  })
}

fn Gatherer.read(edit self, line: Line, kind: LineKind, is_heading: Bool = false) {
  label = if kind == :blank { @label } else { @label.take() }
  match kind {
    :skipped => @skip(line)
    :blank => {
      @set_role(line, :blank)
      if not @layout.is_double_spaced { @interrupt() }
    }
    :label(name) => @read_balance(line, name)
    :amount if label is some(name) and line.is_lone_figure() => @read_balance(line, name)
    :daily(balances) => @read_daily(line, balances)
    :checks(drafts) => @read_checks(line, drafts)
    :garbled => @set_role(line, :no_amount)
    :divider(role) => {
      @flush()
      @date = none
      @untaken = none
      @can_continue = false
      @set_role(line, role)
    }
    :repeated_heading => {
      @interrupt()
      @set_role(line, :heading)
    }
    _ if is_heading => {}
    // Under "3 Mar AMAZON", a line such as "PAYMENTS 30.00" isn't a total.
    :total if @has_begun_transaction() => @read_amount(line)
    :furniture | :total | :daily_title => @interrupt()
    :text => {
      @note_date(line)
      @waiting.push(line)
    }
    :amount => @read_amount(line)
  }
}

// A transaction that's left out still dates those under it, and takes its continuation with it.
fn Gatherer.skip(edit self, line: Line) {
  @set_role(line, :skipped)
  if line.figures.is_empty() and not has_dated_sum(line) { return }
  @note_date(line)
  if @layout.is_amount_first { @interrupt() }
}

fn Gatherer.read_balance(edit self, line: Line, label: Label) {
  figure = line.figures.last() else {
    @label = label
    return
  }

  date = line.any_date()
  is_same_day = date is none or (date?.day, date?.month) == (@date?.day, @date?.month)
  if label == :running and line.date is none and is_same_day and @take_as_balance(line) { return }
  @note_date(line)
  @interrupt()
  @is_past_closing = label == :closing
  @items.push(:balance(PrintedBalance { line: line.number, figure, label, date }))
  @set_role(line, :balance)
}

fn Gatherer.read_daily(edit self, line: Line, balances: [PrintedBalance]) {
  @interrupt()
  for balance in balances { @items.push(:balance(balance)) }
  @set_role(line, if line.pencil == :skip { :skipped } else { :daily_balance })
}

// No line continues a check's description.
fn Gatherer.read_checks(edit self, line: Line, drafts: [Draft]) {
  @flush()
  for draft in drafts { @items.push(:transaction(draft)) }
  @date = drafts.last()?.date
  @lone_line = none
  @untaken = none
  @can_continue = false
  @is_past_closing = false
  @set_role(line, :transaction)
}

fn Gatherer.read_amount(edit self, line: Line) {
  if line.is_lone_figure() and line.pencil is none and @take_as_balance(line) { return }
  @note_date(line)
  if @is_past_closing and line.figures.size == 1 and line.pencil is none { return }
  if @layout.is_amount_first and not line.words.is_empty() { @flush_unless_dated() }
  date = @date else {
    if not could_be_total(line.words) { @set_role(line, :no_date) }
    return
  }

  above = replace(edit @waiting, [])
  for each in above { @set_role(each, :description) }
  @set_role(line, :transaction)
  @can_continue = true
  untaken = @untaken.take()
  @items.push(:transaction(Draft {
    line: line.number,
    date,
    lone: @lone_line.map(number => LoneDate { line: number, above: untaken }),
    description: (above.flat_map(words_and_figures) + line.words).join(" "),
    amount: line.figures[0],
    balance: line.figures.get(1).map(figure => PrintedBalance { line: line.number, figure }),
    pencil: line.pencil,
  }))
}

// Gives the line's figure to the transaction just above it, if that has no balance yet.
fn Gatherer.take_as_balance(edit self, line: Line) -> Bool {
  if not @can_continue or not @waiting.is_empty() { return false }
  figure = line.figures.last() else return false
  if edit @items.last() is some(:transaction(draft)) and draft.balance is none {
    draft.balance = PrintedBalance { line: line.number, figure }
    @set_role(line, :balance)
    return true
  }

  false
}

// A date ends whatever came before it.
fn Gatherer.note_date(edit self, line: Line) {
  date = line.date else return
  @flush()
  @date = date
  @lone_line = if line.is_lone_date() { line.number } else { none }
  if @lone_line is none { @untaken = date }
  @can_continue = false
  @is_past_closing = false
}

// A transaction that has begun goes on over a blank line or a page break. Other text doesn't.
fn Gatherer.interrupt(edit self) {
  @flush_unless_dated()
  @can_continue = false
}

fn Gatherer.flush_unless_dated(edit self) {
  if @waiting.first()?.date is none { @flush() }
}

// The waiting lines won't get an amount, so they continue the last transaction if they can.
fn Gatherer.flush(edit self) {
  if @has_begun_transaction() and not @items.is_empty() { @set_role(copy @waiting[0], :no_amount) }
  lines = replace(edit @waiting, [])
  if not @can_continue { return }
  for line in lines.first_items(max_continuation) {
    if edit @items.last() is some(:transaction(draft)) {
      draft.description = "{draft.description} {words_and_figures(line).join(" ")}".trim()
    }

    @set_role(line, :description)
  }
}

fn Gatherer.has_begun_transaction(self) -> Bool {
  @waiting.first()?.date is not none and @waiting.any(line => not line.words.is_empty())
}

fn Gatherer.set_role(edit self, line: Line, role: Role) { @roles[line.number - 1] = role }

// A line of text may end in a foreign price.
fn words_and_figures(line: Line) -> List<Text> {
  line.words + line.figures.map(figure => figure.text)
}

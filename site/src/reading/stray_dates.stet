// Where rows have their date and description on one line, a date that's alone on its line may just
// end a description, or begin a page.
import ./gather { Draft, Item, drafts_of, has_running_balance }
import ./heading { heading_of }
import ./order { days_from, is_newest_first }
import ./period { Period }
import ./printed_date { DateOrder, PrintedDate }
import ./section { section_at }
import ./sheet { Sheet }

// What's known of how a statement's dates run. `is_newest_first` is what the customer said.
data Calendar { order: DateOrder, period: Period?, is_newest_first: Bool? }

// A row whose date is a stray one takes the date above, and that line is set aside.
pub fn without_stray_dates(sheet: Sheet, usual: DateOrder) -> Sheet {
  claim result
    == Sheet { ..sheet, items: result.items, roles: result.roles, heading: result.heading }

  strays = strays_by_section(sheet, sheet.order(usual))
  if strays.is_empty() { return sheet }
  var roles = copy sheet.roles
  for line, _ in strays { roles[line - 1] = :set_aside }
  items = with_dates(strays, sheet.items)
  Sheet { ..sheet, heading: heading_of(sheet.lines, roles, drafts_of(items)), items, roles }
}

// Each section has an order of its own.
fn strays_by_section(sheet: Sheet, order: DateOrder) -> Map<Int, PrintedDate> {
  var found = Map<Int, PrintedDate>()
  if drafts_of(sheet.items).all(draft => draft.lone is none) { return found }
  in_line = sheet.lines.count(line => {
    line.date is not none
      and not line.words.is_empty()
      and sheet.roles[line.number - 1] is :transaction | :description | :no_amount
  })

  runs = sheet.runs(order)
  bounds = if runs is [only] { only.own_bounds() } else { none }
  period = if bounds is some(:within(days)) { some(days) } else { none }
  calendar = Calendar { order, period, is_newest_first: sheet.statement.is_newest_first }
  for items in sheet.items
      .filter(it => not it.is_daily())
      .chunks_by(it => section_at(sheet.sections, it.line())) {
    for line, date in stray_dates(items, in_line, calendar) { found[line] = date }
  }

  found
}

// Returns the line of each such date that would put a row out of order, with the date above it.
// `in_line` counts the lines that have a row's date and its description.
fn stray_dates(items: [Item], in_line: Int, calendar: Calendar) -> Map<Int, PrintedDate> {
  drafts = drafts_of(items)
  if in_line == 0 or drafts.first()?.date_in_line() is none { return Map() }
  is_reversed = (calendar.is_newest_first else calendar.direction(items)) else return Map()
  strays = replaced(drafts, (above, date, below) => {
    calendar.is_before(date, above, is_reversed)
      or (below is some(next)
        and calendar.is_before(next, date, is_reversed)
        and not calendar.is_before(next, above, is_reversed))
  })

  // If most of its days begin with a date by itself, that's just how the statement is laid out.
  kept = drafts_of(with_dates(strays, items.list()))
  days = kept.chunks_by(draft => (draft.date.month, draft.date.day))
  if days.count(day => day[0].date_in_line() is none) > in_line { Map() } else { strays }
}

// `dates` has the one to take in place of each of those lines'.
fn with_dates(dates: Map<Int, PrintedDate>, take items: List<Item>) -> List<Item> {
  for edit item in items {
    if edit item is :transaction(draft) and draft.lone is some(lone) {
      draft.date = dates.get(lone.line) else draft.date
    }
  }

  items
}

// `is_stray` gets the date above, the lone one, and the next that isn't alone.
fn replaced(
  drafts: [Draft],
  is_stray: fn(PrintedDate, PrintedDate, PrintedDate?) -> Bool,
) -> Map<Int, PrintedDate> {
  var found = Map<Int, PrintedDate>(), above = drafts[0].date
  for at, draft in drafts {
    above = draft.date_in_line() else above
    lone = draft.lone else continue
    if drafts.get(at - 1)?.lone?.line == lone.line { continue }
    below = drafts[at + 1..].first_where(it => it.date_in_line() is not none)?.date_in_line()
    if is_stray(above, draft.date, below) { found[lone.line] = above } else { above = draft.date }
  }

  found
}

// Leaves out the lone dates, unless there's nothing else to go by.
fn Calendar.direction(self, items: [Item]) -> Bool? {
  without = with_dates(replaced(drafts_of(items), (_, _, _) => true), items.list())
  has_days = drafts_of(without).chunks_by(draft => draft.date).size > 1
  is_newest_first(
    if has_days or has_running_balance(items) { without } else { items },
    @order,
    @period,
  )
}

fn Calendar.is_before(self, one: PrintedDate, other: PrintedDate, is_reversed: Bool) -> Bool {
  days = days_from(one, other, @order, @period)
  if is_reversed { days < 0 } else { days > 0 }
}

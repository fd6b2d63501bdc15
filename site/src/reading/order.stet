// Puts a statement's items in the order that they happened in.
import ./account { Notation }
import ./gather { Draft, Item, PrintedBalance, drafts_of }
import ./period { Period }
import ./phrases { Label }
import ./printed_date { DateOrder, DayOfYear, PrintedDate, year_length }
import ./years { nearest }

// Returns the order that most of the telling dates are in, such as 13/01.
pub fn shown_order(dates: [PrintedDate]) -> DateOrder? {
  day_first = dates.count(date => date.only_order() == :day_first)
  month_first = dates.count(date => date.only_order() == :month_first)
  if day_first == month_first {
    none
  } else if day_first > month_first {
    :day_first
  } else {
    :month_first
  }
}

// Transactions are usually days apart, and not months.
pub fn likelier_order(dates: [PrintedDate]) -> DateOrder {
  month_first = steps(dates, :month_first).sum(step => step.abs())
  if month_first < steps(dates, :day_first).sum(step => step.abs()) {
    :month_first
  } else {
    :day_first
  }
}

// Goes by the dates, or else by the balances at the two ends, or else by which way round the
// balances follow the amounts. Returns none if that's as much one way as the other, since each way
// gives different signs.
pub fn is_newest_first(items: [Item], order: DateOrder, period: Period? = none) -> Bool? {
  drafts = drafts_of(items)

  // Each of these votes is positive for the newest being first.
  by_dates = votes(steps(drafts.map(draft => draft.date), order, period))
  by_ends = vote_of_ends(items, order, period)
  by_sums = followers(drafts.reversed(), items) - followers(drafts, items)
  lean = if by_dates != 0 { by_dates } else { by_ends }
  if lean != 0 {
    return if lean * (by_dates + by_ends + by_sums) > 0 { lean > 0 } else { none }
  }

  if reads_the_same_backward(drafts) or drafts.all(draft => draft.balance is none) { return false }
  total = by_sums + vote_of_only_balance(drafts)
  if total == 0 { none } else { total > 0 }
}

// For a statement whose rows go by date, this only says which rows a balance such as "Brought
// forward" comes after. So the balances count first, and the dates only if they all agree and
// aren't in sections.
pub fn runs_backward(
  items: [Item],
  order: DateOrder,
  period: Period?,
  is_grouped: Bool = false,
) -> Bool {
  by_ends = vote_of_ends(items, order, period)
  if by_ends != 0 or is_grouped { return by_ends > 0 }
  between = steps(drafts_of(items).map(draft => draft.date), order, period)
  between.all(step => step <= 0) and between.any(step => step < 0)
}

// A summary prints the opening and closing balances together, above the transactions or below.
// This moves each of them to its own end. The items are oldest first.
pub fn with_summary_placed(items: [Item]) -> List<Item> {
  last = items.find_last_where(item => item is :transaction(_)) else return items.sorted_by(rank)
  var placed = List<Item>(), early = List<Item>(), has_transactions = false
  for at, item in items {
    :balance(balance) = item else {
      has_transactions = true
      placed.push(item)
      continue
    }

    match balance.label {
      :closing if not has_transactions => early.push(item)
      :opening if at > last => placed.insert(0, item)
      :opening if has_transactions => {
        placed += replace(edit early, []) + [item]
        has_transactions = false
      }
      else => placed.push(item)
    }
  }

  placed + early
}

// With no transactions to go by, only its name says where a balance belongs.
fn rank(item: Item) -> Int {
  :balance(balance) = item else return 1
  match balance.label {
    :opening => 0
    :brought_forward | :carried_forward | :running | :daily => 1
    :closing => 2
  }
}

fn reads_the_same_backward(drafts: [Draft]) -> Bool {
  printed = drafts.map(draft => (draft.description, draft.amount.text, draft.balance?.figure.text))
  printed == printed.reversed()
}

fn votes(between: [Int]) -> Int {
  between.count(step => step < 0) - between.count(step => step > 0)
}

// Goes by the balances just above and below the transactions, unless they may be a summary's.
fn vote_of_ends(items: [Item], order: DateOrder, period: Period?) -> Int {
  first = items.find_where(item => item is :transaction(_)) else return 0
  last = items.find_last_where(item => item is :transaction(_)) else return 0
  (top, foot) = (running_balance(items.get(first - 1)), running_balance(items.get(last + 1)))
  if top?.label == foot?.label and top?.label != :running { return 0 }
  if foot?.label == :brought_forward { return 1 }
  if foot?.label == :carried_forward { return -1 }
  votes(steps([top?.date, foot?.date].filter_map(it => it), order, period))
}

fn running_balance(item: Item?) -> PrintedBalance? {
  if item is some(:balance(it)) and it.label is not :opening | :closing { it } else { none }
}

// Counts the balances that follow from the one before, if `drafts` are oldest first.
fn followers(drafts: [Draft], items: [Item]) -> Int {
  var count = 0, previous = labeled(items, :opening)
  for draft in drafts {
    balance = draft.balance.map(it => Notation.bank.held(it.figure))
    if previous is some(before)
        and balance is some(after)
        and (after - before).abs() == draft.amount.cents {
      count += 1
    }

    previous = balance
  }

  if previous is not none and previous == labeled(items, :closing) { count + 1 } else { count }
}

// If a day has just one balance, that's on its newest transaction.
fn vote_of_only_balance(drafts: [Draft]) -> Int {
  if drafts.count(draft => draft.balance is not none) != 1 { return 0 }
  if drafts.first()?.balance is not none {
    1
  } else if drafts.last()?.balance is not none {
    -1
  } else {
    0
  }
}

fn labeled(items: [Item], label: Label) -> Int? {
  for item in items {
    if item is :balance(balance) and balance.label == label {
      return Notation.bank.held(balance.figure)
    }
  }

  none
}

pub fn days_from(one: PrintedDate, other: PrintedDate, order: DateOrder, period: Period?) -> Int {
  steps([one, other], order, period)[0]
}

// Returns roughly how many days each date is after the one before it.
fn steps(dates: [PrintedDate], order: DateOrder, period: Period? = none) -> List<Int> {
  var days = dates.map(date => date.in_order(order))
  if period is some(printed) {
    for edit day in days { day.year = nearest(day, printed).year }
  }

  List.filled_by(max(0, days.size - 1), at => days_between(days[at], days[at + 1]))
}

fn days_between(from: DayOfYear, to: DayOfYear) -> Int {
  days = to.position() - from.position()
  if from.year is some(first) and to.year is some(second) {
    return year_length * (second - first) + days
  }

  // Without the years, it's the shorter way round.
  (days + year_length / 2).floor_mod(year_length) - year_length / 2
}

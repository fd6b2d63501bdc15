// Puts a statement's items in the order that they happened in.
import ./gather { Draft, Item, drafts_of }
import ./printed_date { DateOrder, DayOfYear, PrintedDate }

// A rough year, of twelve months with 31 days each.
const year_length = 372

// Returns the order that most of the telling dates are in, such as 13/01.
pub fn shown_order(dates: [PrintedDate]) -> DateOrder? {
  day_first = dates.count(date => date.only_order() == :day_first)
  month_first = dates.count(date => date.only_order() == :month_first)
  if day_first == month_first {
    none
  } else if day_first > month_first {
    :day_first
  } else {
    :month_first
  }
}

// Transactions are usually days apart, and not months.
pub fn likelier_order(dates: [PrintedDate]) -> DateOrder {
  month_first = steps(dates, :month_first).sum(step => step.abs())
  if month_first < steps(dates, :day_first).sum(step => step.abs()) {
    :month_first
  } else {
    :day_first
  }
}

// Goes by the dates, or if those don't say, by which way round the balances follow the amounts.
pub fn is_newest_first(items: [Item], order: DateOrder) -> Bool {
  drafts = drafts_of(items)
  between = steps(drafts.map(draft => draft.date), order)
  (back, on) = (between.count(step => step < 0), between.count(step => step > 0))
  if back != on { back > on } else { count_following(drafts.reversed()) > count_following(drafts) }
}

// A summary prints the opening and closing balances together, above the transactions or below.
// This moves each of them to its own end. The items are oldest first.
pub fn with_summary_placed(items: [Item]) -> List<Item> {
  last = items.find_last_where(item => item is :transaction(_)) else return items.list()
  var placed = List<Item>(), early = List<Item>(), has_transactions = false
  for at, item in items {
    :balance(balance) = item else {
      has_transactions = true
      placed.push(item)
      continue
    }

    match balance.label {
      :closing if not has_transactions => early.push(item)
      :opening if at > last => placed.insert(0, item)
      :opening if has_transactions => {
        placed += replace(edit early, []) + [item]
        has_transactions = false
      }
      else => placed.push(item)
    }
  }

  placed + early
}

fn count_following(drafts: [Draft]) -> Int {
  var count = 0
  for at in 1..drafts.size {
    (some(before), some(after)) = (drafts[at - 1].balance, drafts[at].balance) else continue
    if (after.figure.cents - before.figure.cents).abs() == drafts[at].amount.cents { count += 1 }
  }

  count
}

// Returns roughly how many days each date is after the one before it.
fn steps(dates: [PrintedDate], order: DateOrder) -> List<Int> {
  days = dates.map(date => date.in_order(order))
  List.filled_by(max(0, days.size - 1), at => days_between(days[at], days[at + 1]))
}

fn days_between(from: DayOfYear, to: DayOfYear) -> Int {
  days = 31 * (to.month - from.month) + to.day - from.day
  if from.year is some(first) and to.year is some(second) {
    return year_length * (second - first) + days
  }

  // Without the years, it's the shorter way round.
  (days + year_length / 2).floor_mod(year_length) - year_length / 2
}

// Picks which way a statement runs, from the votes in order.stet and from its own dates.
import time { Date }

import ./gather { Item }
import ./order { is_newest_first, runs_backward }
import ./own_dates { Run, period_of, years_in_order }
import ./printed_date { DateOrder }
import ./sheet { Sheet }

// Returns true if it's newest first, and none if that can't be told.
pub fn which_way(sheet: Sheet, order: DateOrder, runs: [Run]) -> Bool? {
  period = period_of(runs)?.days
  if sheet.is_by_date {
    listed = sheet.items.filter(it => not it.is_daily())
    return runs_backward(listed, order, period, is_grouped: not sheet.sections.is_empty())
  }

  usual = is_newest_first(sheet.items, order, period)
  dates =
    years_in_order(runs, sheet.row_dates().map(date => date.in_order(order))) else return usual
  by_own_dates = is_newest_first(with_years(sheet.items, dates), order, period) else return usual

  // With only one date to go by, a row may be just beyond it, and not nearly a year the other way.
  has_one_date = runs is [only] and only.has_one_end()
  if has_one_date and usual == (not by_own_dates) { none } else { by_own_dates }
}

// There's a date for each transaction.
fn with_years(take items: List<Item>, dates: [Date]) -> List<Item> {
  var passed = 0
  for edit item in items {
    if edit item is :transaction(draft) {
      draft.date.year = dates[passed].year
      passed += 1
    }
  }

  items
}

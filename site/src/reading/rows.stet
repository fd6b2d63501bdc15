// Builds a statement's rows, once it's known what its marks mean and what its dates are.
import time { Date }

import ../ledger/aside { balances_on, set_aside }
import ../ledger/row { Balance, Place, Row, Transaction }
import ./account { Notation, notation_of }
import ./by_date { in_date_order, place_daily }
import ./dating { Dated, Undated }
import ./gather { Item, PrintedBalance, drafts_of }
import ./order { is_newest_first, with_summary_placed }
import ./reading { Reading }
import ./section { section_at, sums_of }
import ./sheet { Sheet }

pub fn reading_of(sheet: Sheet, undated: Undated, dated: Dated) -> Reading {
  claim result.id == sheet.statement.id and result.is_newest_first == undated.is_reversed
  claim result.meanings == sheet.meanings
  claim match result.notation {
    :bank => sheet.meanings.minus is none
    :card => sheet.meanings.minus?.read_as == :payment
    :spending(_) => sheet.meanings.minus?.read_as == :spending
  }

  var listed = sheet.items.filter(it => not it.is_daily())
  if undated.is_reversed == true { listed.reverse() }
  items = with_summary_placed(listed)
  var impossible_dates = List<Int>()
  for at, draft in drafts_of(items) {
    if dated.dates[at].day != undated.days[at].day { impossible_dates.push_unique(draft.line) }
  }

  notation = notation_of(sheet.items, sheet.meanings.minus?.read_as)
  var daily = List<Balance>()
  days = undated.balance_dates(dated)
  for at, printed in sheet.daily() {
    if days[at].day != undated.balance_days[at].day { impossible_dates.push_unique(printed.line) }
    daily.push(Balance { ..balance_of(sheet, printed, notation), day: days[at] })
  }

  (rows, loose_balances) = rows_from(sheet, items, dated.dates, notation)
  reading = Reading {
    id: sheet.statement.id,
    lines: sheet.lines,
    roles: sheet.roles,
    sums: sums_of(sheet.sections, sheet.statement.id, rows, notation),
    rows,
    loose_balances,
    aside: [],
    sections: sheet.sections,
    is_by_date: sheet.is_by_date,
    printed_period: undated.printed_period(dated),
    year_source: dated.source,
    years_supplied: undated.days.count(day => day.year is none),
    is_newest_first: undated.is_reversed,
    impossible_dates,
    notation,
    meanings: sheet.meanings,
  }

  if sheet.is_by_date {
    sorted_by_date(reading, daily.sorted_by(it => it.day?.day_number() else 0))
  } else {
    reading
  }
}

// `daily` are its daily balances, in order of date.
fn sorted_by_date(take reading: Reading, daily: [Balance]) -> Reading {
  if reading.rows.is_empty() {
    opening = reading.loose_balances.first_items(1)
    return Reading {
      ..reading,
      loose_balances: opening + daily + reading.loose_balances[opening.size..],
    }
  }

  var rows = in_date_order(reading.rows)
  aside = set_aside(reading.rows, balances_on(rows))
  place_daily(edit rows, daily)
  Reading { ..reading, rows, aside }
}

fn balance_of(sheet: Sheet, printed: PrintedBalance, notation: Notation) -> Balance {
  Balance { cents: notation.held(printed.figure), place: sheet.place(printed.line) }
}

// A balance on a line of its own goes with the row above it, or with the first if there's none.
// Returns the rows, and the balances that found no row.
fn rows_from(
  sheet: Sheet,
  items: [Item],
  dates: [Date],
  notation: Notation,
) -> (List<Row>, List<Balance>) {
  directions = sheet.sections.map(it => it.direction(notation))
  var rows = List<Row>(), leading = List<Balance>()
  for item in items {
    printed = match item {
      :balance(balance) => some(balance)
      :transaction(draft) => {
        transaction = Transaction {
          place: Place { ..sheet.place(draft.line), nth: draft.nth },
          date: dates[rows.size],
          description: draft.description,
          amount: draft.amount.cents,
          sign: notation.sign_of(
            draft,
            section_at(sheet.sections, draft.line).map(at => directions[at]) else none,
          ),
        }

        rows.push(Row(transaction, before: replace(edit leading, [])))
        draft.balance
      }
    }

    found = printed else continue
    balance = balance_of(sheet, found, notation)
    if edit rows.last() is some(row) { row.after.push(balance) } else { leading.push(balance) }
  }

  (rows, leading)
}

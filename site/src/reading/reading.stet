// Runs the stages that turn each statement's text into dated rows.
import ../ledger/row { Balance, Place, Row }
import ../ledger/stretch { Stretch, stretches_of }
import ../workbook { Statement, Workbook }
import ./account { Account, Notation }
import ./card { card_heading_on, card_wording_on }
import ./coverage { Silence, silences_in, with_gaps_counted }
import ./dating { YearSource, date_all }
import ./gather { Role }
import ./line { Line }
import ./marks { Meanings, with_marks_read }
import ./order { likelier_order, shown_order }
import ./period { Period }
import ./printed_date { DateOrder }
import ./rows { reading_of }
import ./section { Section, Sum }
import ./sheet { sheet_of }
import ./stray_dates { without_stray_dates }
import ./unread { Unread, unread_in }

// One statement, as it was understood. Its rows are oldest first.
pub data Reading {
  key id: Int,
  lines: List<Line>,
  roles: List<Role>,
  rows: List<Row>,
  // Its balances, if it has no rows to put them on.
  loose_balances: List<Balance>,
  // Its stretches as they're printed, round the balances that have no place once it's in date
  // order.
  aside: List<Stretch>,
  // It has none unless it's grouped by kind.
  sections: List<Section>,
  sums: List<Sum>,
  // Its rows go by date, and then as printed.
  is_by_date: Bool,
  printed_period: Period?,
  year_source: YearSource,
  years_supplied: Int,
  // It's none if that can't be told, and the rows are then as they're printed.
  is_newest_first: Bool?,
  // The lines whose dates don't exist, such as the 30th of February.
  impossible_dates: List<Int>,
  notation: Notation,
  meanings: Meanings,
  // The lines that may be transactions too. A reading that's only tried out has none.
  unread: List<Unread> = [],
}

// `swappable` is a line whose date could be read either way, if nothing settles which.
pub data Readings {
  list: List<Reading>,
  account: Account,
  // The first line that suggests a card, if the customer hasn't said what kind of account it is.
  card_wording: Place?,
  // Without either, the first heading of a statement that only adds up as a card's.
  card_heading: Place?,
  date_order: DateOrder,
  swappable: Place?,
  silences: List<Silence>,
}

// Whether it can't be told which way the statement with that id runs.
pub spec fn is_undirected(readings: [Reading], id: Int) -> Bool {
  readings.any(it => it.id == id and it.is_newest_first is none)
}

// Whether it goes by what the customer said that the statement's minus, dash and spaces mean.
pub spec fn Reading.heeds(self, statement: Statement, account: Account) -> Bool {
  @meanings.heed(statement)
    and if statement.minus is some(said) {
      match @notation {
        :bank => account == :bank
        :card => said == :payment
        :spending(_) => said == :spending
      }
    }
}

// The statements are of one account, so what one shows about its dates goes for the others.
pub fn read_all(workbook: Workbook) -> Readings {
  // Once the customer has said which way a statement runs, that's settled.
  claim result.list.size == workbook.statements.size and every i, statement in workbook.statements {
    result.list[i].id == statement.id
      and if statement.is_newest_first is some(said) {
        result.list[i].is_newest_first == some(said)
      }
  }

  claim every i, statement in workbook.statements {
    result.list[i].heeds(statement, result.account)
  }

  printed = workbook.statements.map(statement => sheet_of(statement))
  card_wording = if workbook.account is none {
    printed.filter_map(it => card_wording_on(it)).first()
  } else {
    none
  }

  account = workbook.account else (if card_wording is none { :bank } else { :card })
  known_order = workbook.date_order else shown_order(printed.flat_map(sheet => sheet.dates()))
  date_order = known_order else likelier_order(printed.flat_map(sheet => sheet.row_dates()))

  redated = printed.map(sheet => without_stray_dates(sheet, date_order))
  sheets = redated.map(sheet => {
    with_marks_read(sheet, date_order, account, is_account_known: workbook.account is not none)
  })

  undated = sheets.map(sheet => sheet.undated(sheet.order(date_order)))
  dated = date_all(undated)
  apart = List.filled_by(sheets.size, at => reading_of(sheets[at], undated[at], dated[at]))
  silences = silences_in(apart)
  list = apart.map(it => Reading { ..with_gaps_counted(it, silences), unread: unread_in(it) })
  swappable = if known_order is none {
    sheets.filter_map(it => it.swappable()).first()
  } else {
    none
  }

  card_heading = if workbook.account is none and card_wording is none {
    List
      .filled_by(printed.size, at => card_heading_on(redated[at], apart[at], date_order))
      .filter_map(it => it)
      .first()
  } else {
    none
  }

  Readings { list, account, card_wording, card_heading, date_order, swappable, silences }
}

// The printed period, or else the days from the first transaction to the last.
pub fn Reading.period(self) -> Period? {
  dates =
    @rows.map(row => row.date()) + (@printed_period.map(it => [it.from, it.to].list()) else [])
  Period.spanning(dates)
}

pub fn Reading.has_difference(self) -> Bool {
  (stretches_of(@rows) + @aside).any(it => it.verdict == :differs)
    or @loose_balances.any(it => it.cents != @loose_balances[0].cents)
}

// Says what was guessed, or couldn't be read, in the statements' own text.
import time

import ../ledger/row { Place }
import ../reading/bounds { days_out_of_order }
import ../reading/marks { Mark }
import ../reading/reading { Reading, Readings, is_undirected }
import ../reading/unread { Fault }
import ../workbook { name_of }
import ./entry { Entry }
import ./finding { Finding }

// With fewer deposits than this, it's no surprise if they're most of the transactions.
const telling_deposits = 4

// Whether any question that holds rows back is about a statement whose direction can't be told.
pub spec fn only_asks_direction(finding: Finding, readings: [Reading]) -> Bool {
  every remedy in finding.remedies {
    match remedy {
      :choose_direction(id) => is_undirected(readings, id)
      :choose_overlap(_) | :settle_dispute(_) | :choose_account => false
      else => true
    }
  }
}

pub fn reading_findings(readings: Readings) -> List<Finding> {
  claim result.all(it => only_asks_direction(it, readings.list))
  claim every reading in readings.list {
    if reading.is_newest_first is none {
      result.any(it => it.remedies.has(:choose_direction(reading.id)))
    }
  }

  var findings = List<Finding>()
  if readings.swappable is some(place) { findings.push(date_order_question(place)) }
  for done, reading in readings.list {
    invariant every each in readings.list[..done] {
      if each.is_newest_first is none {
        findings.any(it => it.remedies.has(:choose_direction(each.id)))
      }
    }

    findings += Mark.all.filter_map(mark => meaning_question(reading, mark))
    found = [
      year_question(reading),
      direction_question(reading),
      emptiness(reading),
      unread_warning(reading, :no_amount),
      unread_warning(reading, :no_date),
      unread_warning(reading, :passed_over),
      odd_dates(reading),
    ]
    findings += found.filter_map(it => it)
  }

  findings
}

// A card's balance rises with each purchase. Read as a bank account's, it adds up just as well, but
// with every sign the wrong way round.
pub fn account_question(readings: Readings, entries: [Entry]) -> Finding? {
  if readings.card_wording is some(place) {
    return card_question(
      place,
      "This line sounds like a card’s statement, but a bank account’s can say the same. The amounts are read as a card’s for now, and your answer may reverse them.",
    )
  }

  if readings.card_heading is some(place) {
    return card_question(
      place,
      "Its sections add up as a card’s statement, but not as a bank account’s. The amounts are read as a bank account’s until you say.",
    )
  }

  deposits = entries.filter(entry => entry.basis == :balances and entry.money_in is not none)
  if deposits.size < telling_deposits or 3 * deposits.size < 2 * entries.size { return none }
  card_question(
    deposits[0].sources[0],
    "Most of these raise the balance. On a card that’s spending, and in a bank account it’s money coming in.",
  )
}

fn card_question(place: Place, detail: Text) -> Finding {
  Finding {
    kind: :question,
    title: "Is this a credit card?",
    detail,
    places: [place],
    remedies: [:choose_account],
  }
}

fn date_order_question(place: Place) -> Finding {
  Finding {
    kind: :question,
    title: "Is 03/04 the 3rd of April, or March the 4th?",
    detail: "Every date here could be read either way round.",
    places: [place],
    remedies: [:choose_date_order],
  }
}

fn meaning_question(reading: Reading, mark: Mark) -> Finding? {
  place = try reading.meanings.asked_at(mark)
  Finding {
    kind: :question,
    title: "{question_about(mark)} on statement {name_of(reading.id)}?",
    detail: reason_to_ask(mark),
    places: [place],
    remedies: [:choose_meaning(reading.id, mark)],
  }
}

table question_about(mark: Mark) -> Str {
  :space => "Is a space in an amount between its thousands"
  :dash  => "What does a dash before a balance mean"
  :minus => "What does a minus mean"
}

table reason_to_ask(mark: Mark) -> Str {
  :space => "In “RENT 1 200,00”, the 1 may be a thousand or end the description, and the balances don’t settle which. Such numbers are read as description for now, and your answer may change the amounts."
  :dash  => "It may be a minus or an empty column, and the balances don’t settle which. Such dashes are read as empty columns for now, and your answer may reverse the amounts."
  :minus => "Some cards put a minus on payments, and others on spending and on what’s owed. It’s read as a payment for now, and your answer may reverse the amounts."
}

fn year_question(reading: Reading) -> Finding? {
  reason: Text = match reading.year_source {
    :guessed => "It doesn’t print one."
    :unsettled(line) => "Line {line} doesn’t settle that."
    else => return none
  }

  year = try reading.rows.first()?.date().year
  Finding {
    kind: :question,
    title: "Which year does statement {name_of(reading.id)} begin in?",
    detail: "{reason} The table has {year} for now.",
    places: [reading.rows[0].place()],
    remedies: [:choose_year(reading.id, year)],
  }
}

fn direction_question(reading: Reading) -> Finding? {
  if reading.is_newest_first is not none { return none }
  Finding {
    kind: :question,
    title: "Which way does statement {name_of(reading.id)} run?",
    detail: "Its dates and its balances don’t settle that, and each way gives different signs.",
    places: [reading.rows[0].place(), reading.rows[reading.rows.size - 1].place()],
    remedies: [:choose_direction(reading.id)],
  }
}

fn emptiness(reading: Reading) -> Finding? {
  if not reading.rows.is_empty() { return none }
  Finding {
    kind: :warning,
    title: "No transactions were found in statement {name_of(reading.id)}",
    detail: "Each needs a date, and an amount with its cents, as in “3 Mar CAFE 3.50 96.50”.",
    places: [Place { statement: reading.id, line: 1 }],
  }
}

fn unread_warning(reading: Reading, fault: Fault) -> Finding? {
  places = reading.unread
    .filter(it => it.fault == fault)
    .map(it => Place { statement: reading.id, line: it.line })
  if places.is_empty() { return none }
  lines_have = places.size.with_noun("line has", "lines have")
  Finding {
    kind: :warning,
    title: match fault {
      :no_amount => "{lines_have} a date but no amount"
      :no_date => "{lines_have} an amount but no date"
      :passed_over =>
        places.size.with_noun("line may be a transaction", "lines may be transactions")
    },
    detail: advice_for_unread(fault),
    remedies: [:leave_out(places)],
    places,
  }
}

table advice_for_unread(fault: Fault) -> Str {
  :no_amount or :no_date => "Such a line isn’t in the table. A transaction starts with its date, and ends with its figures. Mend it if it’s one, or else leave it out."
  :passed_over           => "Such a line has a sum, but isn’t a row of the table. If it’s a transaction, make it start with its date, and end with its figures and their cents. If not, leave it out."
}

fn odd_dates(reading: Reading) -> Finding? {
  var places = reading.impossible_dates.map(line => Place { statement: reading.id, line })
  for at in 1..reading.rows.size {
    step = time.days_between(reading.rows[at - 1].date(), reading.rows[at].date())
    if step < -days_out_of_order { places.push(reading.rows[at].place()) }
  }

  if places.is_empty() { return none }
  Finding {
    kind: :warning,
    title: "{places.size.with_noun("date looks", "dates look")} wrong",
    detail: "Either the day isn’t in that month, and the month’s last day is used, or it’s more than a month out of order.",
    places,
  }
}

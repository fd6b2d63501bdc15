// Something that the page has to ask, or to point out.
import time { Date }

import ../ledger/join { Doubt }
import ../ledger/row { Place }
import ../ledger/stretch { Stretch }
import ../reading/marks { Mark }

// In the order that they're listed. An answer can change all that comes after it.
pub table FindingKind | label: Str {
  question            | "Question"
  difference          | "Difference"
  gap                 | "Gap"
  warning             | "Check"
}

// What the customer can do about a finding, short of editing the text.
pub type Remedy =
  | choose_signs(List<Place>)
  | settle_dispute(List<Place>)
  | choose_overlap(Doubt)
  | choose_account
  | choose_meaning(statement: Int, mark: Mark)
  | choose_date_order
  | choose_direction(statement: Int)
  | choose_year(statement: Int, year: Int)
  | leave_out(List<Place>)
  | rub_out(List<Place>)
  | split_at(Place)

// `places` are the lines that it's pinned to, and `row` is where in the table it's noted.
pub data Finding {
  kind: FindingKind,
  title: Text,
  detail: Text,
  places: List<Place>,
  row: Int? = none,
  remedies: List<Remedy> = [],
  // A day whose rows it keeps from being verified, though they add up.
  unchecked_day: Date? = none,
}

// The finding's own lines, and those that it asks for a sign on.
pub fn Finding.pinned(self) -> List<Place> {
  @places + @remedies.flat_map(remedy => if remedy is :choose_signs(places) { places } else { [] })
}

pub fn Finding.asks_account(self) -> Bool { @remedies.any(remedy => remedy is :choose_account) }

// Whether it asks what a statement's minus, dash or space means.
pub fn Finding.asks_meaning(self) -> Bool {
  @remedies.any(remedy => remedy is :choose_meaning(_, _))
}

// Whether it's a question, with buttons for which way the amount on that line went.
pub spec fn Finding.asks_sign(self, place: Place) -> Bool {
  @kind is :question and @remedies.any(remedy => remedy is :choose_signs(open) and open.has(place))
}

// Whether it's a difference or a gap that's pinned to both of the stretch's balances.
pub spec fn Finding.disputes(self, stretch: Stretch) -> Bool {
  @kind is :difference | :gap
    and stretch.opening is some(from)
    and stretch.closing is some(to)
    and @places.has(from.place)
    and @places.has(to.place)
}

// Whether it asks how statements overlap, which way one runs, or which of them has a sign right.
pub spec fn Finding.asks_about_rows(self) -> Bool {
  @remedies.any(remedy => remedy is :choose_overlap(_) | :choose_direction(_) | :settle_dispute(_))
}

// Whether it's such a question, and is about the transaction on that line.
pub spec fn Finding.is_about(self, place: Place) -> Bool {
  @remedies.any(remedy => match remedy {
    :choose_overlap(doubt) => doubt.places.has(place)
    :choose_direction(statement) => statement == place.statement
    :settle_dispute(places) => places.has(place)
    else => false
  })
}

// Whether it's one of the questions that keep rows from being verified, though they add up.
pub spec fn Finding.holds_back(self) -> Bool {
  @asks_account() or @asks_meaning() or @asks_about_rows()
}

// Whether it's a question about dates whose answer could reorder the rows of that many statements.
pub fn Finding.could_redate(self, statements: Int) -> Bool {
  @remedies.any(remedy => {
    remedy is :choose_date_order or (remedy is :choose_year(_, _) and statements > 1)
  })
}

// A section is the transactions of one kind, under a heading that's made of bank wording.
import ../ledger/row { Cents, Direction, Place, Row }
import ./account { Notation }
import ./phrases { split, terms }
import ./printed_date { read_full_year }
import ./total_wording { section_total_words }

// What a heading can name.
pub type Named = money_in | money_out | checks | payments

pub data Total { line: Int, cents: Cents }

// `headings` are the lines of its heading, with any repeats, and `wordings` their words.
pub data Section { headings: List<Int>, wordings: List<List<Text>>, total: Total? = none }

// A total that's checked. The transactions on `rows` have to net to `cents`, in or out.
pub data Sum { heading: Place, total: Place, cents: Cents, rows: List<Place> }

// Words such as "in", "received" and "returned" aren't here, since they can turn a kind round.
const heading_words = split("""
  account ach activity adjustments advances all and atm automatic bank banking card cards cash charge
  charged charges check cheque cleared credit debit deposit detail details direct electronic fee for
  from interest item items maintenance misc miscellaneous monthly new of on online other overdraft
  paid payment period pos posted service the this to transfer transfers wire withdrawal your
  """)

table named_by(word: Str) -> Named? {
  "deposits" or "additions" or "credits"      => :money_in
  "withdrawals" or "subtractions" or "debits" => :money_out
  "purchase" or "purchases" or "fees"         => :money_out
  "checks" or "cheques"                       => :checks
  "payments"                                  => :payments
  else                                        => none
}

table way_of(named: Named, notation: Notation) -> Direction {
  :money_in | _     => :money_in
  :payments | :bank => :money_out
  :payments | _     => :money_in
  _         | _     => :money_out
}

pub fn kinds_in(wording: [Text]) -> List<Named> {
  var kinds = wording.filter_map(word => named_by(word))
  if wording.join(" ").contains("interest charged") { kinds.push(:money_out) }
  kinds
}

pub fn is_heading(words: [Text]) -> Bool {
  // Most descriptions can be ruled out by their first word.
  if not terms(words.first_items(1)).all(is_heading_word) { return false }
  wording = terms(words)
  wording.all(is_heading_word) and not kinds_in(wording).is_empty()
}

// Whether it could be a total's, or a summary's. Those may count their transactions, but one that
// has a year is for that whole year.
pub fn is_bank_wording(wording: [Text]) -> Bool {
  wording.any(word => not is_count(word))
    and wording.all(
      word => is_heading_word(word) or section_total_words.has(word) or is_count(word)
    )
}

pub fn is_continued(word: Str) -> Bool { word is "continued" | "cont" | "cont'd" }

// It's none if the heading names both directions.
pub fn Section.direction(self, notation: Notation) -> Direction? {
  ways = @kinds().map(named => way_of(named, notation))
  first = try ways.first()
  if ways.all(way => way == first) { first } else { none }
}

pub fn Section.kinds(self) -> List<Named> { @wordings.flat_map(it => kinds_in(it)) }

// Whether a heading with that wording is this section's again.
pub fn Section.is_repeated_by(self, wording: [Text]) -> Bool {
  @wordings.has(wording.filter(word => not is_continued(word)))
    or (wording.any(word => is_continued(word)) and kinds_in(wording).all(it => @kinds().has(it)))
}

// Returns the position of the section that the line is in.
pub fn section_at(sections: [Section], line: Int) -> Size? {
  at = sections.partition_point(it => it.headings[0] < line) - 1
  total = (try sections.get(at)).total
  if total is some(it) and it.line < line { none } else { at }
}

// Returns one for each section that has a total and a direction. The rows are that statement's.
pub fn sums_of(sections: [Section], statement: Int, rows: [Row], notation: Notation) -> List<Sum> {
  if sections.is_empty() { return [] }
  places = rows.map(row => row.place()).group_by(place => section_at(sections, place.line) else -1)
  var sums = List<Sum>()
  for at, section in sections {
    total = section.total else continue
    if section.direction(notation) is none { continue }
    sums.push(Sum {
      heading: Place { statement, line: section.headings[0] },
      total: Place { statement, line: total.line },
      cents: total.cents,
      rows: places.get(at) else [],
    })
  }

  sums
}

fn is_heading_word(word: Text) -> Bool {
  heading_words.has(word) or named_by(word) is not none or is_continued(word)
}

fn is_count(word: Str) -> Bool {
  word.parse_digits(10) is not none and read_full_year(word) is none
}

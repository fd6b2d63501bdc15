// Finds what may still change, once the page is told how statements overlap, which way one runs, or
// which of them has a sign right.
import ../ledger/join { Doubt }
import ../ledger/row { Place, Row }
import ../reading/period { Period }
import ../reading/reading { Reading, is_undirected }

// `doubts` are those that are open, and `rows` are all the statements' once they're joined.
pub fn doubtful_places(
  rows: [Row],
  readings: [Reading],
  doubts: [Doubt],
  disputed: [Place],
) -> Set<Place> {
  claim every place in disputed { result.has(place) }
  claim every doubt in doubts {
    every place in doubt.places { result.has(place) }
  }

  claim every row in rows {
    every place in row.places() {
      if is_undirected(readings, place.statement) { result.has(place) }
    }
  }

  // With no such question, nothing waits.
  claim if doubts.is_empty()
      and disputed.is_empty()
      and readings.all(it => it.is_newest_first is not none) {
    result.size == 0
  }

  undirected = readings.filter(it => it.is_newest_first is none)
  covered = readings.filter_map(it => days_of(it.rows))
  unsettled = undirected.filter_map(it => days_of(it.rows))
    + doubts.filter_map(doubt => unsettled_days(doubt, rows, covered))
  waiting = unsettled.flat_map(it => around(it, rows, covered))
  Set.of(
    doubts.flat_map(it => it.places)
      + disputed
      + places_in(rows).filter(place => undirected.any(it => it.id == place.statement))
      + places_in(waiting)
  )
}

fn places_in(rows: [Row]) -> List<Place> {
  claim every row in rows {
    every place in row.places() { result.has(place) }
  }

  claim if rows.is_empty() { result.is_empty() }

  rows.flat_map(row => row.places())
}

// A doubt names all that its answer changes in two statements, but knows nothing of a third.
fn unsettled_days(doubt: Doubt, rows: [Row], covered: [Period]) -> Period? {
  // A late entry can be dated before the statement's first row, which the question goes by.
  day = (try days_of(
    rows.filter(row => row.places().any(it => it.statement == doubt.statement))
  )).from
  if covered.count(it => it.to >= day) <= 2 { none } else { Period { from: day, to: day } }
}

// An answer can change the balance that those days end on, and so how later statements are joined.
// So the rows wait from the last balance before them, to the first after them that's firm.
fn around(days: Period, rows: [Row], covered: [Period]) -> List<Row> {
  first = rows.find_where(row => row.date() >= days.from) else return []
  start = (rows[..first].find_last_where(row => not row.after.is_empty()) else -1) + 1
  for at in first..rows.size {
    if rows[at].date() > days.to and is_firm(rows[at], rows[at + 1..], covered) {
      return rows[start..=at].list()
    }
  }

  rows[start..].list()
}

// Whether the row has a balance, on a day that has one statement, and nothing earlier follows it.
fn is_firm(row: Row, later: [Row], covered: [Period]) -> Bool {
  not row.after.is_empty()
    and covered.count(it => it.distance_to(row.date()) == 0) == 1
    and later.all(it => it.date() >= row.date())
}

fn days_of(rows: [Row]) -> Period? { Period.spanning(rows.map(row => row.date())) }

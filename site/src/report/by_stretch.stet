// Makes the table a stretch at a time. Each has a *slice* of it, with an entry for each of its
// rows.
import ../ledger/row { Place, Row }
import ../ledger/stretch { Stretch, rows_in }
import ./entry { Entry, entries_of }

// Where in the table the stretch at that position begins.
pub spec fn start_of(stretches: [Stretch], at: Int) -> Int {
  require 0 <= at <= stretches.size
  claim result >= 0

  stretches[..at].sum(stretch => stretch.rows.size)
}

// The entries for the stretch at that position.
pub spec fn slice_for(entries: [Entry], stretches: [Stretch], at: Int) -> [Entry] {
  require 0 <= at < stretches.size

  entries[
    min(entries.size, start_of(stretches, at))..min(entries.size, start_of(stretches, at + 1))
  ]
}

pub spec fn is_table_of(entries: [Entry], stretches: [Stretch]) -> Bool {
  entries.size == start_of(stretches, stretches.size) and every at in 0..stretches.size {
    shows_all(slice_for(entries, stretches, at), stretches[at])
  }
}

pub spec fn shows_all(entries: [Entry], stretch: Stretch) -> Bool {
  entries.size == stretch.rows.size and every i in 0..entries.size { entries[i].shows(stretch, i) }
}

// Whether there's one entry for each row, in order.
pub spec fn lists(entries: [Entry], rows: [Row]) -> Bool {
  entries.size == rows.size and every i in 0..rows.size { entries[i].is_for(rows[i]) }
}

// If any is verified, they carry the opening balance to the closing one.
pub spec fn adds_up(entries: [Entry], stretch: Stretch) -> Bool {
  if entries.any(entry => entry.status is :verified) {
    stretch.opening is some(from)
      and stretch.closing is some(to)
      and entries.all(entry => entry.in_or_out is none)
      and from.cents + entries.sum(entry => entry.net()) == to.cents
  }
}

pub proof fn verified_adds_up(entries: [Entry], stretch: Stretch) {
  require shows_all(entries, stretch)
  claim adds_up(entries, stretch)
}

// The entry at `i` is in one of the first `count` slices, which says what its net is.
pub proof fn net_is_shown(entries: [Entry], stretches: [Stretch], i: Int, count: Int) {
  require is_table_of(entries, stretches)
  require 0 <= count <= stretches.size and 0 <= i < start_of(stretches, count) and i < entries.size
  claim entries[i].nets_as_shown()

  start = start_of(stretches, count - 1)
  if i < start { net_is_shown(entries, stretches, i, count - 1) }
}

// Changing the notes, or taking back a verdict, leaves the table true to its stretches.
pub proof fn still_the_table(entries: [Entry], earlier: [Entry], stretches: [Stretch]) {
  require is_table_of(earlier, stretches) and entries.size == earlier.size
  require every i in 0..entries.size { entries[i].restates(earlier[i]) }
  claim is_table_of(entries, stretches)
}

pub fn all_entries(stretches: [Stretch], doubtful: Set<Place>) -> List<Entry> {
  claim is_table_of(result, stretches) and lists(result, rows_in(stretches))
  claim every at in 0..stretches.size {
    every entry in slice_for(result, stretches, at) {
      (entry.status is :verified)
        == (stretches[at].verdict is :verified and not has_any(stretches[at], doubtful))
    }
  }

  claim every entry in result {
    if entry.status is :verified { not entry.sources.any(place => doubtful.has(place)) }
  }

  claim if doubtful.size == 0
      and stretches.all(it => it.verdict is :verified or it.rows.is_empty()) {
    result.all(it => it.status is :verified)
  }

  var entries = List<Entry>()
  for done, stretch in stretches {
    invariant entries.size == start_of(stretches, done)
    invariant every entry in entries {
      if entry.status is :verified { not entry.sources.any(place => doubtful.has(place)) }
    }

    invariant if doubtful.size == 0
        and stretches.all(it => it.verdict is :verified or it.rows.is_empty()) {
      entries.all(it => it.status is :verified)
    }

    invariant lists(entries, rows_in(stretches[..done]))
    invariant every at in 0..done {
      start_of(stretches, at + 1) <= entries.size
        and slice_for(entries, stretches, at)
          == entries_of(stretches[at], has_any(stretches[at], doubtful))
    }

    entries += entries_of(stretch, is_in_doubt: has_any(stretch, doubtful))
  }

  entries
}

fn has_any(stretch: Stretch, places: Set<Place>) -> Bool {
  stretch.rows.any(row => row.copies.any(it => places.has(it.place)))
}

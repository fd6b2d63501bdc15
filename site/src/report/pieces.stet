// Statements are joined one at a time, so two pieces of a day can be joined in a way that only a
// third rules out. This doesn't look for the right way, and only warns where that may have
// happened.
import ./entry { Entry }
import ./finding { Finding }
import ./wording

pub fn piece_warnings(entries: [Entry]) -> List<Finding> {
  claim result.all(it => it.remedies.is_empty())

  entries.group_by(entry => entry.date.day_number()).values().filter_map(piece_warning)
}

// `day` has all the table's rows for one day.
fn piece_warning(day: [Entry]) -> Finding? {
  pieces = day.flat_map(entry => entry.sources).group_by(place => place.statement).values()
  lacking = pieces.count(lines => lines.size < day.size)
  has_equal_amounts = Set.of(day.map(entry => entry.amount())).size < day.size
  if pieces.size < 3 or lacking < 2 or not has_equal_amounts { return none }
  Finding {
    kind: :warning,
    title: "{wording.day(day[0].date)} may be joined wrongly",
    detail: "{pieces.size} statements have transactions on that day, and some have the same amount, so one may be counted twice or left out. Paste the day whole, in place of the pieces.",
    places: pieces.filter_map(lines => lines.min_by(it => it.line)).sorted_by(it => it.statement),
    unchecked_day: day[0].date,
  }
}

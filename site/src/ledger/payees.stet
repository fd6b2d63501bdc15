// Tells apart the transactions that have the same day and amount, by their wording.
import ./likeness { are_worded_the_same }
import ./partners { Listed, pair_off, rows_of }
import ./row { Place, Row }

// Pairs of a left row and a right one that are different payees'.
pub type Mismatches { pairs: Set<(Place, Place)> = Set() }

// Two statements may word one transaction quite differently. So unlike wording only parts two rows
// if one of them has a likelier partner.
pub fn Mismatches.new(left: [Listed], right: [Listed]) -> Mismatches {
  var found = Mismatches {}
  lefts = left.group_by(it => it.row.day_and_amount())
  for key, rights in right.group_by(it => it.row.day_and_amount()) {
    found.add_group(lefts.get(key) else continue, rights)
  }

  found
}

pub fn Mismatches.allows(self, left: Row, right: Row) -> Bool {
  left.could_be(right) and not @pairs.has((left.place(), right.place()))
}

// Rows that are worded the same go together first, however like them another is. Only those that
// are left over may take a partner that's worded differently.
fn Mismatches.add_group(edit self, left: [Listed], right: [Listed]) {
  if left.size == 1 and right.size == 1 { return }
  (right_of, left_of) = pair_off(same_pairs(left, right), left.size, right.size)
  (spare_lefts, spare_rights) = (spare(left, right_of), spare(right, left_of))
  for a in left {
    for b in right {
      (mine, theirs) = (a.row.place(), b.row.place())
      if spare_lefts.has(mine) and spare_rights.has(theirs) { continue }
      if not are_worded_the_same(a.row, b.row) { @pairs.add((mine, theirs)) }
    }
  }

  @add_unlike(
    rows_of(left).filter(row => spare_lefts.has(row.place())),
    rows_of(right).filter(row => spare_rights.has(row.place())),
  )
}

// Leaves out those that went opposite ways. A row whose sign isn't known takes what's left.
fn same_pairs(left: [Listed], right: [Listed]) -> List<(Int, Int)> {
  all_pairs(left.size, right.size)
    .filter(((i, j)) => {
      (a, b) = (left[i], right[j])
      are_worded_the_same(a.row, b.row) and (a.move is none or b.move is none or a.move == b.move)
    })
    .sorted_by(((i, j)) => [left[i].move, right[j].move].count(move => move is none))
}

// The rows that have no partner, and any on their side that could change places with one.
fn spare(side: [Listed], partners: [Int?]) -> Set<Place> {
  alone = List.filled_by(side.size, at => at).filter(at => partners[at] is none)
  rows = rows_of(side).filter(row => alone.any(at => are_worded_the_same(row, side[at].row)))
  Set.of(rows.map(row => row.place()))
}

fn Mismatches.add_unlike(edit self, left: [Row], right: [Row]) {
  (lefts, rights) = (left.map(payee_words), right.map(payee_words))
  scores = lefts.map(a => rights.map(b => words_in(a, b) + words_in(b, a)))
  best_first = all_pairs(left.size, right.size).sorted_by(((i, j)) => -scores[i][j])
  (right_of, left_of) = pair_off(best_first, left.size, right.size)
  for i, a in lefts {
    for j, b in rights {
      // One statement may cut short what another prints in full.
      if words_in(a, b) == a.size or words_in(b, a) == b.size { continue }

      // Pairing these two leaves their partners to each other.
      as_partnered = score(scores, i, right_of[i]) + score(scores, left_of[j], j)
      if right_of[i] != j and scores[i][j] + score(scores, left_of[j], right_of[i]) < as_partnered {
        @pairs.add((left[i].place(), right[j].place()))
      }
    }
  }
}

fn all_pairs(lefts: Size, rights: Size) -> List<(Int, Int)> {
  List.filled_by(lefts * rights, at => (at / rights, at % rights))
}

fn score(scores: [List<Int>], left: Int?, right: Int?) -> Int {
  if left is some(i) and right is some(j) { scores[i][j] } else { 0 }
}

fn payee_words(row: Row) -> List<Text> {
  row.copies[0].description.lower_ascii().words().list().map(word => Text(word))
}

// Counts the words that `other` has too, perhaps with more letters.
fn words_in(words: [Text], other: [Text]) -> Int {
  words.count(word => other.any(it => it == word or (word.size >= 3 and it.starts_with(word))))
}

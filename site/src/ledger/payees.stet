// Tells apart the transactions that have the same day and amount, by their wording.
import ./row { Place, Row }

// Pairs of a left row and a right one that are different payees'.
pub type Mismatches { pairs: Set<(Place, Place)> = Set() }

// Two statements may word one transaction quite differently. So unlike wording only parts two rows
// if one of them has a likelier partner.
pub fn Mismatches.new(left: [Row], right: [Row]) -> Mismatches {
  var found = Mismatches {}
  lefts = left.group_by(row => row.day_and_amount())
  for key, rights in right.group_by(row => row.day_and_amount()) {
    found.add_group(lefts.get(key) else continue, rights)
  }

  found
}

pub fn Mismatches.allows(self, left: Row, right: Row) -> Bool {
  left.could_be(right) and not @pairs.has((left.place(), right.place()))
}

fn Mismatches.add_group(edit self, left: [Row], right: [Row]) {
  if left.size == 1 and right.size == 1 { return }
  (lefts, rights) = (left.map(words_of), right.map(words_of))
  scores = lefts.map(a => rights.map(b => words_in(a, b) + words_in(b, a)))
  (right_of, left_of) = best_partners(scores, right.size)
  for i, a in lefts {
    for j, b in rights {
      // One statement may cut short what another prints in full.
      if words_in(a, b) == a.size or words_in(b, a) == b.size { continue }

      // Pairing these two leaves their partners to each other.
      as_partnered = score(scores, i, right_of[i]) + score(scores, left_of[j], j)
      if right_of[i] != j and scores[i][j] + score(scores, left_of[j], right_of[i]) < as_partnered {
        @pairs.add((left[i].place(), right[j].place()))
      }
    }
  }
}

// Pairs off the two sides, best score first. Returns each left's partner, and then each right's.
fn best_partners(scores: [List<Int>], rights: Size) -> (List<Int?>, List<Int?>) {
  var right_of = List<Int?>.filled(scores.size, none), left_of = List<Int?>.filled(rights, none)
  pairs = List.filled_by(scores.size * rights, at => (at / rights, at % rights))
  for (i, j) in pairs.sorted_by(((i, j)) => -scores[i][j]) {
    if right_of[i] is none and left_of[j] is none {
      right_of[i] = j
      left_of[j] = i
    }
  }

  (right_of, left_of)
}

fn score(scores: [List<Int>], left: Int?, right: Int?) -> Int {
  if left is some(i) and right is some(j) { scores[i][j] } else { 0 }
}

fn words_of(row: Row) -> List<Text> {
  row.copies[0].description.lower_ascii().words().list().map(word => Text(word))
}

// Counts the words that `other` has too, perhaps with more letters.
fn words_in(words: [Text], other: [Text]) -> Int {
  words.count(word => other.any(it => it == word or (word.size >= 3 and it.starts_with(word))))
}

import ./helpers { march, outline, rows_of }
import ./stretch { stretches_of }

fn parts_of(texts: [Text]) -> List<Part> {
  List.filled_by(texts.size, at => Part { statement: at + 1, rows: rows_of(at + 1, texts[at]) })
}

// Returns the outline, with a ? for each open question and a ! for each difference.
fn joined(texts: [Text]) -> Text {
  result = join(parts_of(texts))
  differences = stretches_of(result.rows).count(it => it.verdict == :differs)
  outline(result.rows) + "?".repeat(result.doubts.size) + "!".repeat(differences)
}

expect joined([]) == ""
expect joined(["1a5 1a5 1a5"]) == "a1 a1 a1"
expect joined(["3c1", "1a5", "2b7"]) == "a2 b3 c1"

test "two coffees in an overlap stay two" {
  expect joined(["1x9 2a5 2a5 3b7", "2a5 2a5 3b7 4c1"]) == "x1 a12 a12 b12 c2"
}

test "a statement that's pasted twice, or is inside another, adds nothing" {
  expect joined(["1a5 1a5 2b7", "1a5 1a5 2b7"]) == "a12 a12 b12"
  expect joined(["1a5 2b7 2b7 3c1", "1a5 2b7"]) == "a12 b12 b1 c1"
}

test "the balances say how many coffees the two ends share" {
  first = "=100 1a5 1a5=90"
  expect joined([first, "=90 1a5 1a5=80"]) == "a1 a1 a2 a2"
  expect joined([first, "=95 1a5 1a5=85"]) == "a1 a12 a2"
  expect joined([first, "=100 1a5 1a5=90"]) == "a12 a12"
  expect joined(["=95 1a5 1a5=85", first]) == "a2 a12 a1"
}

test "a refund isn't taken for the purchase before it" {
  expect joined(["=100 1a20=80", "=80 1a20=100 2b1=99"]) == "a1 a2 b2"
}

test "with no balance to go by, both are kept until the question is answered" {
  var parts = parts_of(["1x9 2a5", "2a5 3b7"])
  question = Question { day: march(2), options: [Way { shared: 0 }, Way { shared: 1 }] }
  expect join(parts).doubts.map(it => (it.question, it.is_answered)) == [(question, false)]
  expect outline(join(parts).rows) == "x1 a1 a2 b2"

  parts[1].answer = Answer { question, way: Way { shared: 1 } }
  expect outline(join(parts).rows) == "x1 a12 b2"
  parts[1].answer = Answer {
    question: Question { ..question, day: march(9) },
    way: Way { shared: 1 },
  }

  expect outline(join(parts).rows) == "x1 a1 a2 b2"
}

test "an answer is asked for again once there are other ways to choose from" {
  var parts = parts_of(["1x9 2a5 2a5", "2a5 2a5 3b7"])
  earlier = Question { day: march(2), options: [Way { shared: 0 }, Way { shared: 1 }] }
  parts[1].answer = Answer { question: earlier, way: Way { shared: 1 } }
  expect join(parts).open_doubts().map(it => it.question.options.size) == [3]
  expect outline(join(parts).rows) == "x1 a1 a1 a2 a2 b2"
}

expect joined(["1x9 2a5", "2b5 3c7"]) == "x1 a1 b2 c2"

test "two pieces of a day that fit in either order, with different signs, are asked about" {
  expect joined(["1a5=95", "1b5=90"]) == "a1 b2?"
  expect joined(["1a5=95", "1b7=88"]) == "a1 b2"
}

test "so they are when a third statement has the day before" {
  expect joined(["1x9", "2a5=95", "2b5=90"]) == "x1 a2 b3?"
}

test "one statement supplies a row that the other lost" {
  texts: List<Text> = ["=100 1a5=95 3c1=87", "=100 1a5=95 2b7=88 3c1=87"]
  expect joined(texts) == "a12 b2 c12"
  expect join(parts_of(texts)).unmatched == [Place { statement: 2, line: 3 }]
}

test "a miscopied balance is a difference, and doesn't double the overlap" {
  expect joined(["1a1=99 2b2=97 3c3=94 4d4=90", "2b2=97 3c3=49 4d4=90 5e5=85"])
    == "a1 b12 c12 d12 e2!!"
}

test "a day that's listed in another order is still the same day" {
  expect joined(["=100 1a1=99 2b2=97 2c3=94 3d4=90", "=99 2c3=96 2b2=94 3d4=90 4e5=85"])
    == "a1 b12 c12 d12 e2"
}

test "a late entry doesn't make consecutive statements overlap" {
  expect joined(["=100 1a5 2a5 3b7=83", "=83 2a5 4c1=77"]) == "a1 a1 b1 a2 c2"
}

test "pieces of one day are put in order by their balances" {
  expect joined(["=985 1a5=980", "=1000 1a5 1a5=990", "=990 1a5=985"]) == "a2 a2 a3 a1"
  expect joined(["=985 2a5=980", "=990 2a5=985", "=995 2a5=990", "=1000 1a5=995"]) == "a4 a3 a2 a1"
}

test "the same purchases in another order, at two ends of a day, aren't a shuffle" {
  expect joined(["=93 1a5=88 1b2=86 2c1=85", "=100 1b2=98 1a5=93"]) == "b2 a2 a1 b1 c1"
}

type Purchase = coffee | bus | next_day
type Edge = Int where 0 <= it <= 20

// The statements are windows on one true history, which is mostly the same two purchases.
test "windows on a history join back into it" (history: List<Purchase>, windows: [(Edge, Edge)]) {
  var words = List<Text>(), balances: List<Int> = [1000], day = 1
  for purchase in history.first_items(20) {
    if purchase == :next_day { day = min(day + 1, 9) }
    amount = if purchase == :bus { 2 } else { 5 }
    balances.push(balances[words.size] - amount)
    words.push("{day}{if purchase == :bus { "b" } else { "a" }}{amount}={balances[words.size + 1]}")
  }

  // Each window starts no later than where those before it end, and they're pasted last first.
  var texts = List<Text>(), covered = 0
  for (back, length) in windows.first_items(4) {
    start = max(0, covered - back)
    end = min(words.size, start + length)
    texts.insert(0, "={balances[start]} {words[start..end].join(" ")}")
    covered = max(covered, end)
  }

  result = join(parts_of(texts))
  expect result.rows.map(row => row.after[0].cents) == balances[1..covered + 1]
  expect result.doubts == []
}

import ./helpers { today }

expect [1, 2, 26, 27, 53].map(name_of).join(" ") == "A B Z AA BA"

test "a mark goes on just the statement and the line that it's for" {
  var workbook = Workbook {}
  _ = workbook.add("a\r\nb", today)
  second = workbook.add("a\nb", today)
  workbook.mark([Place { statement: second, line: 2 }], :money_in)
  expect workbook.statements.map(it => it.text) == ["a\nb", "a\nb [in]"]
}

test "a statement keeps its name when another is removed" {
  var workbook = Workbook { account: :card }
  _ = workbook.add("a", today)
  _ = workbook.add("b", today)
  workbook.remove(1)
  expect workbook.add("c", today) == 3
  workbook.remove(2)
  workbook.remove(3)
  expect workbook == Workbook {}
}

test "both halves of a split statement keep grouping turned off" {
  var workbook = Workbook {}
  _ = workbook.add("a\nb", today)
  workbook.statements[0].is_grouping_off = true
  workbook.split_at(Place { statement: 1, line: 2 })
  expect workbook.statements.map(it => it.is_grouping_off) == [true, true]
}

test "a workbook that was saved before spaces were asked about opens with its answers" {
  statement = `"id":1,"text":"2 Mar CAFE 3,40 [out]","pasted_on":"2027-01-09","first_year":2025`
  answers = `"is_newest_first":true,"minus":"spending","dash":"minus","is_grouping_off":false`
  saved = `{"statements":[{` + "{statement},{answers}" + `}],"account":"card"}`
  expect json.decode<Workbook>(saved) == Workbook {
    statements: [
      Statement {
        id: 1,
        text: "2 Mar CAFE 3,40 [out]",
        pasted_on: today,
        first_year: 2025,
        is_newest_first: true,
        minus: :spending,
        dash: :minus,
      },
    ],
    account: :card,
  }
}

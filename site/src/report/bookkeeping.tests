import ../helpers { workbook_of }
import ./report { report_of }

pub const march = """
  Statement period 1 March 2026 to 31 March 2026
  Opening balance 1,000.00
  2 Mar CORNER CAFE 3.40 996.60
  14 Mar ACME, INC PAYROLL 1,200.00 2,196.60
  30 Mar RENT 500.00 1,696.60
  31 Mar CITY BUSES 2.00 1,694.60
  Closing balance 1,694.60
  """

pub const recent = """
  2 Apr 2026 Greenway Grocers 20.00 1,668.60
  31 Mar 2026 Pixel Books 6.00 1,688.60
  31 Mar 2026 Card payment to City Buses Ltd 2.00 1,694.60
  """

// Returns each line as "ID description".
fn named(texts: [Text]) -> List<Text> {
  lines_of(report_of(workbook_of(texts))).map(it => "{it.id.written()} {it.description}")
}

// Customers have imported IDs of this form, so these must stay as they are.
test "an ID is the direction, the date, the cents and a count" {
  expect named([march]) == [
    "out-2026-03-02-340-1 CORNER CAFE",
    "in-2026-03-14-120000-1 ACME, INC PAYROLL",
    "out-2026-03-30-50000-1 RENT",
    "out-2026-03-31-200-1 CITY BUSES",
  ]
}

test "an ID outlasts another statement and its wording, in either order of pasting" {
  for texts in [[Text(march), recent], [Text(recent), march]] {
    expect named(texts)
      == named([march])[..3] + [
        "out-2026-03-31-200-1 Card payment to City Buses Ltd",
        "out-2026-03-31-600-1 Pixel Books",
        "out-2026-04-02-2000-1 Greenway Grocers",
      ]
  }
}

test "like rows are counted in order, apart from a refund and from other days" {
  text = """
    2 Mar 2026 CAFE -3.40
    2 Mar 2026 CAFE +3.40
    3 Mar 2026 CAFE -3.40
    2 Mar 2026 CAFE -3.40
    3 Mar 2026 BAKERY -3.40
    """
  expect named([text]) == [
    "out-2026-03-02-340-1 CAFE",
    "in-2026-03-02-340-1 CAFE",
    "out-2026-03-03-340-1 CAFE",
    "out-2026-03-02-340-2 CAFE",
    "out-2026-03-03-340-2 BAKERY",
  ]
}

const morning = "Opening balance 50.00\n2 Mar 2026 NEWSAGENT 3.40 46.60"
const afternoon = "Opening balance 46.60\n2 Mar 2026 CAFE 3.40 43.20"

test "the rest of a day gets new IDs, so long as its start is still pasted" {
  expect named([morning]) == ["out-2026-03-02-340-1 NEWSAGENT"]
  for texts in [[Text(morning), afternoon], [Text(afternoon), morning]] {
    expect named(texts) == ["out-2026-03-02-340-1 NEWSAGENT", "out-2026-03-02-340-2 CAFE"]
  }

  // README.md gives this limit.
  expect named([afternoon]) == ["out-2026-03-02-340-1 CAFE"]
}

// README.md gives this limit. In truth both coffees went out, and the shoes were refunded.
test "where a list of one day fits by chance, the IDs follow the table's signs" {
  statement = """
    Statement period 13 Mar 2026 to 14 Mar 2026
    Opening balance 10,000.00
    13 Mar R OKAFOR 20.00 10,020.00
    14 Mar R OKAFOR 20.00
    14 Mar R OKAFOR 20.00
    14 Mar CORNER CAFE 3.40
    14 Mar SHOE SHOP 23.40
    14 Mar R OKAFOR 20.00
    14 Mar CORNER CAFE 3.40 10,056.60
    """
  report =
    report_of(workbook_of([statement, "14 Mar 2026 R OKAFOR 20.00 10,053.20"], account: :bank))
  expect report.findings == []
  expect report.entries.map(it => it.net()) == [2000, 2000, 2000, -340, -2340, 2000, 340]
  expect lines_of(report).map(it => it.id.cents) == report.entries.map(it => it.net())
}

test "the longest ID has room for a billion like rows, less one" {
  date = Date { year: 9999, month: 12, day: 31 }
  expect Id { date, cents: -99_999_999_999_999, nth: 999_999_999 }.written().size <= 40
}

fn advice_for(texts: [Text]) -> Text? {
  _ = named(texts) catch unsettled { return unsettled.advice() }
  none
}

test "a question about signs is named by its first amount" {
  expect advice_for([recent]) == "Answer this first: Which way did the 2.00 on line A3 go?"
  expect advice_for(["Opening balance 9.00\n2 Mar 2026 TEA 1.00\n3 Mar 2026 BUS 1.00 9.00"])
    == "Answer this first: Which way did the 1.00 on line A2 go?"
}

test "any other question stops it too, though every amount has a sign" {
  expect advice_for(["2 Mar TEA -1.00"])
    == "Answer this first: Which year does statement A begin in?"
  expect advice_for(["03/04/2026 TEA -1.00"])
    == "Answer this first: Is 03/04 the 3rd of April, or March the 4th?"
}

test "a difference stops it only while an amount has no sign" {
  expect advice_for([march.replace("RENT 500", "RENT 550")])
    == "There’s no sign for the 550.00 on line A5. First mend what doesn’t add up, or mark it as in or out in the table."
  expect advice_for([march.replace("RENT 500", "RENT -550")]) is none
  expect advice_for([march.replace("RENT 500.00 1,696.60", "RENT 550.00 1,696.60 [out]")]) is none
}

test "a question is named before an amount with no sign" {
  expect advice_for([march.replace("RENT 500", "RENT 550") + "\nCredit limit 2,000.00"])
    == "Answer this first: Is this a credit card?"
}

test "a warning doesn't stop it, and nor does an amount of nothing" {
  expect named([march, "Dear customer"]) == named([march])
  expect named(["2 Mar 2026 FEE WAIVED 0.00"]) == ["in-2026-03-02-0-1 FEE WAIVED"]
  expect named(["2 Mar 2026 FEE WAIVED -0.00"]) == ["in-2026-03-02-0-1 FEE WAIVED"]
}

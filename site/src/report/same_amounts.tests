// Two statements may list a day in different orders, and two of its payees have the same amount.
import ../helpers { outline, table_of, workbook_of }
import ./printer { Fact, Habits, in_march, print, with_balances }
import ./report { report_of }

fn statement(day: Str) -> Text {
  "Opening balance 100.00\n1 Mar 2026 TEA 1.00 99.00\n2 Mar 2026 {day}"
}

test "each of two purchases at one price keeps its own shop" {
  texts: List<Text> = [
    statement("CAFE 3.50 95.50\nNEWSAGENT 3.50 92.00"),
    statement("NEWSAGENT 3.50 95.50\nCAFE 3.50 92.00"),
  ]
  expect outline(texts) == []
  expect table_of(texts)[1..] == [
    "2026-03-02 CAFE −3.50 95.50 verified A3+B4",
    "2026-03-02 NEWSAGENT −3.50 92.00 verified A4+B3",
  ]
}

test "a purchase doesn't get the sign of a friend's repayment" {
  texts: List<Text> = [
    statement("SHOE SHOP 20.00\nFRIEND 20.00 99.00"),
    statement("FRIEND 20.00 119.00\nSHOE SHOP 20.00 99.00"),
  ]
  expect table_of(texts)[1..] == [
    "2026-03-02 SHOE SHOP ±20.00 _ question A3+B4",
    "2026-03-02 FRIEND ±20.00 99.00 question A4+B3",
  ]
}

table Event | payee: Str              | move: Int {
  coffee    | "CORNER CAFE"           | -350
  paper     | "HIGH STREET NEWSAGENT" | -350
  repaid    | "R OKAFOR"              | 350
  bus       | "CITY BUSES"            | -200
}

// The day comes between a payday and a rent day.
fn three_days(day: [Event]) -> List<Fact> {
  all: List<(Int, Text, Int)> = [(13, Text("PAY"), 90_000)]
    + day.map(it => (14, Text(it.payee), it.move))
    + [(15, Text("RENT"), -70_000)]
  facts = all.map(((number, payee, move)) => {
    Fact { date: in_march(number), kind: "CARD PAYMENT", payee, move }
  })

  with_balances(facts, 0)
}

type Position = Int where 0 <= it <= 6

// The second statement lists the day by `Position`, and may stop partway through it.
test "in whatever order a day is listed, a row's lines are all one payee's" (
  ranked: List<(Event, Position)>,
  kept: Position?,
  habits: (Habits, Habits),
) {
  day = ranked.first_items(5)
  truth = three_days(day.map(it => it.0))
  reordered = three_days(day.sorted_by(it => it.1).map(it => it.0))
  other = reordered.first_items(kept.map(it => it + 1) else reordered.size)
  report = report_of(workbook_of([print(truth, habits.0), print(other, habits.1)], account: :bank))
  for row in report.stretches.flat_map(it => it.rows) {
    expect row.copies.all(it => it.description == row.copies[0].description)
  }

  if other.size < reordered.size { return }
  expect report.entries.map(it => it.description).sorted()
    == truth.map(it => "{it.kind} {it.payee}").sorted()
  for entry in report.entries.filter(it => it.in_or_out is none) {
    expect truth.any(it => entry.description.ends_with(it.payee) and entry.net() == it.move)
  }
}

test "wording that's cut short, or has nothing in common, is still the same transaction" {
  first = statement("CAFE 3.50 95.50\nCAFE LEEDS 3.50 92.00")
  for day in [
    "CAFE LEEDS 1 3.50 95.50\nCAFE LEEDS 2 3.50 92.00",
    "Beans Ltd 3.50 95.50\nBeans Ltd 3.50 92.00",
  ] {
    expect report_of(workbook_of([first, statement(day)])).entries
        .map(it => it.sources.map(place => place.line))
      == [[2, 2], [3, 3], [4, 4]]
  }
}

test "printed signs tell a purchase from its refund in either order" {
  expect outline([
    statement("SHOP -20.00 79.00\nSHOP +20.00 99.00"),
    statement("SHOP +20.00 119.00\nSHOP -20.00 99.00"),
  ]) == []
}

test "so do the balances, where the two are worded the same" {
  first = statement("SHOP 20.00 79.00\nBUS 2.00 77.00\nSHOP 20.00 97.00")
  second = statement("BUS 2.00 97.00\nSHOP 20.00 117.00\nSHOP 20.00 97.00")
  expect outline([first, second]) == [] and outline([second, first]) == []
  expect table_of([first, second])[1..] == [
    "2026-03-02 SHOP −20.00 79.00 verified A3+B5",
    "2026-03-02 BUS −2.00 77.00 verified A4+B3",
    "2026-03-02 SHOP 20.00 97.00 verified A5+B4",
  ]
}

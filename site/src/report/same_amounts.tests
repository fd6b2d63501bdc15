// Two statements may list a day in different orders, and two of its payees have the same amount.
import ../helpers { outline, table_of }

fn statement(day: Str) -> Text {
  "Opening balance 100.00\n1 Mar 2026 TEA 1.00 99.00\n2 Mar 2026 {day}"
}

test "each of two purchases at one price keeps its own shop" {
  texts: List<Text> = [
    statement("CAFE 3.50 95.50\nNEWSAGENT 3.50 92.00"),
    statement("NEWSAGENT 3.50 95.50\nCAFE 3.50 92.00"),
  ]
  expect outline(texts) == []
  expect table_of(texts)[1..] == [
    "2026-03-02 CAFE −3.50 95.50 verified A3+B4",
    "2026-03-02 NEWSAGENT −3.50 92.00 verified A4+B3",
  ]
}

test "a purchase doesn't get the sign of a friend's repayment" {
  texts: List<Text> = [
    statement("SHOE SHOP 20.00\nFRIEND 20.00 99.00"),
    statement("FRIEND 20.00 119.00\nSHOE SHOP 20.00 99.00"),
  ]
  expect table_of(texts)[1..] == [
    "2026-03-02 SHOE SHOP ±20.00 _ question A3+B4",
    "2026-03-02 FRIEND ±20.00 99.00 question A4+B3",
  ]
}

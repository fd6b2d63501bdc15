// Two statements can each add up, and yet give one transaction opposite signs.
import ../helpers { outline, table_of }
import ../workbook { Workbook }
import ./entry { Entry }
import ./report { report_of }
import ./scraps { Held, Scrap, workbook_from }

const printed = """
  Opening balance 100.00
  1 Mar 2026 TEA 1.00 99.00
  2 Mar 2026 CAFE 3.50 95.50
  3 Mar 2026 BUS 2.00 93.50
  """

const online = "Opening balance 92.00\n2 Mar 2026 CAFE 3.50 95.50\n3 Mar 2026 BUS 2.00 93.50"

test "the page asks if one statement's balances say in, and another's say out" {
  expect table_of([printed, online]) == [
    "2026-03-01 TEA −1.00 99.00 verified A2",
    "2026-03-02 CAFE 3.50 95.50 question A3+B2",
    "2026-03-03 BUS −2.00 93.50 verified A4+B3",
  ]
  expect outline([printed, online]) == [
    "question: The statements disagree about which way this went at A3",
    "difference: 7.00 is unexplained at A2 B1",
  ]
}

test "a statement that only says otherwise for want of a line is no dispute" {
  whole = "Opening balance 100.00\n2 Mar 2026 PAY 20.00 120.00\n3 Mar 2026 SHOP 10.00 110.00"
  lacking = "Opening balance 100.00\n1 Mar 2026 TEA 0.00 100.00\n3 Mar 2026 SHOP 10.00 110.00"
  expect outline([lacking, whole, "Opening balance 50.00\n4 Mar 2026 BUS 2.00 48.00"])
    == ["gap: 60.00 is unaccounted for between B and C at B3 C1"]
}

// Whether the table has a row in among that statement's, which the statement must have lost.
fn has_lost_a_row(entries: [Entry], statement: Int) -> Bool {
  runs = entries.chunks_by(entry => entry.sources.any(it => it.statement == statement))
  runs.count(run => run[0].sources.any(it => it.statement == statement)) > 1
}

fn expect_no_statement_is_overruled(workbook: Workbook) {
  entries = report_of(workbook).entries
  for statement in workbook.statements {
    if has_lost_a_row(entries, statement.id) { continue }
    alone = report_of(Workbook { ..workbook, statements: [statement] })
    for own in alone.entries.filter(it => it.status == :verified) {
      joined = entries.filter(it => it.status == :verified and it.sources.has(own.sources[0]))
      expect joined.all(it => it.net() == own.net())
    }
  }
}

test "a verified row has the sign that each of its statements gives it alone" (
  scraps: List<Scrap>,
) {
  expect_no_statement_is_overruled(workbook_from(scraps))
}

// Copies of one statement are sure to overlap, which statements that are drawn apart seldom do.
test "so it does where copies of a statement differ in their balances" (
  scrap: Scrap,
  balances: List<Held?>,
  opening: Held?,
) {
  var other = Scrap { ..scrap, opening }
  for at in 0..min(balances.size, other.purchases.size) {
    other.purchases[at].balance = balances[at]
  }

  expect_no_statement_is_overruled(workbook_from([scrap, other]))
}

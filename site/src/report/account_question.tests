// What asking about the kind of account may change, over generated statements.
import ../helpers { workbook_of }
import ../reading/account { Account }
import ../workbook { Workbook, name_of }
import ./entry { Entry }
import ./printer { Fact, Habits, in_march, print, with_balances }
import ./report { report_of }
import ./wording

const days = 9

type Day = Int where 0 <= it < days

// Some days of one history. A day that's `lost` leaves a difference, or a hole for another to fill.
data Paste { from: Day, to: Day, lost: Day?, has_opening: Bool, habits: Habits }

// On each day, the balance rises unless that's one of the `falls`.
fn texts_of(pastes: [Paste], falls: [Day]) -> List<Text> {
  transfers = List.filled_by(days, day => {
    move = (if falls.has(day) { -100 } else { 100 }) * 2.pow(day)
    Fact { date: in_march(13 + day), kind: "TRANSFER", payee: "R OKAFOR", move }
  })

  facts = with_balances(transfers, 100_000)
  pastes.first_items(3).filter_map(paste => {
    kept = facts[min(paste.from, paste.to)..=max(paste.from, paste.to)].filter(
      fact => paste.lost != fact.date.day - 13
    )
    if kept.is_empty() { return none }
    text = print(kept, paste.habits)
    if paste.has_opening { text } else { text.replace("Opening balance", "Total") }
  })
}

// Answering that the page has read it right verifies the rows that add up, and changes nothing
// else.
fn expect_only_verifying_waits(workbook: Workbook) {
  open = report_of(workbook)
  answered = report_of(Workbook { ..workbook, account: open.readings.account })
  is_asking = open.findings.any(it => it.asks_account())
  expect open.findings[if is_asking { 1 } else { 0 }..] == answered.findings
  expect not answered.findings.any(it => it.asks_account())
  expect open.entries == answered.entries.map(it => {
    if is_asking and it.status == :verified { Entry { ..it, status: :question } } else { it }
  })
}

test "the question keeps rows from being verified, and changes nothing else" (
  pastes: List<Paste>,
  falls: List<Day>,
) {
  expect_only_verifying_waits(workbook_of(texts_of(pastes, falls.first_items(2))))
}

test "while the page asks, an unchecked row stays so, and one that fills a hole needs no remark" {
  rising =
    "Opening balance 1.00\n13 Mar 2026 A 1.00 2.00\nB 2.00\nC 4.00 8.00\nD 8.00 16.00\nE 3.00"
  workbook = workbook_of([rising, rising.replace("B 2.00\n", "")])
  expect report_of(workbook).entries.map(it => it.status)
    == [:question, :question, :question, :question, :unchecked]
  expect_only_verifying_waits(workbook)
}

table Remark | words: Str                        | asks: Bool {
  advert     | "Ask us about a credit card with a credit limit that suits you." | true
  overdraft  | "Overdraft credit limit 500.00"   | true
  title      | "DEBIT CARD STATEMENT"            | true
  payment    | "Minimum Payment Due: $35.00"     | true
  lost_card  | "Call us if your card is lost"    | false
  limit      | "Arranged overdraft limit 250.00" | false
}

// Each statement gets a remark in place of its bank's name, and another at its foot.
test "a remark can raise the question, but never changes a verified row or an answer" (
  remarked: List<(Paste, Remark, Remark)>,
  falls: List<Day>,
  said: Account,
) {
  var plain = List<Text>(), texts = List<Text>(), asking = List<Text>()
  for (paste, top, foot) in remarked.first_items(3) {
    [text] = texts_of([paste], falls) else continue
    plain.push(text)
    texts.push("{text.replace("Tern Bank", top.words)}\n{foot.words}")
    if top.asks { asking.push("{name_of(texts.size)}1") }
    if foot.asks { asking.push("{name_of(texts.size)}{text.lines().size + 1}") }
  }

  open = report_of(workbook_of(texts))
  if asking.first() is some(first) {
    expect open.entries.all(it => it.status != :verified)
    expect open.findings.filter(it => it.asks_account()).map(it => it.places.map(wording.line))
      == [[first]]
  } else {
    expect open.entries == report_of(workbook_of(plain)).entries
  }

  expect_only_verifying_waits(workbook_of(texts))
  expect report_of(workbook_of(texts, account: said)).entries
    == report_of(workbook_of(plain, account: said)).entries
}

// Says what's uncertain about how the statements meet.
import ../ledger/join { Doubt }
import ../ledger/row { Place }
import ../reading/coverage { Silence }
import ../workbook { name_of }
import ./entry { Entry }
import ./finding { Finding }
import ./wording

pub fn overlap_question(doubt: Doubt) -> Finding {
  name = name_of(doubt.statement)
  Finding {
    kind: :question,
    title: "How does statement {name} meet the others?",
    detail: "It starts on {wording.day(doubt.question.day)}, which another statement covers too, and the balances fit more than one way of joining them. Until you say, the table keeps as many transactions as it can.",
    places: doubt.places,
    remedies: [:choose_overlap(doubt)],
  }
}

pub fn dispute_question(places: [Place]) -> Finding {
  Finding {
    kind: :question,
    title: "The statements disagree about which way {if places.size == 1 { "this" } else { "these" }} went",
    detail: "One statement’s balances show money coming in, and another’s show it going out. Mend the balance or the answer that’s wrong, or say which is right.",
    places,
    remedies: [:settle_dispute(places)],
  }
}

// One that the balances verify has filled a hole in the other statement, which needs no remark.
pub fn unmatched_warning(unmatched: [Place], entries: [Entry]) -> Finding? {
  places = entries
    .filter(entry => entry.status != :verified and entry.sources.size == 1)
    .map(entry => entry.sources[0])
    .filter(place => unmatched.has(place))
  if places.is_empty() { return none }
  Finding {
    kind: :warning,
    title: "{places.size.with_noun("transaction is", "transactions are")} in only one of two overlapping statements",
    detail: "The other statement covers the same day. Check that both were copied whole, and are for the same account.",
    places,
  }
}

// `gaps` are those that the balances show, whose missing days needn't be listed again.
pub fn silence_findings(silences: [Silence], entries: [Entry], gaps: [Finding]) -> List<Finding> {
  claim result.all(it => it.remedies.is_empty())

  silences
    .filter(it => not gaps.any(gap => gap.places.last()?.statement == it.after.statement))
    .map(silence => Finding {
      kind: :gap,
      title: "No statement covers {wording.days(silence.days)}",
      detail: "The balances show nothing missing, but money may have come in and gone out again.",
      places: [silence.before, silence.after],
      row: entries.find_where(it => it.sources.has(silence.after)),
    })
}

// Gathers every stage's findings, in the order that they're listed in.
import ../ledger/join { Joined }
import ../ledger/row { Place }
import ../ledger/stretch { Stretch }
import ../reading/reading { Readings, is_undirected }
import ./aside_findings { aside_findings, fits_table, untied_warnings }
import ./balance_findings { balance_findings, needs_finding, speaks_for }
import ./entry { Entry }
import ./finding { Finding }
import ./join_findings { dispute_question, overlap_question, silence_findings, unmatched_warning }
import ./pieces { piece_warnings }
import ./reading_findings { account_question, reading_findings }
import ./by_stretch { shows_all }
import ./totals { agrees, is_pinned_to, total_findings }

pub fn findings_of(
  readings: Readings,
  joined: Joined,
  stretches: [Stretch],
  entries: [Entry],
  disputed: [Place],
  is_account_known: Bool = false,
) -> List<Finding> {
  claim every stretch in stretches {
    if needs_finding(stretch) { result.any(it => speaks_for(it, stretch)) }
  }

  claim every stretch in joined.aside {
    if stretch.verdict is :differs or not fits_table(stretch, entries) {
      result.any(it => it.disputes(stretch))
    }
  }

  claim every reading in readings.list {
    every sum in reading.sums {
      agrees(sum, entries) or result.any(it => is_pinned_to(it, sum))
    }
  }

  claim if not is_account_known and readings.card_wording is not none {
    result.any(it => it.asks_account())
  }

  claim every finding in result {
    every remedy in finding.remedies {
      match remedy {
        :choose_overlap(doubt) => joined.open_doubts().has(doubt)
        :choose_direction(id) => is_undirected(readings.list, id)
        :settle_dispute(places) => places == disputed
        :choose_account => not is_account_known
        else => true
      }
    }
  }

  claim if not result.any(it => it.asks_about_rows()) {
    joined.open_doubts().is_empty()
      and disputed.is_empty()
      and readings.list.all(it => it.is_newest_first is not none)
  }

  doubts = joined.open_doubts()
  var findings = reading_findings(readings) + doubts.map(overlap_question)
  prove doubts.is_empty() or findings[findings.size - 1].asks_about_rows()
  if not is_account_known and account_question(readings, entries) is some(it) {
    findings.insert(0, it)
  }

  if not disputed.is_empty() { findings.push(dispute_question(disputed)) }
  findings += total_findings(readings.list, entries)
  findings += balance_findings(stretches, joined.rows, readings.list)
  findings += aside_findings(joined.aside, entries) + untied_warnings(joined.aside, stretches)
  findings += silence_findings(readings.silences, entries, findings.filter(it => it.kind == :gap))
  findings += piece_warnings(entries)
  if unmatched_warning(joined.unmatched, entries) is some(warning) { findings.push(warning) }
  findings.sort_by(finding => Int(finding.kind))
  findings
}

pub spec fn asks_open_signs(findings: [Finding], entries: [Entry]) -> Bool {
  every entry in entries {
    if entry.in_or_out is not none {
      any place in entry.sources { findings.any(it => it.asks_sign(place)) }
    }
  }
}

pub proof fn open_signs_are_asked(findings: [Finding], entries: [Entry], stretch: Stretch) {
  require shows_all(entries, stretch)
  require if needs_finding(stretch) { findings.any(it => speaks_for(it, stretch)) }
  claim stretch.verdict is :differs or asks_open_signs(findings, entries)
}

// The record of every verdict, standing or lapsed, and the sheets that can be downloaded.
import ./lapses { Cause }
import ./questions { Verdict }
import ./review { Review }
import ./sheet { write_csv }
import ./summary { all_findings, origins, rework_ids, rework_on }

pub data Entry { verdict: Verdict, lapse: Cause? }

pub fn Entry.standing(self) -> Text {
  if @lapse is some(cause) { "Lapsed because {cause.words()}" } else { "Stands" }
}

// The oldest comes first.
pub fn entries(review: Review) -> List<Entry> {
  claim result.size == review.verdicts.size + review.lapses.size
  claim every _, verdict in review.verdicts { result.has(Entry { verdict, lapse: none }) }
  claim every lapse in review.lapses {
    result.has(Entry { verdict: lapse.verdict, lapse: lapse.cause })
  }

  claim every i in 1..result.size { result[i - 1].verdict.at <= result[i].verdict.at }

  lapsed = review.lapses.map(lapse => Entry { verdict: lapse.verdict, lapse: lapse.cause })
  standing = review.verdicts.map((_, verdict) => Entry { verdict, lapse: none })
  (lapsed + standing).sorted_by(entry => entry.verdict.at)
}

// This is on every row of the rework sheet, so that a draft can't be taken for the final list.
fn stage(review: Review) -> Text {
  if review.signature is some(signature) { return "Signed off by {signature.name}" }
  if review.is_complete() { "Not yet signed" } else { "Draft" }
}

pub fn rework_csv(review: Review) -> Text {
  stage_now = stage(review)
  var rows: List<List<Text>> = [
    ["ID", "Kind", "Wording", "Reason", "From", "After the change to", "Review", "State"],
  ]
  for id in rework_ids(review) {
    item = review.trace.item(id) else panic("every id has an item")
    kind = "{item.kind.label}{if review.trace.is_removed(id) { " (removed)" } else { "" }}"
    for finding in rework_on(review, id) {
      (latest, source) = (finding.latest(), finding.link.source)
      edits = origins(review, latest).join(" ")
      rows.push([
        id,
        kind,
        item.wording,
        latest.reason,
        source,
        edits,
        stage_now,
        finding.state.label,
      ])
    }
  }

  write_csv(rows)
}

// A wording is left blank if the item wasn't there.
pub fn findings_csv(review: Review) -> Text {
  var rows: List<List<Text>> = [
    [
      "From", "To", "State", "Reasons", "To, when first raised", "To, now", "Closing verdict",
      "Closing reason", "Closed",
    ],
  ]
  for finding in all_findings(review) {
    closing: List<Text> = match finding.closing {
      some(verdict) => [verdict.ruling.label, verdict.reason, "{verdict.at}"]
      none => ["", "", ""]
    }

    found: List<Text> = [
      finding.link.source,
      finding.link.target,
      finding.state.label,
      finding.needs_work.map(verdict => "{verdict.at} {verdict.reason}").join("\n"),
      finding.first().question.target.now else "",
      review.trace.wording(finding.link.target).now else "",
    ]
    rows.push(found + closing)
  }

  write_csv(rows)
}

pub fn verdicts_csv(review: Review) -> Text {
  var rows: List<List<Text>> = [
    [
      "When", "From", "To", "Verdict", "Reason", "Standing", "From, before", "From, as seen",
      "To, as seen", "To, before", "Loss",
    ],
  ]
  for entry in entries(review) {
    (verdict, seen) = (entry.verdict, entry.verdict.question)
    rows.push([
      "{verdict.at}",
      seen.link.source,
      seen.link.target,
      verdict.ruling.label,
      verdict.reason,
      entry.standing(),
      seen.source.before else "",
      seen.source.now else "",
      seen.target.now else "",
      seen.target.before else "",
      seen.loss() else "",
    ])
  }

  write_csv(rows)
}

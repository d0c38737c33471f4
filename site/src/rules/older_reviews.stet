// A review as earlier versions of the page saved it. One that's opened is checked against its own
// version's claims, and then brought up a version at a time. The last step is in review.stet, since
// no other file can build a Review.
import json { Json }
import ./lapses { Lapse }
import ./outcome { is_complete, waiting_links }
import ./questions { Verdicts, is_opened_by_change, stands }
import ./review { Signature, has_its_reason }
import ./trace { Trace }

// A review that was saved before lost links took a verdict.
type ReviewV1 {
  title: Text,
  trace: Trace,
  verdicts: Verdicts,
  lapses: List<Lapse>,
  signature: Signature? = none,
}
  claim every link, verdict in @verdicts { stands(@trace, @verdicts, link, verdict) }
  claim every link, _ in @verdicts { is_opened_by_change(@trace, @verdicts, link) }
  claim every link, verdict in @verdicts { not verdict.question.has_step(link) }
  claim every _, verdict in @verdicts { has_its_reason(verdict.ruling, verdict.reason) }
  claim every lapse in @lapses { has_its_reason(lapse.verdict.ruling, lapse.verdict.reason) }
  claim if @signature is not none {
    is_complete(@trace, @verdicts, Set())
      or waiting_links(@trace, @verdicts, Set()).any(link => @trace.is_lost(link))
  }
  claim every id, item in @trace.now {
    not @trace.before.has(id) or item.kind == @trace.before[id].kind
  }

pub ReviewV1 is Json

// A review that was saved before a finding outlasted its verdict.
pub type ReviewV2 {
  pub readonly title: Text,
  pub readonly trace: Trace,
  pub readonly verdicts: Verdicts,
  pub readonly lapses: List<Lapse>,
  pub readonly signature: Signature? = none,
  pub readonly outdated_signature: Signature? = none,
}
  claim every link, verdict in @verdicts { stands(@trace, @verdicts, link, verdict) }
  claim every link, _ in @verdicts { is_opened_by_change(@trace, @verdicts, link) }
  claim every link, verdict in @verdicts { not verdict.question.has_step(link) }
  claim every _, verdict in @verdicts { has_its_reason(verdict.ruling, verdict.reason) }
  claim every lapse in @lapses { has_its_reason(lapse.verdict.ruling, lapse.verdict.reason) }
  claim if @signature is not none { is_complete(@trace, @verdicts, Set()) }
  claim every id, item in @trace.now {
    not @trace.before.has(id) or item.kind == @trace.before[id].kind
  }

pub ReviewV2 is Json {
  version = 2

  fn upgrade(take old: ReviewV1) -> ReviewV2 { version_1_to_2(old) }
}

fn version_1_to_2(take was: ReviewV1) -> ReviewV2 {
  claim identical(result.verdicts, old was.verdicts) and identical(result.lapses, old was.lapses)
  claim identical(result.trace, old was.trace) and result.title == old was.title
  claim (result.signature, result.outdated_signature)
    == if is_complete(result.trace, result.verdicts, Set()) {
      (old was.signature, none)
    } else {
      (none, old was.signature)
    }

  ReviewV1 { title, trace, verdicts, lapses, signature } = take was
  if is_complete(trace, verdicts, Set()) {
    return ReviewV2 { title, trace, verdicts, lapses, signature }
  }

  ReviewV2 { title, trace, verdicts, lapses, outdated_signature: signature }
}

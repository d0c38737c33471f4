// Takes away the verdicts that no longer stand, and records why.
import json { Json }
import ./questions { Verdict, Verdicts, stands }
import ./trace { Id, Link, Trace }

pub type Cause = reworded(Id) | relinked | reasons_changed | withdrawn

pub data Lapse { verdict: Verdict, cause: Cause }

pub Lapse is Json

// This completes a sentence such as "It lapsed because".
pub fn Cause.words(self) -> Text {
  match self {
    :reworded(id) => "{id} changed"
    :relinked => "the link changed"
    :reasons_changed => "a verdict above it changed"
    :withdrawn => "you took it back"
  }
}

fn cause_of_lapse(trace: Trace, verdict: Verdict) -> Cause {
  question = verdict.question
  if question.wordings().first_where(seen => seen != trace.wording(seen.id)) is some(stale) {
    return :reworded(stale.id)
  }

  if question.state != trace.link_state(question.link) { :relinked } else { :reasons_changed }
}

pub spec fn all_stand(trace: Trace, verdicts: Verdicts) -> Bool {
  every link, verdict in verdicts { stands(trace, verdicts, link, verdict) }
}

// One lapse can take away the ground from under another verdict, so this goes on until none falls.
pub fn settle(trace: Trace, edit verdicts: Verdicts) -> List<Lapse> {
  claim all_stand(trace, verdicts)
  claim every link, verdict in verdicts { (old verdicts).get(link) == verdict }
  claim if all_stand(trace, old verdicts) { identical(verdicts, old verdicts) }

  var lapses = List<Lapse>()
  loop {
    var fallen = Set<Link>()
    for link, verdict in verdicts {
      if stands(trace, verdicts, link, verdict) { continue }
      fallen.add(link)
      lapses.push(Lapse { verdict, cause: cause_of_lapse(trace, verdict) })
    }

    if fallen.is_empty() { return lapses }
    verdicts.retain((link, _) => not fallen.has(link))
  }
}

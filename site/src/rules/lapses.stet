// Takes away the verdicts that no longer stand, and records why.
import json { Json }
import ./grounds { has_same_needs_work, still_stands }
import ./questions { Verdict, Verdicts, is_needs_work_against, stands }
import ./trace { Id, Link, Trace }

pub type Cause = reworded(Id) | relinked | reasons_changed | withdrawn

pub data Lapse { verdict: Verdict, cause: Cause }

pub Lapse is Json

// This completes a sentence such as "It lapsed because".
pub fn Cause.words(self) -> Text {
  match self {
    :reworded(id) => "{id} changed"
    :relinked => "the link changed"
    :reasons_changed => "a verdict above it changed"
    :withdrawn => "you took it back"
  }
}

fn cause_of_lapse(trace: Trace, verdict: Verdict) -> Cause {
  question = verdict.question
  if question.wordings().first_where(seen => seen != trace.wording(seen.id)) is some(stale) {
    return :reworded(stale.id)
  }

  if question.state != trace.link_state(question.link) { :relinked } else { :reasons_changed }
}

pub spec fn all_stand(trace: Trace, verdicts: Verdicts) -> Bool {
  every link, verdict in verdicts { stands(trace, verdicts, link, verdict) }
}

// It didn't stand, or else a Needs work against its source has gone.
pub spec fn had_to_fall(trace: Trace, was: Verdicts, now: Verdicts, link: Link) -> Bool {
  was.get(link) is some(verdict)
    and stands(trace, was, link, verdict) returns _
    and (not stands(trace, was, link, verdict) or any above, _ in was {
      is_needs_work_against(trace, was, above, link.source) and not now.has(above)
    })
}

pub spec fn none_falls_needlessly(trace: Trace, was: Verdicts, now: Verdicts) -> Bool {
  every link, _ in was { now.has(link) or had_to_fall(trace, was, now, link) }
}

pub spec fn is_among(lapses: [Lapse], verdict: Verdict) -> Bool {
  any lapse in lapses { lapse.verdict == verdict }
}

pub spec fn all_come_from(lapses: [Lapse], verdicts: Verdicts) -> Bool {
  every lapse in lapses {
    any _, verdict in verdicts { lapse.verdict == verdict }
  }
}

// One lapse can take away the ground from under another verdict, so this goes on until none falls.
pub fn settle(trace: Trace, edit verdicts: Verdicts) -> List<Lapse> {
  claim all_stand(trace, verdicts)
  claim every link, verdict in verdicts { (old verdicts).get(link) == verdict }
  claim if all_stand(trace, old verdicts) { identical(verdicts, old verdicts) }
  claim none_falls_needlessly(trace, old verdicts, verdicts)

  // Each verdict that goes is recorded, and nothing else is.
  claim every link, verdict in old verdicts { verdicts.has(link) or is_among(result, verdict) }
  claim all_come_from(result, old verdicts)
  claim verdicts.size + result.size == (old verdicts).size
  claim every lapse in result { lapse.cause != :withdrawn }

  var lapses = List<Lapse>()
  loop {
    invariant every link, verdict in verdicts { identical((old verdicts).get(link), some(verdict)) }

    // A proof knows nothing of a call that might not return, and the first round made these.
    invariant identical(verdicts, old verdicts) or every link, verdict in old verdicts {
      stands(trace, old verdicts, link, verdict) returns _
    }

    invariant none_falls_needlessly(trace, old verdicts, verdicts)
    invariant all_come_from(lapses, old verdicts)
    invariant every link, verdict in old verdicts {
      verdicts.has(link) or is_among(lapses, verdict)
    }

    fallen = find_fallen(trace, verdicts)
    if fallen.is_empty() { return lapses }
    prove every link, verdict in old verdicts {
      stands(trace, old verdicts, link, verdict) returns _
    }

    prove every link, _ in fallen { had_to_fall(trace, old verdicts, verdicts, link) } by {
      falls_for_a_reason(trace, old verdicts, verdicts, link)
    }

    spec standing = verdicts
    lapses.append(take_out(trace, edit verdicts, fallen))

    // Without this the proof only just passes.
    proof falls_stay_needed(trace, old verdicts, standing, verdicts)
  }
}

fn find_fallen(trace: Trace, verdicts: Verdicts) -> Verdicts {
  claim every link, verdict in verdicts { stands(trace, verdicts, link, verdict) returns _ }
  claim every link, verdict in verdicts {
    result.has(link) != stands(trace, verdicts, link, verdict)
  }

  claim every link, verdict in result { identical(verdicts.get(link), some(verdict)) }
  claim result.size == verdicts.entry_list().count(entry => result.has(entry.key))

  verdicts.filter((link, verdict) => not stands(trace, verdicts, link, verdict))
}

fn take_out(trace: Trace, edit verdicts: Verdicts, fallen: Verdicts) -> List<Lapse> {
  // That is, every fallen link has a verdict.
  proved require fallen.size == verdicts.entry_list().count(entry => fallen.has(entry.key))
  claim every link: Link {
    identical(verdicts.get(link), if fallen.has(link) { none } else { (old verdicts).get(link) })
  }

  claim every _, verdict in fallen { is_among(result, verdict) }
  claim all_come_from(result, fallen)
  claim verdicts.size + result.size == (old verdicts).size
  claim every lapse in result { lapse.cause != :withdrawn }

  spec was = verdicts.entry_list()
  verdicts.retain((link, _) => not fallen.has(link))
  proof filter_is(was, entry => not fallen.has(entry.key))
  fallen.map((_, verdict) => Lapse { verdict, cause: cause_of_lapse(trace, verdict) })
}

proof fn falls_for_a_reason(trace: Trace, was: Verdicts, now: Verdicts, link: Link) {
  require every other, verdict in now { identical(was.get(other), some(verdict)) }
  require now.has(link) and not stands(trace, now, link, now[link])
  require stands(trace, was, link, now[link]) returns _
  claim had_to_fall(trace, was, now, link)

  if stands(trace, was, link, now[link]) and has_same_needs_work(trace, was, now, link.source) {
    still_stands(trace, was, trace, now, link, now[link])
  }
}

proof fn falls_stay_needed(trace: Trace, was: Verdicts, now: Verdicts, later: Verdicts) {
  require none_falls_needlessly(trace, was, now)
  require every link, _ in later { now.has(link) }
  require every link, _ in now { later.has(link) or had_to_fall(trace, was, now, link) }
  claim none_falls_needlessly(trace, was, later)
}

// Which links a change has opened, and what the reviewer is shown for each one.
import json { Json }
import ./trace { Id, Link, LinkState, Trace, Wording }

// Done and Not needed close a finding. In every other rule they count as Unaffected.
pub table Ruling | label: Str {
  unaffected     | "Unaffected"
  needs_work     | "Needs work"
  done           | "Done"
  not_needed     | "Not needed"
}

// An earlier link that was ruled to need work, and so carried a change toward this one.
pub data Step { link: Link, source: Wording, reason: Text }

// All that the reviewer is shown about one link. The trail runs from the edits down to the source.
pub data Question {
  link: Link,
  state: LinkState,
  source: Wording,
  target: Wording,
  trail: List<Step>,
}

// A verdict keeps the whole question that it answered, which is how it knows when it has lapsed.
pub data Verdict { question: Question, ruling: Ruling, reason: Text, at: Moment }

pub type Verdicts = Map<Link, Verdict>

pub Verdict is Json

pub fn has_ruling(verdicts: Verdicts, link: Link, ruling: Ruling) -> Bool {
  verdicts.get(link) is some(verdict) and verdict.ruling == ruling
}

// The link is ruled Unaffected, Done or Not needed.
pub fn is_passed(verdicts: Verdicts, link: Link) -> Bool {
  verdicts.get(link) is some(verdict) and verdict.ruling != :needs_work
}

pub fn needs_work(trace: Trace, verdicts: Verdicts, id: Str) -> Bool {
  trace.links_into(id).any(link => has_ruling(verdicts, link, :needs_work))
}

// A test that's reworded, or newly linked, may not check its safeguard at all. So that link is
// asked about even though nothing came down to it.
pub fn is_unproven_test(trace: Trace, link: Link) -> Bool {
  trace.is_a(link.source, :safeguard)
    and trace.is_a(link.target, :test)
    and (trace.is_changed(link.target) or trace.link_state(link) == :added)
}

// A change has come to this link. That has nothing to do with whether it has an Open finding.
pub fn is_opened_by_change(trace: Trace, verdicts: Verdicts, link: Link) -> Bool {
  trace.has_link(link)
    and (trace.is_changed(link.source)
      or needs_work(trace, verdicts, link.source)
      or trace.is_lost(link)
      or is_unproven_test(trace, link))
}

// A link that's opened has to have a verdict, and so does one that's remembered for its finding.
pub fn is_asked(trace: Trace, verdicts: Verdicts, remembered: Set<Link>, link: Link) -> Bool {
  is_opened_by_change(trace, verdicts, link) or (remembered.has(link) and trace.has_link(link))
}

pub fn is_waiting(trace: Trace, verdicts: Verdicts, remembered: Set<Link>, link: Link) -> Bool {
  not verdicts.has(link) and is_asked(trace, verdicts, remembered, link)
}

pub spec fn is_needs_work_against(trace: Trace, verdicts: Verdicts, link: Link, id: Str) -> Bool {
  link.target == id and trace.has_link(link) and has_ruling(verdicts, link, :needs_work)
}

// Each Needs work that stands on a link into this item.
pub fn needs_work_against(trace: Trace, verdicts: Verdicts, id: Str) -> List<Verdict> {
  claim every link, verdict in verdicts {
    if is_needs_work_against(trace, verdicts, link, id) { result.has(verdict) }
  }

  claim every found in result {
    any link, verdict in verdicts {
      is_needs_work_against(trace, verdicts, link, id) and verdict == found
    }
  }

  trace.links_into(id)
    .filter_map(link => verdicts.get(link))
    .filter(verdict => verdict.ruling == :needs_work)
}

pub fn Question.has_step(self, link: Link) -> Bool { @trail.any(step => step.link == link) }

// The item is the question's source, or is above that on its card.
pub spec fn Question.comes_through(self, id: Id) -> Bool {
  @link.source == id or any step in @trail { step.link.source == id }
}

pub spec fn Question.shows(self, id: Id) -> Bool { @link.target == id or @comes_through(id) }

// No item on the card has been reworded, relinked or removed.
pub spec fn Question.is_untouched(self, was: Trace, now: Trace) -> Bool {
  identical(was.before, now.before) and every id: Id {
    if @shows(id) { identical(was.now.get(id), now.now.get(id)) }
  }
}

// The link is this verdict's own, or is on its trail.
pub spec fn Verdict.carries(self, link: Link) -> Bool {
  @question.link == link or @question.has_step(link)
}

pub spec fn Verdict.gives_reason(self, link: Link, reason: Text) -> Bool {
  (@question.link == link and @reason == reason)
    or any step in @question.trail { step.link == link and step.reason == reason }
}

// Each link that carried a change to these verdicts, with its reason. A link comes after those that
// opened it, and only once, however many paths it's on.
fn reasons_behind(found: [Verdict]) -> Map<Link, Text> {
  claim every verdict in found {
    every link: Link {
      if verdict.carries(link) { result.has(link) }
    }
  }

  claim every link, reason in result {
    any verdict in found { verdict.gives_reason(link, reason) }
  }

  var reasons = Map<Link, Text>()
  for at, verdict in found {
    invariant every done in found[..at] {
      every link: Link {
        if done.carries(link) { reasons.has(link) }
      }
    }

    spec earlier = reasons
    for place, step in verdict.question.trail {
      invariant every link, _ in earlier { reasons.has(link) }
      invariant every done in verdict.question.trail[..place] { reasons.has(done.link) }
      invariant every link, reason in reasons {
        any each in found { each.gives_reason(link, reason) }
      }

      reasons[step.link] = step.reason
    }

    reasons[verdict.question.link] = verdict.reason
  }

  reasons
}

pub fn ask(trace: Trace, verdicts: Verdicts, link: Link) -> Question {
  claim result.source == trace.wording(link.source) and result.target == trace.wording(link.target)
  claim every step in result.trail { step.source == trace.wording(step.link.source) }
  claim result.link == link

  // The trail is made of the verdicts that say that the source needs work, and of their trails.
  claim every above, verdict in verdicts {
    every step: Link {
      if is_needs_work_against(trace, verdicts, above, link.source) and verdict.carries(step) {
        result.has_step(step)
      }
    }
  }

  claim every step in result.trail {
    any above, verdict in verdicts {
      is_needs_work_against(trace, verdicts, above, link.source)
        and verdict.gives_reason(step.link, step.reason)
    }
  }

  Question {
    link,
    state: trace.link_state(link),
    source: trace.wording(link.source),
    target: trace.wording(link.target),
    trail: reasons_behind(needs_work_against(trace, verdicts, link.source))
      .map((earlier, reason) => Step {
        link: earlier,
        source: trace.wording(earlier.source),
        reason,
      }),
  }
}

// Every wording that's shown, from the top of the trail down to the target.
pub fn Question.wordings(self) -> List<Wording> {
  @trail.map(step => step.source) + [@source, @target]
}

// Says which end of the link was removed, or that the link was dropped.
pub fn Question.loss(self) -> Text? {
  (source, target) = (@link.source, @link.target)
  match (@source.is_removed(), @target.is_removed(), @state) {
    (true, true, _) => "{source} and {target} were both removed."
    (false, true, _) => "{target} was removed."
    (true, false, :dropped) => "{source} was removed, and {target} no longer follows it."
    (true, false, _) => "{source} was removed."
    (false, false, :dropped) => "The link from {source} to {target} was dropped."
    (false, false, _) => none
  }
}

// A verdict stands for as long as its link counts, and would be put in just the same words.
pub fn stands(trace: Trace, verdicts: Verdicts, link: Link, verdict: Verdict) -> Bool {
  trace.has_link(link) and verdict.question == ask(trace, verdicts, link)
}

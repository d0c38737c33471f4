// Lemmas about the trails of standing verdicts. None of this runs.
import ./lapses { all_stand }
import ./questions { Question, Verdicts, has_ruling, is_needs_work_against }
import ./trace { Id, Link, Trace }

pub spec fn none_rests_on_itself(verdicts: Verdicts) -> Bool {
  every link, verdict in verdicts { not verdict.question.has_step(link) }
}

// This gets smaller at each step up a trail, so a lemma can work down from the top.
pub spec fn depth(verdicts: Verdicts, question: Question) -> Int {
  verdicts.keys().count(link => question.has_step(link))
}

// The question's trail is made of each Needs work against its source, and of their trails.
pub spec fn is_built_on(trace: Trace, verdicts: Verdicts, question: Question) -> Bool {
  (every above, verdict in verdicts {
    every step: Link {
      if is_needs_work_against(trace, verdicts, above, question.link.source)
          and verdict.carries(step) {
        question.has_step(step)
      }
    }
  })
    and every step in question.trail {
      any above, verdict in verdicts {
        is_needs_work_against(trace, verdicts, above, question.link.source)
          and verdict.gives_reason(step.link, step.reason)
      }
    }
}

pub spec fn are_well_built(trace: Trace, verdicts: Verdicts) -> Bool {
  every link, verdict in verdicts {
    verdict.question.link == link
      and trace.has_link(link)
      and not verdict.question.has_step(link)
      and is_built_on(trace, verdicts, verdict.question)
  }
}

pub proof fn standing_verdicts_are_well_built(trace: Trace, verdicts: Verdicts) {
  require all_stand(trace, verdicts) and none_rests_on_itself(verdicts)
  claim are_well_built(trace, verdicts)
}

pub proof fn a_needs_work_is_higher(
  trace: Trace,
  verdicts: Verdicts,
  question: Question,
  above: Link,
) {
  require are_well_built(trace, verdicts) and is_built_on(trace, verdicts, question)
  require is_needs_work_against(trace, verdicts, above, question.link.source)
  claim 0 <= depth(verdicts, verdicts[above].question) < depth(verdicts, question)
}

pub spec fn is_true_step(verdicts: Verdicts, question: Question, link: Link, reason: Text) -> Bool {
  has_ruling(verdicts, link, :needs_work)
    and verdicts[link].reason == reason
    and question.comes_through(link.target)
    and every higher: Link {
      if verdicts[link].question.has_step(higher) { question.has_step(higher) }
    }
}

// Each step is a standing verdict of Needs work that leads down to the question.
pub proof fn every_step_is_true(trace: Trace, verdicts: Verdicts, question: Question) {
  require are_well_built(trace, verdicts) and is_built_on(trace, verdicts, question)
  claim every step in question.trail { is_true_step(verdicts, question, step.link, step.reason) }
  decreases depth(verdicts, question)

  prove every above, verdict in verdicts {
    if is_needs_work_against(trace, verdicts, above, question.link.source) {
      is_true_step(verdicts, question, above, verdict.reason)
        and every step in verdict.question.trail {
          is_true_step(verdicts, question, step.link, step.reason)
        }
    }
  } by {
    // This is why the induction ends.
    a_needs_work_is_higher(trace, verdicts, question, above)
    every_step_is_true(trace, verdicts, verdict.question)
    prove every step in verdict.question.trail { question.has_step(step.link) }
    prove every id: Id {
      if verdict.question.comes_through(id) { question.comes_through(id) }
    }
  }
}

// Each verdict of Needs work against an item that the question comes through is on its trail.
pub proof fn no_step_is_missing(trace: Trace, verdicts: Verdicts, question: Question, above: Link) {
  require are_well_built(trace, verdicts) and is_built_on(trace, verdicts, question)
  require has_ruling(verdicts, above, :needs_work) and question.comes_through(above.target)
  claim question.has_step(above)

  every_step_is_true(trace, verdicts, question)
  prove every step in question.trail {
    if step.link.source == above.target { question.has_step(above) }
  } by {
    prove is_built_on(trace, verdicts, verdicts[step.link].question)
  }
}

// Every link runs from a lower number to a higher one, so none of them is in a circle.
pub spec fn runs_downhill(trace: Trace, places: Map<Id, Int>) -> Bool {
  every link: Link {
    if trace.has_link(link) {
      (places.get(link.source) else 0) < (places.get(link.target) else 0)
    }
  }
}

pub proof fn a_card_runs_downhill(
  trace: Trace,
  verdicts: Verdicts,
  question: Question,
  places: Map<Id, Int>,
  id: Id,
) {
  require are_well_built(trace, verdicts) and is_built_on(trace, verdicts, question)
  require runs_downhill(trace, places) and question.comes_through(id)
  claim (places.get(id) else 0) <= (places.get(question.link.source) else 0)
  decreases depth(verdicts, question)

  prove every above, verdict in verdicts {
    if is_needs_work_against(trace, verdicts, above, question.link.source)
        and verdict.question.comes_through(id) {
      (places.get(id) else 0) <= (places.get(question.link.source) else 0)
    }
  } by {
    // This is why the induction ends.
    a_needs_work_is_higher(trace, verdicts, question, above)
    a_card_runs_downhill(trace, verdicts, verdict.question, places, id)
  }
}

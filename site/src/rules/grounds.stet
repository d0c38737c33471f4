// Lemmas that say what a verdict's standing depends on, and so what can't disturb it. None of this
// runs.
import ./findings { remembers_link }
import ./lapses { Lapse, all_come_from, all_stand, is_among, none_falls_needlessly }
import ./trails {
  a_needs_work_is_higher, depth, is_built_on, no_step_is_missing, none_rests_on_itself,
  standing_verdicts_are_well_built,
}
import ./questions {
  Verdict, Verdicts, ask, has_ruling, is_needs_work_against, is_opened_by_change, needs_work,
  needs_work_against, stands,
}
import ./trace { Id, Link, Trace, keeps_kinds }

pub spec fn has_same_needs_work(trace: Trace, was: Verdicts, now: Verdicts, id: Id) -> Bool {
  every above: Link {
    if above.target == id
        and trace.has_link(above)
        and (has_ruling(was, above, :needs_work) or has_ruling(now, above, :needs_work)) {
      identical(was.get(above), now.get(above))
    }
  }
}

proof fn same_verdicts_are_found(links: [Link], was: Verdicts, now: Verdicts) {
  require every above in links {
    if has_ruling(was, above, :needs_work) or has_ruling(now, above, :needs_work) {
      identical(was.get(above), now.get(above))
    }
  }

  claim identical(
    links.filter_map(link => was.get(link)).filter(verdict => verdict.ruling == :needs_work),
    links.filter_map(link => now.get(link)).filter(verdict => verdict.ruling == :needs_work),
  )

  if links.size > 0 { same_verdicts_are_found(links[..links.size - 1], was, now) }
}

// Only the items on its card, and each Needs work against its source, bear on a verdict.
pub proof fn still_stands(
  was_trace: Trace,
  was: Verdicts,
  trace: Trace,
  now: Verdicts,
  link: Link,
  verdict: Verdict,
) {
  require stands(was_trace, was, link, verdict)
  require verdict.question.is_untouched(was_trace, trace)
  require has_same_needs_work(was_trace, was, now, link.source)
  claim stands(trace, now, link, verdict)

  prove identical(was_trace.links_into(link.source), trace.links_into(link.source))

  same_verdicts_are_found(trace.links_into(link.source), was, now)
  prove identical(
    needs_work_against(was_trace, was, link.source),
    needs_work_against(trace, now, link.source),
  )
  prove ask(was_trace, was, link).trail.size == ask(trace, now, link).trail.size
  prove every i in 0..verdict.question.trail.size {
    ask(was_trace, was, link).trail[i] == ask(trace, now, link).trail[i]
  }

  prove ask(was_trace, was, link) == ask(trace, now, link)
}

// A change took a review from `was` to `changed`, and then `settled` is what was left standing.
spec data Upset {
  was_trace: Trace,
  was: Verdicts,
  trace: Trace,
  changed: Verdicts,
  settled: Verdicts,
}

spec fn Upset.is_settled(self) -> Bool {
  all_stand(@was_trace, @was)
    and none_rests_on_itself(@was)
    and none_falls_needlessly(@trace, @changed, @settled)
}

spec fn Upset.spares(self, link: Link, verdict: Verdict) -> Bool {
  stands(@was_trace, @was, link, verdict)
    and identical(@changed.get(link), some(verdict))
    and verdict.question.is_untouched(@was_trace, @trace)
    and every id: Id {
      if verdict.question.comes_through(id) { has_same_needs_work(@was_trace, @was, @changed, id) }
    }
}

// A verdict that the change itself spares isn't brought down by what follows, since all that it
// rests on is spared too.
proof fn a_spared_verdict_lasts(upset: Upset, link: Link, verdict: Verdict) {
  require upset.is_settled() and upset.spares(link, verdict)
  claim upset.settled.has(link)
  decreases depth(upset.was, verdict.question)

  spec question = verdict.question
  standing_verdicts_are_well_built(upset.was_trace, upset.was)
  prove question.link == link and is_built_on(upset.was_trace, upset.was, question)
  still_stands(upset.was_trace, upset.was, upset.trace, upset.changed, link, verdict)
  prove every above: Link {
    if is_needs_work_against(upset.trace, upset.changed, above, link.source) {
      upset.settled.has(above)
    }
  } by {
    prove is_needs_work_against(upset.was_trace, upset.was, above, link.source)
    spec higher = upset.was[above]
    prove every step in higher.question.trail { question.has_step(step.link) }
    prove every id: Id {
      if higher.question.comes_through(id) { question.comes_through(id) }
    }

    // This is why the induction ends.
    a_needs_work_is_higher(upset.was_trace, upset.was, question, above)
    a_spared_verdict_lasts(upset, above, higher)
  }
}

pub proof fn an_edit_spares_other_cards(
  was_trace: Trace,
  trace: Trace,
  was: Verdicts,
  settled: Verdicts,
) {
  require all_stand(was_trace, was) and none_rests_on_itself(was)
  require none_falls_needlessly(trace, was, settled)
  claim every link, verdict in was {
    if verdict.question.is_untouched(was_trace, trace) { settled.has(link) }
  } by {
    a_spared_verdict_lasts(Upset { was_trace, was, trace, changed: was, settled }, link, verdict)
  }
}

pub proof fn a_verdict_spares_other_cards(
  trace: Trace,
  was: Verdicts,
  changed: Verdicts,
  settled: Verdicts,
  link: Link,
) {
  require all_stand(trace, was) and none_rests_on_itself(was)
  require not was.has(link) and changed.has(link) and stands(trace, was, link, changed[link])
  require every other: Link {
    other == link or identical(changed.get(other), was.get(other))
  }

  require none_falls_needlessly(trace, changed, settled)
  claim every other, verdict in changed {
    if changed[link].ruling != :needs_work or not verdict.question.comes_through(link.target) {
      settled.has(other)
    }
  } by {
    a_spared_verdict_lasts(Upset { was_trace: trace, was, trace, changed, settled }, other, verdict)
  }
}

// Only a Needs work bears on another verdict, so adding any number of the other kinds lapses none.
pub proof fn passing_spares_every_card(
  trace: Trace,
  was: Verdicts,
  changed: Verdicts,
  settled: Verdicts,
) {
  require all_stand(trace, was) and none_rests_on_itself(was)
  require every link, verdict in changed { stands(trace, was, link, verdict) }
  require every link: Link {
    if has_ruling(was, link, :needs_work) or has_ruling(changed, link, :needs_work) {
      identical(was.get(link), changed.get(link))
    }
  }

  require none_falls_needlessly(trace, changed, settled)
  claim every link, verdict in changed { settled.has(link) } by {
    a_spared_verdict_lasts(Upset { was_trace: trace, was, trace, changed, settled }, link, verdict)
  }
}

pub proof fn taking_back_spares_other_cards(
  trace: Trace,
  was: Verdicts,
  changed: Verdicts,
  settled: Verdicts,
  link: Link,
) {
  require all_stand(trace, was) and none_rests_on_itself(was)
  require not changed.has(link)
  require every other: Link {
    other == link or identical(changed.get(other), was.get(other))
  }

  require none_falls_needlessly(trace, changed, settled)
  claim every other, verdict in was {
    if other != link and not verdict.question.has_step(link) { settled.has(other) }
  } by {
    if has_ruling(was, link, :needs_work) and verdict.question.comes_through(link.target) {
      no_step_is_missing(trace, was, verdict.question, link)
    }

    a_spared_verdict_lasts(Upset { was_trace: trace, was, trace, changed, settled }, other, verdict)
  }
}

// A card shows all that could open its link.
proof fn the_same_card_is_opened_alike(
  was_trace: Trace,
  was: Verdicts,
  trace: Trace,
  now: Verdicts,
  link: Link,
) {
  require was_trace.has_link(link) and trace.has_link(link) and keeps_kinds(was_trace, trace.now)
  require ask(was_trace, was, link) == ask(trace, now, link)
  claim is_opened_by_change(was_trace, was, link) == is_opened_by_change(trace, now, link)

  a_needs_work_leaves_a_trail(was_trace, was, link)
  a_needs_work_leaves_a_trail(trace, now, link)
  prove was_trace.is_changed(link.source) == trace.is_changed(link.source)
  prove was_trace.is_changed(link.target) == trace.is_changed(link.target)
}

proof fn a_needs_work_leaves_a_trail(trace: Trace, verdicts: Verdicts, link: Link) {
  require ask(trace, verdicts, link) returns _
  claim needs_work(trace, verdicts, link.source) == (ask(trace, verdicts, link).trail.size > 0)

  if needs_work(trace, verdicts, link.source) {
    prove any above, verdict in verdicts {
      is_needs_work_against(trace, verdicts, above, link.source)
        and ask(trace, verdicts, link).has_step(verdict.question.link)
    }
  }
}

// So a verdict that's left standing is on a link that's opened just if it was before. `answered` is
// what was there to be left, which is `was` with any new verdict.
pub proof fn standing_links_stay_opened(
  was_trace: Trace,
  was: Verdicts,
  answered: Verdicts,
  trace: Trace,
  settled: Verdicts,
) {
  require keeps_kinds(was_trace, trace.now) and all_stand(trace, settled)
  require every link, verdict in answered { stands(was_trace, was, link, verdict) }
  require every link, verdict in settled { answered.get(link) == verdict }
  claim every link, _ in settled {
    is_opened_by_change(was_trace, was, link) == is_opened_by_change(trace, settled, link)
  } by {
    the_same_card_is_opened_alike(was_trace, was, trace, settled, link)
  }
}

// A Needs work that lapses only moves into the record, so the same links have findings.
pub proof fn lapsing_keeps_findings(
  was: Verdicts,
  settled: Verdicts,
  earlier: [Lapse],
  record: [Lapse],
) {
  require earlier.size <= record.size and record[..earlier.size] == earlier
  require every link, verdict in was { verdict.question.link == link }
  require every link, verdict in settled { was.get(link) == verdict }
  require every link, verdict in was {
    settled.has(link) or is_among(record[earlier.size..], verdict)
  }

  require all_come_from(record[earlier.size..], was)
  require every lapse in record[earlier.size..] { lapse.cause != :withdrawn }
  claim every link: Link {
    if remembers_link(earlier, link) { remembers_link(record, link) }
  }

  claim every link: Link {
    (has_ruling(was, link, :needs_work) or remembers_link(earlier, link))
      == (has_ruling(settled, link, :needs_work) or remembers_link(record, link))
  }
}

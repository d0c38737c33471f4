// The brief's rules, proved of every review that can exist. They're stated on the stored items and
// verdicts, so that they don't share a mistake with the functions that they check.
import ./findings { passing_ruling }
import ./lapses { Lapse }
import ./outcome { is_uncovered, is_untested_safeguard, is_valid_test }
import ./questions { needs_work }
import ./review { Review }
import ./summary { rework_ids }
import ./trace { Id, Items, Link }
import ./trails { a_card_runs_downhill, every_step_is_true, no_step_is_missing, runs_downhill }

spec fn wording_in(items: Items, id: Id) -> Text? {
  if items.has(id) { items[id].wording } else { none }
}

spec fn is_listed(items: Items, source: Id, target: Id) -> Bool {
  items.has(target) and items[target].follows.has(source)
}

// The two are linked now, or were when the review began.
spec fn are_linked(review: Review, source: Id, target: Id) -> Bool {
  is_listed(review.trace.now, source, target) or is_listed(review.trace.before, source, target)
}

// The link was dropped, or went with its target.
spec fn is_gone(review: Review, source: Id, target: Id) -> Bool {
  is_listed(review.trace.before, source, target) and not is_listed(review.trace.now, source, target)
}

spec fn is_edited(review: Review, id: Id) -> Bool {
  wording_in(review.trace.before, id) != wording_in(review.trace.now, id)
}

spec fn is_removed(review: Review, id: Id) -> Bool {
  review.trace.before.has(id) and not review.trace.now.has(id)
}

spec fn is_removed_safeguard(review: Review, id: Id) -> Bool {
  is_removed(review, id) and review.trace.before[id].kind == :safeguard
}

spec fn is_for_rework(review: Review, id: Id) -> Bool {
  any link, verdict in review.verdicts { link.target == id and verdict.ruling == :needs_work }
}

// An item counts as changed if it has been edited, or is going to be.
spec fn is_changed(review: Review, id: Id) -> Bool {
  is_edited(review, id) or is_for_rework(review, id)
}

// Done and Not needed count as Unaffected.
spec fn is_ruled_unaffected(review: Review, source: Id, target: Id) -> Bool {
  review.verdicts.get(Link { source, target }) is some(verdict)
    and verdict.ruling is (:unaffected | :done | :not_needed)
}

spec fn is_ruled_to_need_work(review: Review, link: Link) -> Bool {
  review.verdicts.get(link) is some(verdict) and verdict.ruling == :needs_work
}

spec fn is_kind(review: Review, id: Id, kind: trace.Kind) -> Bool {
  review.trace.now.has(id) and review.trace.now[id].kind == kind
}

// A Needs work on this link that lapsed, and that she didn't take back.
spec fn raises(lapse: Lapse, link: Link) -> Bool {
  lapse.verdict.question.link == link
    and lapse.verdict.ruling == :needs_work
    and lapse.cause != :withdrawn
}

spec fn was_found(review: Review, link: Link) -> Bool {
  any lapse in review.lapses { raises(lapse, link) }
}

spec fn is_to_check(review: Review, link: Link) -> Bool {
  was_found(review, link)
    and are_linked(review, link.source, link.target)
    and not review.verdicts.has(link)
}

// A link is asked about just when its source has changed, or it's gone, or a Needs work has lapsed
// on it. The one exception is a safeguard's link to a test that was edited or newly linked.
spec fn is_asked_about(review: Review, source: Id, target: Id) -> Bool {
  is_new_evidence = is_kind(review, source, :safeguard)
    and is_kind(review, target, :test)
    and (is_edited(review, target) or not is_listed(review.trace.before, source, target))
  are_linked(review, source, target)
    and (is_changed(review, source)
      or is_gone(review, source, target)
      or was_found(review, Link { source, target })
      or is_new_evidence)
}

pub proof fn cleared_only_when_every_change_is_judged(review: Review, source: Id, target: Id) {
  require are_linked(review, source, target)
  require is_changed(review, source) or is_gone(review, source, target)
  claim if review.status(target) == :cleared { is_ruled_unaffected(review, source, target) }
  claim is_removed(review, target) or review.status(target) is (:cleared | :waiting | :needs_work)

  a_change_spreads_only_through_rework(review, source, target)
  prove review.trace.links_into(target).has(Link { source, target })
}

pub proof fn a_removed_item_counts_for_nothing(review: Review, safeguard: Id, id: Id) {
  require is_removed(review, id)
  claim review.status(id) == :removed
  claim not is_valid_test(review.trace, review.verdicts, review.remembered, safeguard, id)
}

// A page that never cleared anything would keep that rule too.
pub proof fn cleared_once_every_question_is_answered(review: Review, source: Id, target: Id) {
  require is_asked_about(review, source, target) and not is_removed(review, target)
  require every other: Id {
    if is_asked_about(review, other, target) { is_ruled_unaffected(review, other, target) }
  }

  claim review.status(target) == :cleared

  prove every link in review.trace.links_into(target) {
    not review.is_waiting(link) and not is_ruled_to_need_work(review, link)
  } by {
    a_change_spreads_only_through_rework(review, link.source, target)
  }
}

pub proof fn a_verdict_covers_the_wording_seen(review: Review, link: Link) {
  require review.verdicts.has(link)

  spec seen = review.verdicts[link].question
  claim seen.link == link
  claim seen.source.before == wording_in(review.trace.before, link.source)
  claim seen.source.now == wording_in(review.trace.now, link.source)
  claim seen.target.before == wording_in(review.trace.before, link.target)
  claim seen.target.now == wording_in(review.trace.now, link.target)
  claim every step in seen.trail {
    step.source.now == wording_in(review.trace.now, step.link.source)
  }
}

// A card shows each verdict of Needs work against its source, each one against their sources, and
// so on up. It shows no others, and each has the reason that was given.
pub proof fn a_card_shows_what_led_to_it(review: Review, link: Link, above: Link) {
  require review.ask(link) returns _  // It only wouldn't if memory ran out.

  spec trail = review.ask(link).trail
  spec leads_down = above.target == link.source
    or any step in trail { step.link.source == above.target }
  claim (any step in trail { step.link == above })
    == (is_ruled_to_need_work(review, above) and leads_down)
  claim every step in trail { review.verdicts.get(step.link)?.reason == step.reason }

  every_step_is_true(review.trace, review.verdicts, review.ask(link))
  if is_ruled_to_need_work(review, above) and leads_down {
    no_step_is_missing(review.trace, review.verdicts, review.ask(link), above)
  }
}

// The harm would be a verdict that outlived the wording of an edit far above it. `path` is any run
// of links by which a change came down to this one.
pub proof fn a_verdict_covers_every_item_that_led_to_it(review: Review, link: Link, path: [Link]) {
  require review.verdicts.has(link)
  require path.size > 0 and path[path.size - 1].target == link.source
  require every i in 1..path.size { path[i - 1].target == path[i].source }
  require every above in path { is_ruled_to_need_work(review, above) }
  claim any step in review.verdicts[link].question.trail {
    step.link == path[0] and step.source.now == wording_in(review.trace.now, path[0].source)
  }

  if path.size > 1 {
    a_verdict_covers_every_item_that_led_to_it(review, link, path[1..])
  }

  a_card_shows_what_led_to_it(review, link, path[0])
}

// So `Review.judge` keeps every verdict that it takes, as long as the links have no circle.
pub proof fn only_a_circle_puts_an_item_above_itself(
  review: Review,
  link: Link,
  places: Map<Id, Int>,
) {
  require review.is_waiting(link) and runs_downhill(review.trace, places)
  claim not review.ask(link).comes_through(link.target)

  if review.ask(link).comes_through(link.target) {
    a_card_runs_downhill(review.trace, review.verdicts, review.ask(link), places, link.target)
  }
}

pub proof fn a_change_spreads_only_through_rework(review: Review, source: Id, target: Id) {
  spec link = Link { source, target }
  claim (review.is_waiting(link) or review.verdicts.has(link))
    == is_asked_about(review, source, target)
}

pub proof fn the_rework_list_is_whole(review: Review, id: Id) {
  claim rework_ids(review).has(id)
    == (is_for_rework(review, id)
      or any link: Link { link.target == id and is_to_check(review, link) })
  claim every _, verdict in review.verdicts {
    verdict.ruling is (:unaffected | :done) or verdict.reason != ""
  }

  claim every lapse in review.lapses {
    lapse.verdict.ruling is (:unaffected | :done) or lapse.verdict.reason != ""
  }
}

// The test is linked now, needs no work, and has no finding to check. It was ruled unaffected by
// each changed item that links to it and each link that it has lost, and by the safeguard too if
// the test or the link is new.
spec fn vouches_for(review: Review, safeguard: Id, id: Id) -> Bool {
  is_kind(review, id, :test)
    and is_listed(review.trace.now, safeguard, id)
    and not is_for_rework(review, id)
    and (every source: Id { not is_to_check(review, Link { source, target: id }) })
    and (every source: Id {
      if are_linked(review, source, id)
          and (is_changed(review, source) or is_gone(review, source, id)) {
        is_ruled_unaffected(review, source, id)
      }
    })
    and (is_ruled_unaffected(review, safeguard, id)
      or (not is_edited(review, id) and is_listed(review.trace.before, safeguard, id)))
}

proof fn a_valid_test_vouches(review: Review, safeguard: Id, id: Id) {
  require is_kind(review, safeguard, :safeguard)
  require is_valid_test(review.trace, review.verdicts, review.remembered, safeguard, id)
  claim vouches_for(review, safeguard, id)

  prove not is_for_rework(review, id)

  a_change_spreads_only_through_rework(review, safeguard, id)
  prove every source: Id {
    if are_linked(review, source, id)
        and (is_changed(review, source) or is_gone(review, source, id)) {
      is_ruled_unaffected(review, source, id)
    }
  } by {
    a_change_spreads_only_through_rework(review, source, id)
  }
}

pub proof fn an_untested_safeguard_blocks_completion(review: Review, safeguard: Id) {
  require is_kind(review, safeguard, :safeguard)
  require every id, _ in review.trace.now { not vouches_for(review, safeguard, id) }
  claim review.signature is none
  claim review.uncovered_safeguards().has(safeguard)

  prove every id, _ in review.trace.now {
    if is_valid_test(review.trace, review.verdicts, review.remembered, safeguard, id) {
      vouches_for(review, safeguard, id)
    }
  } by {
    a_valid_test_vouches(review, safeguard, id)
  }
}

// A finding has the state that README.md gives it, and there's one just where the record has a
// Needs work that wasn't taken back.
pub proof fn a_finding_has_its_state(review: Review, link: Link) {
  require review.finding(link) returns _  // It only wouldn't if memory ran out.

  spec state = review.finding(link)?.state
  claim (state is not none) == (is_ruled_to_need_work(review, link) or was_found(review, link))
  claim (state is not none) == review.has_finding(link)
  claim (state == :open) == is_ruled_to_need_work(review, link)
  claim (state == :to_check) == is_to_check(review, link)
  claim (state is some(:done | :not_needed))
    == (was_found(review, link) and is_ruled_unaffected(review, link.source, link.target))
  claim (state == :taken_out)
    == (was_found(review, link) and not are_linked(review, link.source, link.target))
}

// The harm would be work that's called done when nothing was. `latest` is the place in the record
// of the link's latest Needs work.
pub proof fn done_only_when_something_was_done(review: Review, link: Link, latest: Int) {
  require review.finding(link) returns _
  require 0 <= latest < review.lapses.size and raises(review.lapses[latest], link)
  require every i in latest + 1..review.lapses.size { not raises(review.lapses[i], link) }

  spec then = review.lapses[latest].verdict.question
  spec wording = wording_in(review.trace.now, link.target)
  spec differs = then.target.now != wording
    or (then.state != :dropped) != is_listed(review.trace.now, link.source, link.target)
  claim (review.finding(link)?.state == :done)
    == (differs and is_ruled_unaffected(review, link.source, link.target))
  claim if review.finding(link)?.state == :done {
    review.verdicts[link].question.target.now == wording
  }

  // And that's what the card offers.
  claim passing_ruling(review.ask(link), review.latest_needs_work(link))
    == if differs { :done } else { :not_needed }
}

// So `Review.pass_all` gives no verdict that the link's own card wouldn't offer.
pub proof fn a_press_takes_the_links_that_offer_unaffected(review: Review, link: Link) {
  claim review.is_passable(link)
    == (is_asked_about(review, link.source, link.target)
      and not review.verdicts.has(link)
      and not was_found(review, link))
  claim if review.is_passable(link) {
    passing_ruling(review.ask(link), review.latest_needs_work(link)) == :unaffected
  }

  a_change_spreads_only_through_rework(review, link.source, link.target)
}

pub proof fn a_finding_to_check_blocks_completion(review: Review, link: Link) {
  require is_to_check(review, link)
  claim review.signature is none and review.is_waiting(link)
  claim review.status(link.target) != :cleared
}

pub proof fn a_test_with_a_finding_covers_nothing(review: Review, safeguard: Id, link: Link) {
  require is_ruled_to_need_work(review, link) or is_to_check(review, link)
  claim not is_valid_test(review.trace, review.verdicts, review.remembered, safeguard, link.target)
}

// The harm that the vendor fears is a signature on a review in which some change went unexamined.
pub proof fn a_signed_review_has_no_loose_ends(review: Review, source: Id, target: Id) {
  require review.signature is not none
  require are_linked(review, source, target) and is_changed(review, source)
  claim review.verdicts.has(Link { source, target })
}

// Or on one from which something was taken out with nobody deciding so.
pub proof fn a_signed_review_has_judged_every_loss(review: Review, source: Id, target: Id) {
  require review.signature is not none and is_listed(review.trace.before, source, target)
  require is_removed(review, source)
    or is_removed(review, target)
    or not is_listed(review.trace.now, source, target)
  claim review.verdicts.has(Link { source, target })
}

pub proof fn a_removed_safeguard_blocks_completion(review: Review, source: Id, safeguard: Id) {
  require is_removed_safeguard(review, safeguard)
  require is_listed(review.trace.before, source, safeguard)
  require not is_ruled_unaffected(review, source, safeguard)
  claim review.signature is none
  claim review.uncovered_safeguards().has(safeguard)
}

// And one that never let a review be signed would keep those. `Review.sign` takes any that's
// complete, and is as she saw it.
pub proof fn a_finished_review_can_be_signed(review: Review) {
  require every link: Link {
    if is_asked_about(review, link.source, link.target) { review.verdicts.has(link) }
  }

  require every safeguard: Id {
    if is_kind(review, safeguard, :safeguard) {
      any id, _ in review.trace.now { vouches_for(review, safeguard, id) }
    }
  }

  require every link: Link {
    if is_removed_safeguard(review, link.target) and are_linked(review, link.source, link.target) {
      is_ruled_unaffected(review, link.source, link.target)
    }
  }

  claim review.is_complete()

  prove every link: Link { not review.is_waiting(link) }

  prove review.waiting_links().is_empty() by {
    if review.waiting_links().first() is some(link) { prove review.is_waiting(link) }
  }

  prove every safeguard: Id {
    not is_untested_safeguard(review.trace, review.verdicts, review.remembered, safeguard)
  } by {
    prove every id, _ in review.trace.now {
      if vouches_for(review, safeguard, id) {
        is_valid_test(review.trace, review.verdicts, review.remembered, safeguard, id)
      }
    } by {
      prove not needs_work(review.trace, review.verdicts, id)
    }
  }

  if review.uncovered_safeguards().first() is some(id) {
    prove is_uncovered(review.trace, review.verdicts, review.remembered, id)
  }
}

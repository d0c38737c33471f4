// The lists and figures that a review comes down to.
import ./findings { Finding }
import ./order { places }
import ./outcome { is_missed_safeguard, is_uncovered, is_valid_test }
import ./questions { Question, Verdict, has_ruling }
import ./review { Review }
import ./trace { Id, Link, Trace, lists }

// Every finding, from the top of the trace down.
pub fn all_findings(review: Review) -> List<Finding> {
  claim every link: Link {
    if review.has_finding(link) {
      any finding in result { finding.link == link }
    }
  }

  only_standing = review.verdicts.keys().filter(
    link => has_ruling(review.verdicts, link, :needs_work) and not review.remembered.has(link)
  )
  placed = places(review.trace)
  links = (review.remembered.keys() + only_standing).sorted_by(
    link => placed.get(link.target) else placed.size
  )
  prove every link: Link {
    if review.has_finding(link) { links.has(link) }
  }

  links.filter_map(link => review.finding(link))
}

// The link has a finding that's Open or To check.
pub fn is_outstanding(review: Review, link: Link) -> Bool {
  has_ruling(review.verdicts, link, :needs_work) or review.is_to_check(link)
}

// The items with such a finding, with requirements first and tests last.
pub fn rework_ids(review: Review) -> List<Id> {
  claim every id: Id {
    result.has(id) == any link: Link { link.target == id and is_outstanding(review, link) }
  }

  review.trace.present_then_removed()
    .filter(id => review.trace.links_into(id).any(link => is_outstanding(review, link)))
    .sorted_by(id => Int(review.trace.item(id)?.kind else panic("every id has an item")))
}

// The findings that put this item on the rework list.
pub fn rework_on(review: Review, id: Str) -> List<Finding> {
  claim every link: Link {
    if link.target == id and is_outstanding(review, link) {
      any finding in result { finding.link == link }
    }
  }

  claim every finding in result {
    finding.link.target == id and is_outstanding(review, finding.link)
  }

  claim every finding in result { review.finding(finding.link) == finding }

  review.trace.links_into(id)
    .filter_map(link => review.finding(link))
    .filter(finding => finding.state is (:open | :to_check))
}

// The items whose edits led to this question. An item that had lost a link is one.
fn origins_of(question: Question, was_lost: fn(Link) -> Bool) -> List<Id> {
  var found = Set<Id>()
  for step in question.trail {
    if step.source.is_changed() { found.add(step.link.source) }
    if was_lost(step.link) { found.add(step.link.target) }
  }

  if question.source.is_changed() { found.add(question.link.source) }
  if question.state == :dropped { found.add(question.link.target) }
  found.keys()
}

// A step doesn't say whether its link was lost, but the verdict that it showed does.
fn was_lost(review: Review, link: Link, at: Moment) -> Bool {
  if review.verdicts.get(link) is some(verdict) and verdict.at <= at {
    return verdict.question.state == :dropped
  }

  review.lapses.last_where(lapse => lapse.verdict.question.link == link and lapse.verdict.at <= at)
      is some(shown)
    and shown.verdict.question.state == :dropped
}

// An edit that came after a verdict didn't lead to it, so one that has lapsed goes by what it saw.
pub fn origins(review: Review, verdict: Verdict) -> List<Id> {
  stands = review.verdicts.get(verdict.question.link) == verdict
  origins_of(verdict.question, link => {
    if stands { review.trace.is_lost(link) } else { was_lost(review, link, verdict.at) }
  })
}

// How far one edit got: the items that it reached, those where it stopped, and those yet to be
// asked.
pub data Spread { reached: List<Id>, stopped_at: List<Id>, waiting: List<Id> }

// The other items that each edit has led these questions to.
fn targets_by_origin(trace: Trace, questions: [Question]) -> Map<Id, Set<Id>> {
  var targets = Map<Id, Set<Id>>()
  for question in questions {
    target = question.link.target
    for origin in origins_of(question, link => trace.is_lost(link)) {
      if origin != target { targets.get_or_insert(origin, Set()).add(target) }
    }
  }

  targets
}

// The other items at which each edit has led to a verdict of a finding that wasn't dismissed.
fn reached_by_origin(review: Review) -> Map<Id, Set<Id>> {
  var reached = Map<Id, Set<Id>>()
  for finding in all_findings(review) {
    if finding.state is (:not_needed | :taken_out) { continue }
    target = finding.link.target
    for origin in finding.verdicts().flat_map(verdict => origins(review, verdict)) {
      if origin != target { reached.get_or_insert(origin, Set()).add(target) }
    }
  }

  reached
}

fn questions_passed(review: Review) -> List<Question> {
  review.verdicts.values()
    .filter(verdict => verdict.ruling != :needs_work)
    .map(verdict => verdict.question)
}

// Losing a link is a change that goes on down only if it's ruled to need work.
fn is_spreading(review: Review, id: Str) -> Bool {
  review.trace.is_changed(id)
    or review.needs_work_against(id).any(verdict => review.trace.is_lost(verdict.question.link))
}

pub fn spreads(review: Review) -> Map<Id, Spread> {
  trace = review.trace
  reached_by = reached_by_origin(review)
  passed_by = targets_by_origin(trace, questions_passed(review))
  waiting_by = targets_by_origin(trace, review.waiting_links().map(link => review.ask(link)))
  Map.of(trace.ids().filter(id => reached_by.has(id) or is_spreading(review, id)), id => {
    (reached, waiting) = (reached_by.get(id)?.keys() else [], waiting_by.get(id)?.keys() else [])
    stopped_at = (passed_by.get(id)?.keys() else []).filter(
      target => not reached.has(target) and not waiting.has(target)
    )
    (id, Spread { reached, stopped_at, waiting })
  })
}

// An item that was reworked still counts as cleared, and only reads differently.
pub fn status_label(review: Review, id: Str) -> Text {
  status = review.status(id)
  is_reworked = status == :cleared
    and review.trace.links_into(id)
      .any(link => review.remembered.has(link) and review.finding(link)?.state == :done)
  if is_reworked { "Reworked" } else { status.label }
}

pub table Evidence | words: Str {
  valid            | "is valid"
  waiting          | "is waiting for a verdict"
  needs_work       | "needs work"
  unlinked         | "is no longer linked to it"
  removed          | "was removed"
}

// A safeguard, and what has become of each test that it has or had.
pub data Coverage { key id: Id, is_covered: Bool, tests: List<(Id, Evidence)> }

fn evidence(review: Review, link: Link) -> Evidence {
  if is_valid_test(review.trace, review.verdicts, review.remembered, link.source, link.target) {
    return :valid
  }

  if not review.trace.now.has(link.target) { return :removed }
  if not lists(review.trace.now, link) { return :unlinked }
  if review.status(link.target) == :needs_work { :needs_work } else { :waiting }
}

pub fn coverage(review: Review, safeguard: Str) -> Coverage {
  trace = review.trace
  tests = trace.ids().filter_map(id => {
    link = Link { source: safeguard, target: id }
    is_linked = lists(trace.now, link) or lists(trace.before, link)
    if is_linked and trace.item(id)?.kind == :test { (id, evidence(review, link)) } else { none }
  })

  Coverage {
    id: safeguard,
    is_covered: not is_uncovered(trace, review.verdicts, review.remembered, safeguard),
    tests,
  }
}

pub fn Coverage.words(self) -> Text {
  if @tests.is_empty() { return "No test follows it." }
  @tests.map(((id, state)) => "{id} {state.words}.").join(" ")
}

// A removed safeguard counts until its loss is accepted.
pub fn safeguards(review: Review) -> List<Id> {
  review.trace.present_then_removed().filter(id => {
    review.trace.is_a(id, :safeguard) or is_missed_safeguard(review.trace, review.verdicts, id)
  })
}

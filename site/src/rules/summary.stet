// The lists and figures that a review comes down to.
import ./outcome { is_missed_safeguard, is_uncovered, is_valid_test, waiting_links }
import ./questions { Question, Verdict, findings, needs_work }
import ./review { Review }
import ./trace { Id, Link, lists }

// The items that need work, with requirements first and tests last.
pub fn rework_ids(review: Review) -> List<Id> {
  claim every id: Id {
    result.has(id) == needs_work(review.trace, review.verdicts, id)
  }

  review.trace.present_then_removed()
    .filter(id => needs_work(review.trace, review.verdicts, id))
    .sorted_by(id => Int(review.trace.item(id)?.kind else panic("every id has an item")))
}

pub fn reasons_for(review: Review, id: Str) -> List<Verdict> {
  claim every link, verdict in review.verdicts {
    result.has(verdict) == (link.target == id and verdict.ruling == :needs_work)
  }

  claim every verdict in result { review.verdicts.get(verdict.question.link) == verdict }

  findings(review.trace, review.verdicts, id)
}

// The edited items whose changes led to this question.
pub fn origins(question: Question) -> List<Id> {
  above = question.trail.map(step => step.source) + [question.source]
  Set.of(above.filter(wording => wording.is_changed()).map(wording => wording.id)).keys()
}

// How far one edit got: the items that it reached, those where it stopped, and those yet to be
// asked.
pub data Spread { reached: List<Id>, stopped_at: List<Id>, waiting: List<Id> }

fn targets(questions: [Question], origin: Str) -> List<Id> {
  Set.of(
    questions
      .filter(question => origins(question).has(origin))
      .map(question => question.link.target)
  ).keys()
}

pub fn spreads(review: Review) -> Map<Id, Spread> {
  verdicts = review.verdicts.values()
  flagged =
    verdicts.filter(verdict => verdict.ruling == :needs_work).map(verdict => verdict.question)
  passed =
    verdicts.filter(verdict => verdict.ruling == :unaffected).map(verdict => verdict.question)
  unasked = waiting_links(review.trace, review.verdicts).map(link => review.ask(link))
  Map.of(review.trace.ids().filter(id => review.trace.is_changed(id)), id => {
    (reached, waiting) = (targets(flagged, id), targets(unasked, id))
    stopped_at =
      targets(passed, id).filter(target => not reached.has(target) and not waiting.has(target))
    (id, Spread { reached, stopped_at, waiting })
  })
}

pub table Evidence | words: Str {
  valid            | "is valid"
  waiting          | "is waiting for a verdict"
  needs_work       | "needs work"
  unlinked         | "is no longer linked to it"
  removed          | "was removed"
}

// A safeguard, and what has become of each test that it has or had.
pub data Coverage { key id: Id, is_covered: Bool, tests: List<(Id, Evidence)> }

fn evidence(review: Review, link: Link) -> Evidence {
  if is_valid_test(review.trace, review.verdicts, link.source, link.target) { return :valid }
  if not review.trace.now.has(link.target) { return :removed }
  if not lists(review.trace.now, link) { return :unlinked }
  if review.status(link.target) == :needs_work { :needs_work } else { :waiting }
}

pub fn coverage(review: Review, safeguard: Str) -> Coverage {
  trace = review.trace
  tests = trace.ids().filter_map(id => {
    link = Link { source: safeguard, target: id }
    is_linked = lists(trace.now, link) or lists(trace.before, link)
    if is_linked and trace.item(id)?.kind == :test { (id, evidence(review, link)) } else { none }
  })

  Coverage { id: safeguard, is_covered: not is_uncovered(trace, review.verdicts, safeguard), tests }
}

pub fn Coverage.words(self) -> Text {
  if @tests.is_empty() { return "No test follows it." }
  @tests.map(((id, state)) => "{id} {state.words}.").join(" ")
}

// A removed safeguard counts until its loss is accepted.
pub fn safeguards(review: Review) -> List<Id> {
  review.trace.present_then_removed().filter(id => {
    review.trace.is_a(id, :safeguard) or is_missed_safeguard(review.trace, review.verdicts, id)
  })
}

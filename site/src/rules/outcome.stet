// Where each item stands, and whether the review can be completed.
import ./questions { Verdicts, is_asked, is_passed, is_waiting, needs_work }
import ./trace { Id, Link, Trace, lists }

pub table Status | label: Str {
  needs_work     | "Needs work"
  waiting        | "Waiting"
  cleared        | "Cleared"
  changed        | "Changed"
  removed        | "Removed"
  not_reached    | "Not reached"
}

pub fn status(trace: Trace, verdicts: Verdicts, remembered: Set<Link>, id: Str) -> Status {
  links = trace.links_into(id)
  if not trace.now.has(id) { return :removed }
  if needs_work(trace, verdicts, id) { return :needs_work }
  if links.any(link => is_waiting(trace, verdicts, remembered, link)) { return :waiting }
  if links.any(link => is_asked(trace, verdicts, remembered, link)) { return :cleared }
  if trace.is_changed(id) { :changed } else { :not_reached }
}

pub fn waiting_links(trace: Trace, verdicts: Verdicts, remembered: Set<Link>) -> List<Link> {
  claim every link: Link {
    result.has(link) == is_waiting(trace, verdicts, remembered, link)
  }

  trace.links().filter(link => is_waiting(trace, verdicts, remembered, link))
}

// A test is valid for a safeguard if it's still linked to it, and nothing has put it in doubt.
pub fn is_valid_test(
  trace: Trace,
  verdicts: Verdicts,
  remembered: Set<Link>,
  safeguard: Str,
  id: Str,
) -> Bool {
  trace.is_a(id, :test)
    and lists(trace.now, Link { source: safeguard, target: id })
    and status(trace, verdicts, remembered, id) is not (:needs_work | :waiting)
}

pub fn is_untested_safeguard(
  trace: Trace,
  verdicts: Verdicts,
  remembered: Set<Link>,
  id: Str,
) -> Bool {
  trace.is_a(id, :safeguard)
    and not trace.now.any((other, _) => is_valid_test(trace, verdicts, remembered, id, other))
}

// The safeguard was removed, and some link into it isn't ruled to accept that.
pub fn is_missed_safeguard(trace: Trace, verdicts: Verdicts, id: Str) -> Bool {
  trace.is_removed(id)
    and trace.before[id].kind == :safeguard
    and trace.links_into(id).any(link => not is_passed(verdicts, link))
}

pub fn is_uncovered(trace: Trace, verdicts: Verdicts, remembered: Set<Link>, id: Str) -> Bool {
  is_untested_safeguard(trace, verdicts, remembered, id) or is_missed_safeguard(trace, verdicts, id)
}

// This takes in every safeguard, whether or not a change came near it.
pub fn uncovered_safeguards(trace: Trace, verdicts: Verdicts, remembered: Set<Link>) -> List<Id> {
  claim every id: Id {
    result.has(id) == is_uncovered(trace, verdicts, remembered, id)
  }

  trace.present_then_removed().filter(id => is_uncovered(trace, verdicts, remembered, id))
}

// A review can be complete and have rework to do. That list is its result.
pub fn is_complete(trace: Trace, verdicts: Verdicts, remembered: Set<Link>) -> Bool {
  waiting_links(trace, verdicts, remembered).is_empty()
    and uncovered_safeguards(trace, verdicts, remembered).is_empty()
}

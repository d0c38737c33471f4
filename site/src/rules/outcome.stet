// Where each item stands, and whether the review can be completed.
import ./questions { Verdicts, is_open, is_passed, is_waiting, needs_work }
import ./trace { Id, Link, Trace, lists }

pub table Status | label: Str {
  needs_work     | "Needs work"
  waiting        | "Waiting"
  cleared        | "Cleared"
  changed        | "Changed"
  removed        | "Removed"
  not_reached    | "Not reached"
}

pub fn status(trace: Trace, verdicts: Verdicts, id: Str) -> Status {
  links = trace.links_into(id)
  if not trace.now.has(id) { return :removed }
  if needs_work(trace, verdicts, id) { return :needs_work }
  if links.any(link => is_waiting(trace, verdicts, link)) { return :waiting }
  if links.any(link => is_open(trace, verdicts, link)) { return :cleared }
  if trace.is_changed(id) { :changed } else { :not_reached }
}

pub fn waiting_links(trace: Trace, verdicts: Verdicts) -> List<Link> {
  claim every link: Link { result.has(link) == is_waiting(trace, verdicts, link) }

  trace.links().filter(link => is_waiting(trace, verdicts, link))
}

// A test is valid for a safeguard if it's still linked to it, and nothing has put it in doubt.
pub fn is_valid_test(trace: Trace, verdicts: Verdicts, safeguard: Str, id: Str) -> Bool {
  trace.is_a(id, :test)
    and lists(trace.now, Link { source: safeguard, target: id })
    and status(trace, verdicts, id) is not (:needs_work | :waiting)
}

pub fn is_untested_safeguard(trace: Trace, verdicts: Verdicts, id: Str) -> Bool {
  trace.is_a(id, :safeguard)
    and not trace.now.any((other, _) => is_valid_test(trace, verdicts, id, other))
}

// The safeguard was removed, and some link into it isn't ruled to accept that.
pub fn is_missed_safeguard(trace: Trace, verdicts: Verdicts, id: Str) -> Bool {
  trace.is_removed(id)
    and trace.before[id].kind == :safeguard
    and trace.links_into(id).any(link => not is_passed(verdicts, link))
}

pub fn is_uncovered(trace: Trace, verdicts: Verdicts, id: Str) -> Bool {
  is_untested_safeguard(trace, verdicts, id) or is_missed_safeguard(trace, verdicts, id)
}

// This takes in every safeguard, whether or not a change came near it.
pub fn uncovered_safeguards(trace: Trace, verdicts: Verdicts) -> List<Id> {
  claim every id: Id { result.has(id) == is_uncovered(trace, verdicts, id) }

  trace.present_then_removed().filter(id => is_uncovered(trace, verdicts, id))
}

// A review can be complete and have rework to do. That list is its result.
pub fn is_complete(trace: Trace, verdicts: Verdicts) -> Bool {
  waiting_links(trace, verdicts).is_empty() and uncovered_safeguards(trace, verdicts).is_empty()
}

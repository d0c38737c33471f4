// Lists what differs between two sets of items, for an import's preview and for the report.
import ./review { Review }
import ./trace { Id, Items, Link, Trace, Wording, keeps_kinds }

pub data Change { wording: Wording, linked: List<Id>, unlinked: List<Id> }

pub fn Change.verb(self) -> Str {
  if @wording.is_changed() { @wording.verb() } else { "relinked" }
}

pub fn changes(trace: Trace) -> List<Change> {
  trace.ids().filter_map(id => {
    // That an item was removed says all that there is to say of its links.
    links: List<Link> = if trace.is_removed(id) { [] } else { trace.links_into(id) }
    linked = links.filter(link => trace.link_state(link) == :added).map(link => link.source)
    unlinked = links.filter(link => trace.link_state(link) == :dropped).map(link => link.source)
    if not trace.is_changed(id) and linked.is_empty() and unlinked.is_empty() { return none }
    Change { wording: trace.wording(id), linked, unlinked }
  })
}

// What taking these items would do to the review, to tell the reviewer before she does it.
pub fn forecast(review: Review, items: Items) -> Text {
  require keeps_kinds(review.trace, items)

  var next = copy review
  next.revise(items)
  lapsed = next.lapses.size - review.lapses.size
  opened = next.waiting_links().count(link => not review.is_waiting(link))
  to_check =
    next.remembered.keys().count(link => next.is_to_check(link) and not review.is_to_check(link))
  var sentences = List<Text>()
  if lapsed > 0 {
    sentences.push("{lapsed.with_noun("verdict", "verdicts")} will lapse.")
  }

  if opened > 0 {
    sentences.push("{opened.with_noun("link", "links")} will join the queue.")
  }

  if to_check > 0 {
    sentences.push("{to_check.with_noun("finding", "findings")} will become To check.")
  }

  if review.signature != next.signature { sentences.push("The sign-off will be taken off.") }
  sentences.join(" ")
}

// Lists what differs between two sets of items, for an import's preview and for the report.
import ./trace { Id, Trace, Wording }

pub data Change { wording: Wording, linked: List<Id>, unlinked: List<Id> }

pub fn Change.verb(self) -> Str {
  if @wording.is_changed() { @wording.verb() } else { "relinked" }
}

pub fn changes(trace: Trace) -> List<Change> {
  trace.ids().filter_map(id => {
    links = trace.links_into(id)
    linked = links.filter(link => trace.link_state(link) == :added).map(link => link.source)
    unlinked = links.filter(link => trace.link_state(link) == :dropped).map(link => link.source)
    if not trace.is_changed(id) and linked.is_empty() and unlinked.is_empty() { return none }
    Change { wording: trace.wording(id), linked, unlinked }
  })
}

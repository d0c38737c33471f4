// The linked items, both as they were when the review began and as they are now.
import json { Json }

pub type Id = Text

pub table Kind | label: Str    | plural: Str {
  requirement  | "Requirement" | "Requirements"
  design       | "Design"      | "Designs"
  safeguard    | "Safeguard"   | "Safeguards"
  test         | "Test"        | "Tests"
}

// `follows` names the items that this one depends on, so a change travels from those to this.
pub data Item { kind: Kind, wording: Text, follows: List<Id> = [] }

pub type Items = Map<Id, Item>

// The target follows the source.
pub data Link { source: Id, target: Id }

pub type LinkState = kept | added | dropped

// An item's wording then and now. It has none before it's added, or after it's removed.
pub data Wording { id: Id, before: Text?, now: Text? }

pub data Trace { before: Items = Map(), now: Items = Map() }

pub Trace is Json
pub Link is Json
pub Wording is Json

// The order of an item's links means nothing.
pub fn Item.says_the_same_as(self, other: Item) -> Bool {
  @wording == other.wording and Set.of(@follows) == Set.of(other.follows)
}

pub fn Wording.is_changed(self) -> Bool { @before != @now }

pub fn Wording.is_removed(self) -> Bool { @now is none }

// What was done to an item that has changed.
pub fn Wording.verb(self) -> Str {
  if @before is none { "added" } else if @now is none { "removed" } else { "reworded" }
}

pub fn Trace.wording(self, id: Str) -> Wording {
  claim result.now == if @now.has(id) { some(@now[id].wording) } else { none }

  Wording { id, before: @before.get(id)?.wording, now: @now.get(id)?.wording }
}

// Whether the item was reworded, added or removed.
pub fn Trace.is_changed(self, id: Str) -> Bool {
  before = @before.get(id) else return @now.has(id)
  now = @now.get(id) else return true
  before.wording != now.wording
}

pub fn Trace.is_removed(self, id: Str) -> Bool { not @now.has(id) and @before.has(id) }

// The item as it is now, or else as it was before it was removed.
pub fn Trace.item(self, id: Str) -> read Item? {
  if @now.has(id) { @now.get(id) } else { @before.get(id) }
}

// Every item that there is or was, with the added ones last.
pub fn Trace.ids(self) -> List<Id> {
  @before.keys() + @now.keys().filter(id => not @before.has(id))
}

// The same items in the order that they have now, with the removed ones last.
pub fn Trace.present_then_removed(self) -> List<Id> {
  claim every id: Id { result.has(id) == (@now.has(id) or @before.has(id)) }

  @now.keys() + @before.keys().filter(id => not @now.has(id))
}

// Whether the item is still there, and is of this kind.
pub fn Trace.is_a(self, id: Str, kind: Kind) -> Bool {
  @now.get(id) is some(item) and item.kind == kind
}

pub fn keeps_kind(trace: Trace, id: Str, item: Item) -> Bool {
  if trace.now.has(id) { return item.kind == trace.now[id].kind }
  not trace.before.has(id) or item.kind == trace.before[id].kind
}

// Each of these items has the kind that it has now, or had before it was removed.
pub fn keeps_kinds(trace: Trace, items: Items) -> Bool {
  every id, item in items { keeps_kind(trace, id, item) }
}

pub fn lists(items: Items, link: Link) -> Bool {
  items.get(link.target) is some(item) and item.follows.has(link.source)
}

// A link that the review began with counts even once it's lost, so that nobody can get round its
// question by cutting it. One that was only added doesn't.
pub fn Trace.has_link(self, link: Link) -> Bool { lists(@now, link) or lists(@before, link) }

// The review began with this link, and it has been dropped, or its target has been removed.
pub fn Trace.is_lost(self, link: Link) -> Bool { not lists(@now, link) and lists(@before, link) }

pub fn Trace.link_state(self, link: Link) -> LinkState {
  if not lists(@now, link) { :dropped } else if lists(@before, link) { :kept } else { :added }
}

pub fn Trace.links_into(self, target: Str) -> List<Link> {
  claim every link: Link {
    result.has(link) == (link.target == target and @has_link(link))
  }

  item = @item(target) else return []
  var sources = copy item.follows
  if @before.get(target) is some(before) {
    sources.append(before.follows.filter(source => not item.follows.has(source)))
  }

  sources.map(source => Link { source, target })
}

pub fn Trace.links(self) -> List<Link> {
  claim every link: Link { result.has(link) == @has_link(link) }

  @present_then_removed().flat_map(target => @links_into(target))
}

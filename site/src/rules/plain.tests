// A plain model of README.md's rules, which calls none of the real code. It lapses verdicts by
// walking down the links as things happen, where the real code compares questions.
import ./edits { Others, Row }
import ./findings { State }
import ./outcome { Status }
import ./questions { Ruling }
import ./trace { Id, Item, Items, Kind, Link }

pub data Given { ruling: Ruling, reason: Text }

// A Needs work, with the lower item's wording then, and whether the link was there.
pub data NeedsWork { reason: Text, wording: Text?, was_linked: Bool }

pub data Model {
  began: Items,
  items: Items,
  standing: Map<Link, Given> = Map(),
  // The reason of each verdict that has gone, and whether it was taken back by hand.
  lapsed: List<(Text, Bool)> = [],
  is_signed: Bool = false,
  findings: Map<Link, List<NeedsWork>> = Map(),
  // For each verdict's reason, the items whose changes had led to it when it was given.
  origins: Map<Text, List<Id>> = Map(),
}

fn links_in(items: Items) -> List<Link> {
  items.keys().flat_map(target => items[target].follows.map(source => Link { source, target }))
}

pub fn Model.links(self) -> List<Link> { Set.of(links_in(@began) + links_in(@items)).keys() }

fn Model.is_edited(self, id: Str) -> Bool { @began.get(id)?.wording != @items.get(id)?.wording }

fn Model.is_a(self, id: Str, kind: Kind) -> Bool { @items.get(id)?.kind == kind }

// The links that are ruled to need work, and lead to this item.
pub fn Model.needs_work_against(self, id: Str) -> List<Link> {
  @standing.keys().filter(link => link.target == id and @standing[link].ruling == :needs_work)
}

// Those, and the ones that lead to them, all the way up.
pub fn Model.trail(self, id: Str) -> Set<Link> {
  Set.of(@needs_work_against(id).flat_map(link => @trail(link.source).keys() + [link]))
}

fn Model.is_opened_by_change(self, link: Link) -> Bool {
  if not links_in(@items).has(link) { return true }
  if @is_edited(link.source) or not @needs_work_against(link.source).is_empty() { return true }
  @is_a(link.source, :safeguard)
    and @is_a(link.target, :test)
    and (@is_edited(link.target) or not links_in(@began).has(link))
}

fn Model.has_moved_on(self, link: Link) -> Bool {
  latest = @findings[link].last() else panic("a finding has a reason")
  latest.wording != @items.get(link.target)?.wording
    or latest.was_linked != links_in(@items).has(link)
}

pub fn Model.state(self, link: Link) -> State? {
  if not @findings.has(link) { return none }
  if not @links().has(link) { return :taken_out }
  given = @standing.get(link) else return :to_check
  if given.ruling == :needs_work { return :open }
  if @has_moved_on(link) { :done } else { :not_needed }
}

// The verdict that's offered beside Needs work.
pub fn Model.passing(self, link: Link) -> Ruling {
  if not @findings.has(link) { return :unaffected }
  if @has_moved_on(link) { :done } else { :not_needed }
}

pub fn Model.waiting(self) -> List<Link> {
  @links()
    .filter(link => (@is_opened_by_change(link) or @findings.has(link)) and not @standing.has(link))
}

pub fn Model.status(self, id: Str) -> Status {
  if not @items.has(id) { return :removed }
  if not @needs_work_against(id).is_empty() { return :needs_work }
  if @waiting().any(link => link.target == id) { return :waiting }
  if @standing.any((link, _) => link.target == id) { return :cleared }
  if @is_edited(id) { :changed } else { :not_reached }
}

pub fn Model.is_reworked(self, id: Str) -> Bool {
  @status(id) == :cleared and @links().any(link => link.target == id and @state(link) == :done)
}

// The other items that this one's change has reached.
pub fn Model.reached(self, id: Id) -> Set<Id> {
  var reached = Set<Id>()
  for link, needs_work in @findings {
    if link.target == id or @state(link) is not some(:open | :to_check | :done) { continue }
    var reasons = needs_work.map(each => each.reason)
    if @standing.get(link) is some(given) { reasons.push(given.reason) }
    if reasons.any(reason => @origins[reason].has(id)) { reached.add(link.target) }
  }

  reached
}

// The item is edited, or has lost a link that's ruled to need work.
pub fn Model.is_spreading(self, id: Str) -> Bool {
  @is_edited(id) or @needs_work_against(id).any(link => not links_in(@items).has(link))
}

pub fn Model.uncovered(self) -> List<Id> {
  tested = links_in(@items)
    .filter(link => @is_a(link.target, :test))
    .filter(link => @status(link.target) is (:cleared | :not_reached))
    .map(link => link.source)
  missed = links_in(@began)
    .filter(link => not @items.has(link.target) and @began[link.target].kind == :safeguard)
    .filter(link => not @standing.has(link) or @standing[link].ruling == :needs_work)
    .map(link => link.target)
  @items.keys().filter(id => @is_a(id, :safeguard) and not tested.has(id)) + Set.of(missed).keys()
}

pub fn Model.is_complete(self) -> Bool { @waiting().is_empty() and @uncovered().is_empty() }

pub fn Model.forget(edit self, link: Link, is_by_hand: Bool = false) {
  given = @standing.swap_remove(link) else return
  @is_signed = false
  @lapsed.push((given.reason, is_by_hand))
  if given.ruling != :needs_work { return }
  if is_by_hand { _ = @findings[link].pop() }
  @findings.retain((_, needs_work) => not needs_work.is_empty())
  @forget_below(link.target)
}

fn Model.forget_below(edit self, id: Str) {
  for link in @standing.keys().filter(each => each.source == id) { @forget(link) }
}

pub fn Model.judge(edit self, link: Link, given: Given) {
  path = @trail(link.source).keys() + [link]
  @origins[given.reason] = path.map(step => step.source).filter(id => @is_edited(id))
    + path.filter(step => not links_in(@items).has(step)).map(step => step.target)
  @standing[link] = given
  if given.ruling != :needs_work { return }
  (wording, was_linked) = (@items.get(link.target)?.wording, links_in(@items).has(link))
  @findings.get_or_insert(link, []).push(NeedsWork { reason: given.reason, wording, was_linked })
  @forget_below(link.target)
}

// Rules each waiting link from the item Unaffected, unless it has a finding. Returns those links.
pub fn Model.pass_all(edit self, source: Str, reason: Str) -> List<Link> {
  links = @waiting().filter(link => link.source == source and not @findings.has(link))
  for link in links { @judge(link, Given { ruling: :unaffected, reason }) }
  links
}

fn Model.knows(self, id: Str) -> Bool { @items.has(id) or @began.has(id) }

fn Model.item(self, id: Str) -> Item? {
  if @items.has(id) { @items[id] } else { @began.get(id) }
}

// The model as it would be with these items, before any verdict has lapsed.
fn Model.with_items(self, items: Items) -> Model {
  var next = Model { ..self, items }
  for id, item in items {
    next.items[id].follows = item.follows.filter(source => next.knows(source))
  }

  next
}

fn Model.become(edit self, next: Model) {
  edited = (@items.keys() + next.items.keys()).filter(
    id => @items.get(id)?.wording != next.items.get(id)?.wording
  )
  (were, are) = (links_in(@items), links_in(next.items))
  relinked = (were + are).filter(link => were.has(link) != are.has(link))
  if not edited.is_empty() or not relinked.is_empty() { @is_signed = false }
  @items = next.items
  for link in @standing.keys() {
    if relinked.has(link) or edited.has(link.source) or edited.has(link.target) { @forget(link) }
  }
}

pub fn Model.remove(edit self, id: Str) {
  var items = copy @items
  _ = items.swap_remove(id)
  @become(@with_items(items))
}

// Whatever is left once the links from the top have been peeled off, over and over, is circular.
fn has_circle(links: [Link]) -> Bool {
  lower = links.filter(link => links.any(above => above.target == link.source))
  if lower.size == links.size { not links.is_empty() } else { has_circle(lower) }
}

// Returns false, and changes nothing, if the rows have to be refused.
pub fn Model.apply(edit self, rows: [Row], others: Others) -> Bool {
  var items = if others == :keep { copy @items } else { Items() }
  for row in rows {
    known = @item(row.id)
    kind = row.kind else known?.kind else return false
    if known is some(item) and item.kind != kind { return false }
    follows = row.follows else known?.follows else []
    items[row.id] = Item { kind, wording: row.wording, follows }
  }

  next = @with_items(items)
  is_sound = Set.of(rows.map(row => row.id)).size == rows.size
    and rows.all(row => (row.follows else []).all(source => next.knows(source)))
    and next.links()
      .all(link => next.item(link.source)?.kind != :test or next.item(link.target)?.kind == :test)
    and not has_circle(next.links())
  if is_sound { @become(next) }
  is_sound
}

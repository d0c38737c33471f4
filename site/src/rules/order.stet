// Puts items in order from the top of the trace down, which is the order of the queue.
import ./review { Review }
import ./trace { Id, Link, Trace }

// Each item's place in an order where it comes after all that it follows. An item that's in a
// circle of links, or below one, gets no place.
pub fn places(trace: Trace) -> Map<Id, Int> {
  ids = trace.ids()
  var unplaced_sources = Map.of(ids, id => (id, 0))
  var followers = Map<Id, List<Id>>()
  for link in trace.links() {
    if not unplaced_sources.has(link.source) { continue }
    unplaced_sources[link.target] += 1
    followers.get_or_insert(link.source, []).push(link.target)
  }

  var ready = Deque<Id>(), placed = Map<Id, Int>()
  for id in ids {
    if unplaced_sources[id] == 0 { ready.push_back(id) }
  }

  while ready.pop_front() is some(id) {
    placed[id] = placed.size
    for follower in followers.get_or_insert(id, []) {
      unplaced_sources[follower] -= 1
      if unplaced_sources[follower] == 0 { ready.push_back(follower) }
    }
  }

  placed
}

// Returns a circle of items in which each follows the next, with its first repeated at the end.
pub fn find_circle(trace: Trace) -> List<Id>? {
  placed = places(trace)
  var id = try trace.present_then_removed().first_where(each => not placed.has(each))
  var path = List<Id>()
  loop {
    if path.find(id) is some(start) { return path[start..] + [id] }
    path.push(id)
    above = trace.links_into(id)
        .first_where(link => trace.item(link.source) is not none and not placed.has(link.source))
      else panic("an item with no place follows another that has none")
    id = above.source
  }
}

// The links into an item come before the links out of it. Otherwise she'd judge a link, and then be
// asked again when a second change arrived above it.
pub fn queue(review: Review) -> List<Link> {
  claim is_permutation(result, review.waiting_links())

  placed = places(review.trace)
  review.waiting_links().sorted_by(link => placed.get(link.target) else placed.size)
}

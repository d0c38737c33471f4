// Where the reviewer is in the queue, and the reasons that she has typed but not yet given.
import ./desk
import ./rules/edits { tidy_wording }
import ./rules/findings { reason_to_give }
import ./rules/order
import ./rules/questions { Question, Ruling, Verdict }
import ./rules/review { Refusal, Review }
import ./rules/trace { Link }
import ./updates { Result }

var chosen: Link? = none
var postponed = List<Link>()
var drafts = Map<Link, Text>()

// Why the last verdict wasn't taken.
pub var refused: (Link, Refusal)? = none

// The waiting links, with those that she has put off at the end.
pub live queue: List<Link> = if desk.review is some(review) {
  order.queue(review).sorted_by(link => @postponed.find(link) else -1)
} else {
  []
}

pub live current: Link? = if @chosen is some(link) and @queue.has(link) {
  link
} else {
  @queue.first()
}

pub live has_drafts = @drafts.any((link, reason) => not reason.is_blank() and @queue.has(link))

pub fn choose(link: Link) { @chosen = link }

pub fn postpone(link: Link) {
  @postponed.retain(other => other != link)
  @postponed.push(link)
  @chosen = none
}

pub fn draft(link: Link) -> Text { @drafts.get(link) else "" }

pub fn set_draft(link: Link, reason: Str) {
  @drafts[link] = reason
  @refused = none
}

// Gives a verdict with the reason that she has typed. Returns false if it isn't given.
pub fn judge(seen: Question, latest_needs_work: Verdict?, ruling: Ruling) -> Bool {
  reason = reason_to_give(ruling, tidy_wording(draft(seen.link)), latest_needs_work)
  result = await updates.judge(seen, latest_needs_work, ruling, reason) catch refusal {
    @refused = (seen.link, refusal)
    return false
  }

  if result == :made { move_on(Set.of([seen.link])) }
  result == :made
}

// The links from this item that one press would rule Unaffected, in the queue's order.
pub fn passable(review: Review, source: Str) -> List<Link> {
  @queue.filter(link => link.source == source and review.is_passable(link))
}

pub fn pass_all(source: Str, seen: [Question], typed: Str) -> Result fails Refusal {
  result = await updates.pass_all(source, seen, tidy_wording(typed))
  if result == :made { move_on(Set.of(seen.map(question => question.link))) }
  result
}

fn move_on(judged: Set<Link>) {
  @refused = none
  @drafts.retain((link, _) => not judged.has(link))
  @postponed.retain(link => not judged.has(link))
  @chosen = none
}

// Another review may use the same IDs, and mustn't inherit these reasons.
pub fn start_over() {
  @chosen = none
  @postponed = []
  @drafts = Map()
  @refused = none
}

// A small trace for the rules' tests. Two requirements meet at D1, and T2 is S1's only test.
//
//     R1 ─┬─ D1 ─┬─ T1
//     R2 ─┘      └─ S1 ── T2
import ./questions { Ruling }
import ./review { Review }
import ./trace { Item, Items, Link }

pub fn small_items() -> Items {
  var items = Items()
  items["R1"] = Item { kind: :requirement, wording: "At most 25 mL" }
  items["R2"] = Item { kind: :requirement, wording: "Alarm in 30 s" }
  items["D1"] = Item { kind: :design, wording: "Dose screen", follows: ["R1", "R2"] }
  items["S1"] = Item { kind: :safeguard, wording: "Hard stop", follows: ["D1"] }
  items["T1"] = Item { kind: :test, wording: "Enter 26 mL", follows: ["D1"] }
  items["T2"] = Item { kind: :test, wording: "Force the motor", follows: ["S1"] }
  items
}

// The verdicts that a link with no finding can be given.
pub const first_rulings: List<Ruling> = [:unaffected, :needs_work]

pub fn link(source: Str, target: Str) -> Link { Link { source, target } }

pub fn arrows(links: [Link]) -> List<Text> { links.map(each => "{each.source}>{each.target}") }

// A review of the small trace in which these items have been reworded.
pub fn review_of(ids: [Str]) -> Review {
  var review = Review("Small", small_items())
  for id in ids { reword(edit review, id, "{id}, reworded") }
  review
}

pub fn reword(edit review: Review, id: Str, wording: Str) {
  var items = copy review.trace.now
  items[id].wording = wording
  review.revise(items)
}

pub fn relink(edit review: Review, id: Str, take follows: List<Text>) {
  var items = copy review.trace.now
  items[id].follows = follows
  review.revise(items)
}

pub fn remove(edit review: Review, id: Str) {
  var items = copy review.trace.now
  items.retain((other, _) => other != id)
  review.revise(items)
}

pub fn rule(edit review: Review, source: Str, target: Str, ruling: Ruling) {
  (question, latest_needs_work) =
    (review.ask(link(source, target)), review.latest_needs_work(link(source, target)))
  review.judge(question, ruling, "Because of {source}", Clock.now(), latest_needs_work)
}

import ./fixtures { first_rulings, link, relink, remove, review_of, reword, rule, small_items }
import ./review { Refusal, Review, Signature }
import ./trace { Item }

fn uncovered(review: Review) -> List<Text> { review.uncovered_safeguards() }

fn sign(edit review: Review) {
  review.sign(copy review, Signature { name: "Ines", at: Clock.now() })
}

test "an item is cleared only when both changes that link to it are judged" {
  var review = review_of(["R1", "R2"])
  rule(edit review, "R1", "D1", :unaffected)
  expect review.status("D1") == :waiting
  rule(edit review, "R2", "D1", :unaffected)
  expect ["R1", "D1", "T1"].map(id => review.status(id)) == [:changed, :cleared, :not_reached]
}

test "one verdict of needs work outweighs one of unaffected" {
  var review = review_of(["R1", "R2"])
  rule(edit review, "R1", "D1", :needs_work)
  rule(edit review, "R2", "D1", :unaffected)
  expect review.status("D1") == :needs_work
}

test "a safeguard blocks completion until its test is reworked and judged again" {
  var review = review_of(["S1"])
  expect uncovered(review) == ["S1"]
  rule(edit review, "S1", "T2", :needs_work)
  expect sign(edit review) fails Refusal.incomplete
  reword(edit review, "T2", "Force the motor harder")
  expect sign(edit review) fails Refusal.incomplete
  rule(edit review, "S1", "T2", :done)
  sign(edit review)
}

test "removing or unlinking a safeguard's only test blocks completion" (is_removed: Bool) {
  var review = review_of([])
  if is_removed { remove(edit review, "T2") } else { relink(edit review, "T2", []) }
  expect uncovered(review) == ["S1"]
  expect sign(edit review) fails Refusal.incomplete
}

test "a safeguard that never had a test blocks, though no change came near it" {
  var items = small_items()
  items["T2"].kind = :design
  expect uncovered(Review("No test", items)) == ["S1"]
}

test "a test that needs work for another item's sake isn't valid for its safeguard" {
  var items = small_items()
  items["T2"].follows.push("R1")
  var review = Review("Shared test", items)
  reword(edit review, "R1", "At most 5 mL")
  rule(edit review, "R1", "T2", :needs_work)
  expect uncovered(review) == ["S1"]
}

test "a newly linked test counts once it's judged, and one valid test is enough" {
  var review = review_of(["S1"])
  rule(edit review, "S1", "T2", :needs_work)
  relink(edit review, "T1", ["D1", "S1"])
  expect uncovered(review) == ["S1"]
  rule(edit review, "S1", "T1", :unaffected)
  expect uncovered(review).is_empty()
}

test "any change after signing takes the signature off" (is_withdrawn: Bool) {
  var review = review_of(["R1"])
  expect sign(edit review) fails Refusal.incomplete
  rule(edit review, "R1", "D1", :unaffected)
  sign(edit review)
  reword(edit review, "T1", "Enter 26 mL")
  expect review.signature is not none

  if is_withdrawn { review.withdraw(link("R1", "D1")) } else { reword(edit review, "T1", "New") }
  expect review.signature is none
}

test "a removed safeguard blocks until every link into it is ruled unaffected" {
  var items = small_items()
  items["S1"].follows.push("R1")
  var review = Review("Two links in", items)
  remove(edit review, "S1")
  (first, second) = (each(first_rulings), each(first_rulings))
  rule(edit review, "D1", "S1", first)
  expect uncovered(review) == ["S1"]
  rule(edit review, "R1", "S1", second)
  rule(edit review, "S1", "T2", :unaffected)
  expect review.status("S1") == :removed
  expect review.is_complete() == (first == :unaffected and second == :unaffected)
}

test "an item with no links is removed with no verdict, even if it's a safeguard" {
  var items = small_items()
  items["S2"] = Item { kind: :safeguard, wording: "Never linked" }
  var review = Review("Unlinked", items)
  remove(edit review, "S2")
  sign(edit review)
}

import tasks
import ./fixtures { link, relink, remove, review_of, reword, rule, small_items }
import ./trace { Item }

test "each edit's spread counts only the verdicts that it led to" {
  var review = review_of(["R1", "R2"])
  rule(edit review, "R1", "D1", :needs_work)
  rule(edit review, "R2", "D1", :unaffected)
  rule(edit review, "D1", "T1", :unaffected)
  rule(edit review, "D1", "S1", :needs_work)
  expect spreads(review)["R1"]
    == Spread { reached: ["D1", "S1"], stopped_at: ["T1"], waiting: ["T2"] }
  expect spreads(review)["R2"] == Spread { reached: [], stopped_at: ["D1"], waiting: [] }
  expect rework_ids(review) == ["D1", "S1"]
  expect review.needs_work_against("D1").map(verdict => verdict.reason) == ["Because of R1"]
}

test "a safeguard's coverage says what became of its test" {
  var review = review_of([])
  expect coverage(review, "S1") == Coverage { id: "S1", is_covered: true, tests: [("T2", :valid)] }
  review = review_of(["S1"])
  expect coverage(review, "S1").words() == "T2 is waiting for a verdict."
  rule(edit review, "S1", "T2", :needs_work)
  expect coverage(review, "S1").words() == "T2 needs work."
  relink(edit review, "T2", [])
  expect coverage(review, "S1").words() == "T2 is no longer linked to it."
  remove(edit review, "T2")
  expect coverage(review, "S1")
    == Coverage { id: "S1", is_covered: false, tests: [("T2", :removed)] }
}

test "the rework list goes by kind, and not by the order of the rows" {
  var items = small_items()
  items["D2"] = Item { kind: :design, wording: "Listed last", follows: ["D1"] }
  var review = Review("Late design", items)
  reword(edit review, "D1", "New screen")
  for id in ["T1", "D2"] { rule(edit review, "D1", id, :needs_work) }
  expect rework_ids(review) == ["D2", "T1"]
}

test "a lapsed verdict came from the edits that it saw, and not from later ones" {
  var review = review_of(["R1"])
  was_dropped = each(false, true)
  if was_dropped { relink(edit review, "D1", ["R2"]) }
  rule(edit review, "R1", "D1", :needs_work)
  rule(edit review, "D1", "S1", :needs_work)
  lower = copy review.verdicts[link("D1", "S1")]

  _ = tasks.sleep(1m)
  relink(edit review, "D1", if was_dropped { ["R1", "R2"] } else { ["R2"] })
  reword(edit review, "D1", "New screen")
  rule(edit review, "R1", "D1", :needs_work)
  expected: List<Id> = if was_dropped { ["R1", "D1"] } else { ["R1"] }
  expect origins(review, lower) == expected
}

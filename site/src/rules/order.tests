import ./fixtures { arrows, relink, remove, review_of, rule, small_items }
import ./review { Review }

test "the links into an item are asked before those out of it" {
  var review = review_of(["S1", "D1", "R2"])
  expect arrows(queue(review)) == ["R2>D1", "D1>S1", "D1>T1", "S1>T2"]
  rule(edit review, "D1", "S1", :unaffected)
  expect arrows(queue(review)) == ["R2>D1", "D1>T1", "S1>T2"]
}

test "a circle is found, without the items that only hang from it" {
  var review = review_of([])
  expect find_circle(review.trace) is none
  relink(edit review, "R1", ["T1"])
  relink(edit review, "R2", ["R2"])
  expect find_circle(review.trace) == ["R1", "T1", "D1", "R1"]

  review = review_of([])
  relink(edit review, "R1", ["R2"])
  relink(edit review, "R2", ["R2"])
  expect find_circle(review.trace) == ["R2", "R2"]
}

test "a circle can run through removed items, or be made of nothing else" {
  var review = review_of([])
  remove(edit review, "D1")
  relink(edit review, "R1", ["S1"])
  expect find_circle(review.trace) == ["R1", "S1", "D1", "R1"]

  var items = small_items()
  items["T1"].follows = ["T1"]
  review = Review("Circular", items)
  remove(edit review, "T1")
  expect find_circle(review.trace) == ["T1", "T1"]
}

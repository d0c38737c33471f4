import ./fixtures { link, relink, review_of, reword, rule }

test "an item that has only lost a link is listed" {
  var review = review_of([])
  relink(edit review, "D1", ["R2"])
  listed = changes(review.trace)
  expect listed.map(change => change.wording.id) == ["D1"] and listed[0].unlinked == ["R1"]
}

test "a forecast doesn't count the verdicts that have lapsed already" {
  var review = review_of(["R1"])
  rule(edit review, "R1", "D1", :needs_work)
  review.withdraw(link("R1", "D1"))
  rule(edit review, "R1", "D1", :unaffected)
  var next = copy review
  reword(edit next, "D1", "New screen")
  expect forecast(review, review.trace.now) == ""
  expect forecast(review, next.trace.now) == "1 verdict will lapse. 3 links will join the queue."
}

test "a forecast counts a finding that comes back, and not one that's to check already" {
  var review = review_of(["R1"])
  rule(edit review, "R1", "D1", :needs_work)
  relink(edit review, "T1", ["D1", "R1"])
  rule(edit review, "R1", "T1", :needs_work)
  reword(edit review, "R1", "At most 5 mL")
  linked = copy review.trace.now
  relink(edit review, "T1", ["D1"])
  expect forecast(review, linked) == "1 link will join the queue. 1 finding will become To check."
}

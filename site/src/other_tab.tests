import messages
import ./rules/fixtures { link, review_of, reword, rule, small_items }
import ./rules/review { Signature }

test "the warning names each unheard verdict, edit and sign-off" with Intl = messages.English {} {
  var was = review_of(["R1", "R2"])
  rule(edit was, "R1", "D1", :unaffected)
  var now = copy was
  rule(edit now, "R2", "D1", :unaffected)
  now.sign(copy now, Signature { name: "Ines", at: Clock.now() })
  expect unheard_changes(was, now) == "the verdict on R2 → D1 and the sign-off by Ines"
  now.withdraw(link("R1", "D1"))
  reword(edit now, "R2", "Alarm in 5 s")
  expect unheard_changes(was, now)
    == "the verdict on R2 → D1, the taking back of R1 → D1, and the change to R2"
  expect unheard_changes(review_of([]), review_of(["R1", "R2", "D1", "S1"])) == "4 changed items"
  expect unheard_changes(each(none, some(Review("Other", small_items()))), was)
    == "the review “Small”, with 1 verdict"
}

import ./fixtures { arrows, first_rulings, link, relink, review_of, reword, rule }

// R1's change has been followed to the bottom.
fn followed() -> Review {
  var review = review_of(["R1"])
  rule(edit review, "R1", "D1", :needs_work)
  rule(edit review, "D1", "T1", :unaffected)
  rule(edit review, "D1", "S1", :needs_work)
  rule(edit review, "S1", "T2", :unaffected)
  review
}

fn standing(review: Review) -> List<Text> { arrows(review.verdicts.keys()) }

fn causes(review: Review) -> List<Text> { review.lapses.map(lapse => lapse.cause.words()) }

test "rewording a target lapses its verdict, and no other" {
  var review = followed()
  reword(edit review, "T1", "Enter 21 mL")
  expect standing(review) == ["R1>D1", "D1>S1", "S1>T2"]
  expect causes(review) == ["T1 changed"] and review.is_waiting(link("D1", "T1"))
}

test "rewording the edit again lapses every verdict that showed it" {
  var review = followed()
  reword(edit review, "R1", "At most 5 mL")
  expect standing(review).is_empty() and causes(review) == List.filled(4, Text("R1 changed"))
}

test "a lapsed verdict doesn't come back with its wording" {
  var review = followed()
  reword(edit review, "T1", "Enter 21 mL")
  reword(edit review, "T1", "Enter 26 mL")
  expect review.is_waiting(link("D1", "T1"))
}

test "a second change that reaches an item reopens the links below it" {
  ruling = each(first_rulings)
  var review = followed()
  reword(edit review, "R2", "Alarm in 10 s")
  expect standing(review).size == 4
  rule(edit review, "R2", "D1", ruling)
  expect standing(review).size == if ruling == :needs_work { 2 } else { 5 }
  expect review.is_waiting(link("D1", "T1")) == (ruling == :needs_work)
}

test "taking a verdict back takes those that rested on it" {
  var review = followed()
  review.withdraw(link("D1", "S1"))
  review.withdraw(link("D1", "S1"))
  expect standing(review) == ["R1>D1", "D1>T1"]
  expect causes(review) == ["you took it back", "a verdict above it changed"]
}

test "dropping a link lapses its verdict, and it's asked again" {
  var review = followed()
  relink(edit review, "T1", [])
  expect causes(review) == ["the link changed"] and review.is_waiting(link("D1", "T1"))
}

test "a link that's added and then dropped leaves nothing to judge, but its verdict is recorded" {
  var review = review_of(["R1"])
  rule(edit review, "R1", "D1", :unaffected)
  relink(edit review, "S1", ["D1", "R1"])
  rule(edit review, "R1", "S1", :needs_work)
  relink(edit review, "S1", ["D1"])
  expect review.status("S1") == :not_reached and review.is_complete()
  expect causes(review) == ["the link changed"] and review.lapses[0].verdict.ruling == :needs_work
}

test "a link that's asked a third time shows its second verdict" {
  var review = review_of(["R1"])
  rule(edit review, "R1", "D1", :unaffected)
  reword(edit review, "D1", "New screen")
  rule(edit review, "R1", "D1", :needs_work)
  reword(edit review, "R1", "At most 5 mL")
  expect review.latest_lapse(link("R1", "D1"))?.verdict.ruling == :needs_work
}

test "a verdict is refused on wording that has since changed, a second time, or with no reason" {
  var review = review_of(["R1"])
  stale = review.ask(link("R1", "D1"))
  reword(edit review, "R1", "At most 5 mL")
  expect review.judge(stale, :unaffected, "", Clock.now()) fails Refusal.out_of_date

  fresh = review.ask(link("R1", "D1"))
  expect review.judge(fresh, :needs_work, " \n\u{a0}", Clock.now()) fails Refusal.no_reason
  review.judge(fresh, :unaffected, "", Clock.now())
  expect review.judge(fresh, :needs_work, "Twice", Clock.now()) fails Refusal.out_of_date
  expect rule(edit review, "D1", "T1", :unaffected) fails Refusal.out_of_date
}

// D1 needs work, so its links to S1 and T1 wait. These are their questions.
fn at_the_fork() -> (Review, List<Question>) {
  var review = review_of(["R1"])
  rule(edit review, "R1", "D1", :needs_work)
  seen = [review.ask(link("D1", "S1")), review.ask(link("D1", "T1"))]
  (review, seen)
}

test "passing links in one go is the same as passing each on its card" {
  (start, seen) = at_the_fork()
  var together = copy start, apart = copy start
  now = Clock.now()
  together.pass_all("D1", seen, "Same screen", now)
  for question in seen { apart.judge(question, :unaffected, "Same screen", now) }
  expect together == apart and together.is_complete()
}

type Overtaking = reworded | reworded_above | passed | needs_work | found | closed

test "passing links in one go gives no verdict if any of them has been overtaken" {
  (start, seen) = at_the_fork()
  var review = copy start
  match each(Overtaking.all) {
    :reworded => reword(edit review, "T1", "Enter 21 mL")
    :reworded_above => reword(edit review, "R1", "At most 5 mL")
    :passed => rule(edit review, "D1", "T1", :unaffected)
    :needs_work => rule(edit review, "D1", "T1", :needs_work)
    :closed => review.withdraw(link("R1", "D1"))
    :found => {
      rule(edit review, "D1", "T1", :needs_work)
      for wording in ["Enter 21 mL", "Enter 26 mL"] { reword(edit review, "T1", wording) }
      expect review.ask(link("D1", "T1")) == seen[1]
    }
  }

  was = copy review
  expect review.pass_all("D1", seen, "", Clock.now()) fails Refusal.overtaken
  expect review == was
}

test "a saved review reads back, unless its wording was changed under a verdict" {
  saved = json.encode(followed())
  expect json.try_decode<Review>(saved) == followed()
  tampered = saved.replace(`"wording":"R1, reworded"`, `"wording":"At most 500 mL"`)
  expect tampered != saved and json.try_decode<Review>(tampered) is none
}

import ./fixtures { link, relink, remove, review_of, reword, rule }
import ./review { Refusal, Review }

fn state(review: Review, source: Str, target: Str) -> State? {
  review.finding(link(source, target))?.state
}

// R1's change is ruled to need work at D1, and then at S1.
fn with_two_findings() -> Review {
  var review = review_of(["R1"])
  rule(edit review, "R1", "D1", :needs_work)
  rule(edit review, "D1", "S1", :needs_work)
  review
}

test "a finding is open while its verdict stands, and to check once that lapses" {
  var review = with_two_findings()
  rule(edit review, "D1", "T1", :unaffected)
  expect state(review, "R1", "D1") == :open and state(review, "D1", "T1") is none
  reword(edit review, "D1", "New screen")
  expect state(review, "R1", "D1") == :to_check and state(review, "D1", "S1") == :to_check
  expect state(review, "D1", "T1") is none
}

test "a Needs work that's taken back leaves no finding, but those beneath it stay" {
  var review = with_two_findings()
  review.withdraw(link("R1", "D1"))
  expect state(review, "R1", "D1") is none and state(review, "D1", "S1") == :to_check
}

type Work = reworded | removed | unlinked | put_back | other_link | source_reworded

test "only a difference in the lower item or the link closes a finding as Done" {
  var review = with_two_findings()
  work = each(Work.all)
  reword(edit review, "R1", "At most 5 mL")
  match work {
    :reworded | :put_back => reword(edit review, "D1", "New screen")
    :removed => remove(edit review, "D1")
    :unlinked => relink(edit review, "D1", ["R2"])
    :other_link => relink(edit review, "D1", ["R1"])
    :source_reworded => {}
  }

  if work == :put_back { reword(edit review, "D1", "Dose screen") }
  (offered, other): (Ruling, Ruling) = if work is (:reworded | :removed | :unlinked) {
    (:done, :not_needed)
  } else {
    (:not_needed, :done)
  }

  expect rule(edit review, "R1", "D1", other) fails Refusal.out_of_date
  expect rule(edit review, "R1", "D1", :unaffected) fails Refusal.out_of_date
  rule(edit review, "R1", "D1", offered)
  expect state(review, "R1", "D1")?.label == offered.label
}

test "work is measured from the latest Needs work, and not from the first" {
  var review = with_two_findings()
  reword(edit review, "D1", "New screen")
  rule(edit review, "R1", "D1", :needs_work)
  reword(edit review, "R1", "At most 5 mL")
  rule(edit review, "R1", "D1", :not_needed)
  expect state(review, "R1", "D1") == :not_needed
}

test "a finding on an added link is taken out with it, and to check when it returns" {
  var review = review_of(["R1"])
  relink(edit review, "S1", ["D1", "R1"])
  rule(edit review, "R1", "S1", :needs_work)
  relink(edit review, "S1", ["D1"])
  expect state(review, "R1", "S1") == :taken_out
  relink(edit review, "S1", ["D1", "R1"])
  expect state(review, "R1", "S1") == :to_check
}

test "a verdict is refused if the finding on its card has changed, though the wording hasn't" {
  var review = with_two_findings()
  reword(edit review, "D1", "New screen")
  (seen, latest_needs_work) =
    (review.ask(link("R1", "D1")), review.latest_needs_work(link("R1", "D1")))
  reword(edit review, "D1", "Newer screen")
  rule(edit review, "R1", "D1", :needs_work)
  reword(edit review, "D1", "New screen")
  expect review.ask(link("R1", "D1")) == seen
  expect review.judge(seen, :done, "", Clock.now(), latest_needs_work) fails Refusal.out_of_date
}

test "a card says each thing that has been done since the latest Needs work" {
  var review = with_two_findings()
  before = review.ask(link("R1", "D1"))
  relink(edit review, "D1", ["R2"])
  unlinked = review.ask(link("R1", "D1"))
  reword(edit review, "D1", "New screen")
  both = review.ask(link("R1", "D1"))
  remove(edit review, "D1")
  removed = review.ask(link("R1", "D1"))

  expect work_since(before, before) == "Nothing has changed in D1 since then."
  expect work_since(before, unlinked) == "Its link from R1 has been dropped."
  expect work_since(unlinked, both) == "D1 has been reworded since then."
  expect work_since(both, before) == "D1 has been reworded since then. Its link from R1 is back."
  expect work_since(before, removed) == "D1 has been removed since then."
  expect work_since(removed, unlinked) == "D1 is back."
}

test "a finding to check opens no other link, until it's ruled to need work still" {
  var review = with_two_findings()
  reword(edit review, "R1", "At most 25 mL")
  expect review.waiting_links() == [link("R1", "D1"), link("D1", "S1")]
  expect review.status("S1") == :waiting and not review.is_complete()
  rule(edit review, "D1", "S1", :needs_work)
  expect review.waiting_links() == [link("R1", "D1"), link("S1", "T2")]
}

import ./fixtures { link, relink, review_of, rule, small_items }
import ./golden_files { after_a_rewording, first_release, over_a_finding, over_a_removal }
import ./review { Signature }

// A verdict is read only if its card would be put the same way today. So a change to what's on a
// card, or to its order, would leave the reviews that people have kept unreadable.
test "a review that the first release saved still opens, with its verdicts and its signature" {
  review = read_review(first_release) else panic("it was refused")
  expect review.verdicts.size == 5 and review.lapses.size == 1 and review.signature?.name == "Ines"
}

test "an older review loses its signature only if a lost link now waits" {
  unsigned = read_review(over_a_removal) else panic("it was refused")
  expect unsigned.signature is none and unsigned.outdated_signature?.name == "Ines"
  expect read_review(write_review(unsigned)) == unsigned

  signed = read_review(after_a_rewording) else panic("it was refused")
  expect signed.signature?.name == "Ines" and signed.outdated_signature is none
  expect signed.verdicts.size == 1
}

test "an older review keeps its verdicts and its record when it loses its signature" {
  was = read_review(first_release) else panic("it was refused")
  extra = `"T9":{"kind":"test","wording":"Since removed","follows":["R1"]},`
  review = read_review(first_release.replace(`"before":{`, `"before":{` + extra))
    else panic("it was refused")
  expect review.signature is none and review.is_waiting(link("R1", "T9"))
  expect review.verdicts == was.verdicts and review.lapses == was.lapses
}

test "an older review is refused if it was altered, or its links now make a circle" {
  expect read_review(after_a_rewording.replace(`"wording":"The screen`, `"wording":"A screen`))
    is none
  expect read_review(after_a_rewording.replace(`"verdicts"`, `"verdicts":[],"cut"`)) is none

  // SG-1 was removed, so the link from DES-1 into it didn't count.
  expect read_review(over_a_removal.replace(`["REQ-1"]}}}`, `["REQ-1","SG-1"]}}}`)) is none
}

test "a review that's saved today can't be signed over a lost link by hand" {
  saved = write_review(read_review(over_a_removal) else panic("it was refused"))
  expect read_review(saved.replace("outdated_signature", "signature")) is none
}

test "a signed review reads back, but not once a verdict is cut from under its signature" {
  var review = review_of(["R1"])
  unsigned = write_review(review)
  rule(edit review, "R1", "D1", :unaffected)
  review.sign(copy review, Signature { name: "Ines", at: Clock.now() })
  expect read_review(write_review(review)) == review

  forged = `{"signature":{"name":"Ines","at":"2027-01-01T00:00:00Z"},` + unsigned[1..]
  expect read_review(unsigned) is not none and read_review(forged) is none
  expect read_review(forged.replace("R1, reworded", "At most 25 mL")) is not none
}

test "links that repeat, lead nowhere or run in a circle are refused in a file" {
  broken: List<List<Text>> = [["T1"], ["R9"], ["R2", "R2"]]
  for follows in broken {
    var review = review_of([])
    relink(edit review, "R1", follows)
    expect read_review(write_review(review)) is none
  }
}

test "a file is refused for a link to nothing among the items that its review began with" {
  var items = small_items()
  items["R1"].follows = ["R9"]
  var review = Review("Broken", items)
  review.revise(small_items())
  expect read_review(write_review(review)) is none
}

test "a safeguard can't become a design in a file" {
  saved = write_review(review_of(["S1"]))
  forged =
    saved.replace(`"safeguard","wording":"S1, reworded"`, `"design","wording":"S1, reworded"`)
  expect forged != saved and read_review(saved) is not none and read_review(forged) is none
}

test "an older review gets its findings from its record, and keeps its verdicts as they were" {
  review = read_review(over_a_finding) else panic("it was refused")
  links = [link("REQ-1", "DES-1"), link("DES-1", "SG-1"), link("SG-1", "TST-1")]
  expect links.filter_map(each => review.finding(each)?.state) == [:done, :not_needed, :to_check]
  expect review.verdicts.map((_, verdict) => (verdict.ruling.label, verdict.reason))
    == [("Unaffected", ""), ("Unaffected", "")]
  expect review.lapses.size == 3 and review.signature is none and review.oversight == :finding
  expect read_review(write_review(review)) == review

  signed = read_review(first_release) else panic("it was refused")
  expect signed.finding(link("D1", "T1"))?.state == :done and signed.oversight is none
}

test "a Needs work that was taken back in an older review is no finding" {
  taken_back = over_a_finding.replace(`"cause":{"reworded":"DES-1"}}],`, `"cause":"withdrawn"}],`)
  review = read_review(taken_back) else panic("it was refused")
  expect review.finding(link("SG-1", "TST-1")) is none and review.signature?.name == "Ines"
}

test "a review that's saved today can't be signed over a finding by hand" {
  saved = write_review(read_review(over_a_finding) else panic("it was refused"))
  signed = saved.replace("outdated_signature", "signature")
  forgotten = signed.replace(`,{"source":"SG-1","target":"TST-1"}]`, "]")
  expect forgotten != signed and read_review(signed) is none and read_review(forgotten) is none
}

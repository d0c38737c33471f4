import ./fixtures { relink, review_of, rule, small_items }
import ./review { Signature }

const first_release: Str = embed "golden/first_release.review.json"

// A verdict is read only if its card would be put the same way today. So a change to what's on a
// card, or to its order, would leave the reviews that people have kept unreadable.
test "a review that the first release saved still opens, with its verdicts and its signature" {
  review = read_review(first_release) else panic("it was refused")
  expect review.verdicts.size == 5 and review.lapses.size == 1 and review.signature?.name == "Ines"
}

test "a signed review reads back, but not once a verdict is cut from under its signature" {
  var review = review_of(["R1"])
  unsigned = write_review(review)
  rule(edit review, "R1", "D1", :unaffected)
  review.sign(copy review, Signature { name: "Ines", at: Clock.now() })
  expect read_review(write_review(review)) == review

  forged = `{"signature":{"name":"Ines","at":"2027-01-01T00:00:00Z"},` + unsigned[1..]
  expect read_review(unsigned) is not none and read_review(forged) is none
  expect read_review(forged.replace("R1, reworded", "At most 25 mL")) is not none
}

test "links that repeat, lead nowhere or run in a circle are refused in a file" {
  broken: List<List<Text>> = [["T1"], ["R9"], ["R2", "R2"]]
  for follows in broken {
    var review = review_of([])
    relink(edit review, "R1", follows)
    expect read_review(write_review(review)) is none
  }
}

test "so is a link to nothing among the items that the review began with" {
  var items = small_items()
  items["R1"].follows = ["R9"]
  var review = Review("Broken", items)
  review.revise(small_items())
  expect read_review(write_review(review)) is none
}

test "a safeguard can't become a design in a file" {
  saved = write_review(review_of(["S1"]))
  forged =
    saved.replace(`"safeguard","wording":"S1, reworded"`, `"design","wording":"S1, reworded"`)
  expect forged != saved and read_review(saved) is not none and read_review(forged) is none
}

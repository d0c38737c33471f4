import csv
import ./fixtures { link, relink, review_of, reword, rule }
import ./questions { Ruling }

test "the downloaded record has every verdict on a link, however each of them went" {
  var review = review_of(["R1"])
  rule(edit review, "R1", "D1", :unaffected)
  review.withdraw(link("R1", "D1"))
  rule(edit review, "R1", "D1", :needs_work)
  rule(edit review, "D1", "T1", :unaffected)
  relink(edit review, "D1", ["R2"])
  rule(edit review, "R1", "D1", :needs_work)
  reword(edit review, "D1", "New screen")
  rule(edit review, "R1", "D1", :done)

  rows = csv.rows(verdicts_csv(review), ',')
  expect rows[1..].map(row => [row[1], row[2], row[3], row[5], row[8]].join(" | ")) == [
    "R1 | D1 | Unaffected | Lapsed because you took it back | Dose screen",
    "R1 | D1 | Needs work | Lapsed because the link changed | Dose screen",
    "D1 | T1 | Unaffected | Lapsed because a verdict above it changed | Enter 26 mL",
    "R1 | D1 | Needs work | Lapsed because D1 changed | Dose screen",
    "R1 | D1 | Done | Stands | New screen",
  ]
}

test "a lapsed verdict is downloaded with its own time and wording, and not today's" {
  var review = review_of(["R1"])
  review.judge(review.ask(link("R1", "D1")), :needs_work, "Lower it", Moment.from_ms(86_400_000))
  reword(edit review, "R1", "At most 5 mL")
  reword(edit review, "D1", "New screen")
  expect csv.rows(verdicts_csv(review), ',')[1] == [
    "1970-01-02T00:00:00.000Z", "R1", "D1", "Needs work", "Lower it", "Lapsed because R1 changed",
    "At most 25 mL", "R1, reworded", "Dose screen", "Dose screen", "",
  ]
}

test "a finding is downloaded with each reason and its time, and its first and present wording" {
  var review = review_of(["R1"])
  on = link("R1", "D1")
  steps: List<(Ruling, Text)> = [(:needs_work, "Lower it"), (:needs_work, "More"), (:done, "Seen")]
  for day, (ruling, reason) in steps {
    reword(edit review, "D1", "Screen {day}")
    review.judge(
      review.ask(on),
      ruling,
      reason,
      Moment.from_ms(day * 86_400_000),
      review.latest_needs_work(on),
    )
  }

  expect csv.rows(findings_csv(review), ',')[1..] == [
    [
      "R1",
      "D1",
      "Done",
      "1970-01-01T00:00:00.000Z Lower it\n1970-01-02T00:00:00.000Z More",
      "Screen 0",
      "Screen 2",
      "Done",
      "Seen",
      "1970-01-03T00:00:00.000Z",
    ],
  ]
}

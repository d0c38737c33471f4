import ./changes { changes }
import ./fixtures { review_of, rule, small_items }

fn small() -> Trace { Trace { before: small_items(), now: small_items() } }

fn complaints(rows: [Row]) -> List<Text> {
  propose(small(), rows).problems.map(each => each.words())
}

fn summary(items: Items) -> List<Text> {
  changes(Trace { before: small_items(), now: items }).map(
    change => "{change.wording.id} {change.verb()} +{change.linked.join(",")} -{change.unlinked.join(",")}"
  )
}

test "a row changes just what it gives" {
  proposal = propose(small(), [
    Row { id: "D1", wording: "New screen" },
    Row { id: "T1", wording: "Enter 26 mL", follows: ["R1"] },
    Row { id: "TC-9", wording: "New test", follows: ["S1"] },
  ])
  expect proposal.problems.is_empty() and proposal.items["TC-9"].kind == :test
  expect summary(proposal.items) == ["D1 reworded + -", "T1 relinked +R1 -D1", "TC-9 added +S1 -"]
}

test "importing the whole set removes what it leaves out" {
  rows = ["R1", "R2", "D1", "S1", "T1"].map(id => Row { id, wording: small_items()[id].wording })
  expect summary(propose(small(), rows, others: :remove).items) == ["T2 removed + -"]
}

test "each kind of bad row is explained" {
  expect complaints([
    Row { id: "", wording: "x", line: 2 },
    Row { id: "R 3", wording: "x" },
    Row { id: "R1", wording: "" },
    Row { id: "X1", wording: "x" },
    Row { id: "S1", wording: "x", kind: :design },
    Row { id: "T1", wording: "x" },
    Row { id: "T1", wording: "y", line: 9 },
  ])
    == [
      "Line 2: The ID is missing.",
      "An ID can't have spaces, commas, semicolons or bars in it.",
      "R1 has no wording.",
      "Say whether X1 is a requirement, a design, a safeguard or a test.",
      "S1 is a safeguard, and can't become a design.",
      "Line 9: T1 is listed twice.",
    ]
}

test "links have to lead somewhere, and run toward the tests" {
  expect complaints([Row { id: "S1", wording: "x", follows: ["D9", "T1"] }]) == [
    "S1 follows D9, but there's no such item.",
    "S1 can't follow the test T1. Have T1 follow S1 instead.",
  ]
  expect complaints([Row { id: "R1", wording: "x", follows: ["S1"] }])[0]
    .starts_with("Links can't run in a circle: R1 follows S1 follows D1 follows R1.")
}

test "removing an item that was only added takes the links to it too" {
  var trace = small()
  trace.now["R3"] = Item { kind: :requirement, wording: "New" }
  trace.now["D1"].follows.push("R3")
  expect without(trace, "R3") == small_items()
  expect without(trace, "R1")["D1"].follows == ["R1", "R2", "R3"]
}

test "listing an item's links in another order lapses no verdict" {
  var review = review_of(["R1", "R2"])
  rule(edit review, "R1", "D1", :needs_work)
  rule(edit review, "R2", "D1", :needs_work)
  rule(edit review, "D1", "T1", :unaffected)
  review.revise(
    propose(review.trace, [
      Row { id: "REQ-3", wording: "New" },
      Row { id: "D1", wording: "Dose screen", follows: ["REQ-3", "R2", "R1"] },
    ]).items
  )
  expect review.lapses.map(lapse => lapse.cause.words()) == []
  expect review.trace.now["D1"].follows == ["R1", "R2", "REQ-3"]
}

test "a new item that gives no kind takes it from its prefix" {
  kinds = [
    (Kind.requirement, "REQ SRS SYS URS"),
    (:design, "DES SDS SDD"),
    (:safeguard, "SG RC RCM"),
    (:test, "TST TEST TC"),
  ]
  for (kind, prefixes) in kinds {
    for prefix in prefixes.words() {
      id = "{prefix}-9"
      expect propose(small(), [Row { id, wording: "New" }]).items[id].kind == kind
    }
  }
}

// What a word processor, a web page or another keyboard makes of a part of an ID.
table Disguise        | plain: Str | other: Str {
  hyphen              | "-"        | "\u{2010}"
  non_breaking_hyphen | "-"        | "\u{2011}"
  en_dash             | "-"        | "\u{2013}"
  minus_sign          | "-"        | "\u{2212}"
  soft_hyphen         | "Q"        | "Q\u{ad}"
  zero_width_space    | "1"        | "\u{200b}1"
  direction_mark      | "R"        | "\u{200e}R"
  full_width          | "1"        | "\u{ff11}"
  small_letter        | "Ä"        | "ä"
  separate_accent     | "Ä"        | "A\u{308}"
}

fn requirement(id: Str) -> Row {
  Row { id: tidy_id(id), wording: "Words", kind: :requirement }
}

test "no ID is added beside one that looks the same" (
  first: Disguise,
  more: List<Disguise>,
  is_new_review: Bool,
  others: Others,
) {
  plain = "REQ-Ä1"
  var disguised: Text = plain.replace(first.plain, first.other)
  for each in more { disguised = disguised.replace(each.plain, each.other) }
  items = if is_new_review { Items() } else { propose(Trace {}, [requirement(plain)]).items }
  trace = Trace { before: items, now: items }
  rows: List<Row> = if is_new_review { [requirement(plain)] } else { [] }
  expect propose(trace, rows + [requirement(disguised)], others).problems.size == 1
  for id in ["REQ-A1", "REQ-Ä-1", "REQÄ1", "REQ-Ä01"] {
    expect propose(trace, rows + [requirement(id)], others).problems.is_empty()
  }
}

test "items that look alike in a review that was saved earlier can still be edited" {
  var items = small_items()
  items["R\u{200b}1"] = items["R1"]
  rows = ["R1", "R\u{200b}1", "R3"].map(id => requirement(id))
  expect propose(Trace { before: items, now: items }, rows).problems.is_empty()
}

table Piece       | text: Str {
  word            | "Stop"
  space           | " "
  hard_space      | "\u{a0}"
  carriage_return | "\r"
  line_feed       | "\n"
}

test "tidying wording a second time changes nothing, and no word is lost" (pieces: List<Piece>) {
  tidy = tidy_wording(pieces.map(piece => piece.text).join(""))
  expect tidy_wording(tidy) == tidy
  expect tidy.split_text("Stop").list().size - 1 == pieces.count(piece => piece == :word)
}

import ./fixtures { arrows, link, small_items }
import ./trace { Item }

fn reworded(ids: [Str]) -> Trace {
  var trace = Trace { before: small_items(), now: small_items() }
  for id in ids { trace.now[id].wording.add(", reworded") }
  trace
}

fn rule(trace: Trace, edit verdicts: Verdicts, on: Link, ruling: Ruling, reason: Str = "") {
  verdicts[on] = Verdict { question: ask(trace, verdicts, on), ruling, reason, at: Clock.now() }
}

fn waiting(trace: Trace, verdicts: Verdicts) -> List<Text> {
  arrows(trace.links().filter(each => is_waiting(trace, verdicts, Set(), each)))
}

test "an edit opens its own links, and no others" {
  expect waiting(reworded([]), Map()).is_empty()
  expect waiting(reworded(["R1"]), Map()) == ["R1>D1"]
}

test "only a verdict of needs work opens further links" (ruling: Ruling) {
  trace = reworded(["R1"])
  var verdicts = Verdicts()
  rule(trace, edit verdicts, link("R1", "D1"), ruling)
  expected: List<Text> = if ruling == :needs_work { ["D1>S1", "D1>T1"] } else { [] }
  expect waiting(trace, verdicts) == expected
}

test "a safeguard's test is asked about when it's reworded or newly linked" {
  expect waiting(reworded(["T1", "T2"]), Map()) == ["S1>T2"]

  var trace = reworded([])
  trace.now["T1"].follows.push("S1")
  trace.now["T3"] = Item { kind: :test, wording: "New", follows: ["S1", "R1"] }
  expect waiting(trace, Map()) == ["S1>T1", "S1>T3"]
}

test "a question shows each edit and each reason that led to it" {
  trace = reworded(["R1", "R2"])
  var verdicts = Verdicts()
  rule(trace, edit verdicts, link("R1", "D1"), :needs_work, "Lower the limit")
  rule(trace, edit verdicts, link("R2", "D1"), :unaffected, "No alarm here")
  rule(trace, edit verdicts, link("D1", "S1"), :needs_work, "Stop sooner")

  question = ask(trace, verdicts, link("S1", "T2"))
  expect question.trail.map(step => step.reason) == ["Lower the limit", "Stop sooner"]
  expect question.wordings().map(wording => wording.id) == ["R1", "D1", "S1", "T2"]
  expect question.trail[0].source.now == "At most 25 mL, reworded"
}

test "a question says whether an item still follows one that was removed" {
  var trace = reworded([])
  trace.now.retain((id, _) => id != "D1")
  trace.now["T1"].follows = []
  expect ask(trace, Map(), link("D1", "S1")).loss() == "D1 was removed."
  expect ask(trace, Map(), link("D1", "T1")).loss()
    == "D1 was removed, and T1 no longer follows it."
}

import ./fixtures { arrows, link, small_items }

fn unchanged() -> Trace { Trace { before: small_items(), now: small_items() } }

test "an item is changed if it's reworded, added or removed, and not if it's only relinked" {
  var trace = unchanged()
  trace.now["R1"].wording = "At most 20 mL"
  trace.now["T3"] = Item { kind: :test, wording: "New" }
  trace.now.retain((id, _) => id != "T1")
  trace.now["D1"].follows = ["R1"]
  expect trace.ids().filter(id => trace.is_changed(id)) == ["R1", "T1", "T3"]
  expect trace.wording("T1") == Wording { id: "T1", before: "Enter 26 mL", now: none }
}

test "a dropped link still counts, and so does one to a removed item" {
  var trace = unchanged()
  trace.now["S1"].follows = ["R2"]
  trace.now.retain((id, _) => id != "T1")
  expect arrows(trace.links()) == ["R1>D1", "R2>D1", "R2>S1", "D1>S1", "S1>T2", "D1>T1"]
  expect arrows(trace.links().filter(each => trace.is_lost(each))) == ["D1>S1", "D1>T1"]
  expect trace.link_state(link("R1", "D1")) == :kept
  expect trace.link_state(link("R2", "S1")) == :added
  expect trace.link_state(link("D1", "S1")) == :dropped
}

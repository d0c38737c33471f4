import ./fixtures { link, relink, review_of, reword, rule, small_items }
import ./trace { Item, Items }

type Pick = Int where 0 <= it < 12

test "items stand in their kind's column, level with what follows them" {
  nodes = lay_out(review_of([])).nodes
  expect nodes.map(node => "{node.id} {node.x},{node.y}")
    == ["R1 10,38", "R2 10,150", "D1 174,38", "S1 338,38", "T1 502,94", "T2 502,38"]
}

test "a line runs from its source to its target, and round an item that's in the way" {
  var review = review_of([])
  relink(edit review, "T2", ["S1", "D1"])
  edges = Map.of(lay_out(review).edges, edge => (edge.link, edge.line))
  expect edges[link("R2", "D1")] == "M126 170C150 170 150 58 174 58"
  expect edges[link("D1", "T1")] == "M290 58C314 58 314 114 338 114H454C478 114 478 114 502 114"
  expect edges[link("D1", "T2")] == "M290 58C314 58 314 30 338 30H454C478 30 478 58 502 58"
}

test "every item is drawn, and none on top of another" (shape: List<(Kind, Pick, Pick)>) {
  var items = Items()
  for index, (kind, first, second) in shape[..min(shape.size, most_drawn)] {
    follows = [first, second].filter(pick => pick < index).map(pick => "I{pick}")
    items["I{index}"] = Item { kind, wording: "x", follows }
  }

  nodes = lay_out(Review("Shapes", items)).nodes
  expect Set.of(nodes.map(node => (node.x, node.y))).size == items.size
}

test "a large trace is cut down to what the change has reached, and what blocks the review" {
  var items = small_items()
  for number in 0..40 {
    items["X{number}"] = Item { kind: :design, wording: "Far away" }
  }

  items["S2"] = Item { kind: :safeguard, wording: "Never tested" }
  var review = Review("Large", items)
  reword(edit review, "R1", "At most 5 mL")
  rule(edit review, "R1", "D1", :unaffected)
  diagram = lay_out(review)
  expect diagram.nodes.map(node => node.id) == ["R1", "D1", "S2"] and diagram.scope == :involved
}

test "a large change is cut down to the link on the card, and what follows its items" {
  var items = small_items()
  for number in 0..40 {
    items["X{number}"] = Item { kind: :design, wording: "Far away", follows: ["R2"] }
  }

  var review = Review("Large", items)
  for id in ["R1", "R2"] { reword(edit review, id, "Reworded") }
  diagram = lay_out(review, current: link("R1", "D1"))
  expect diagram.nodes.map(node => node.id) == ["R1", "D1", "S1", "T1"] and diagram.scope == :nearby
}

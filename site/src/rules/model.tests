// Compares a review with a plain model of the brief, through generated sessions. The model lapses
// verdicts by walking down the links as things happen, where the real code compares questions.
import ./fixtures { link, reword, rule, small_items }
import ./order { queue }
import ./outcome { Status, is_complete }
import ./questions { Ruling }
import ./review { Review }
import ./trace { Link }

type Name = r1 | r2 | d1 | s1 | t1 | t2
type Place = Int where 0 <= it < 4

type Move = reword(Name, wording: Place) | judge(Place, Ruling) | flag_next | withdraw(Place)

data Model { wordings: Map<Text, Text>, rulings: Map<Link, Ruling> = Map() }

const links: List<Link> = [
  link("R1", "D1"), link("R2", "D1"), link("D1", "S1"), link("D1", "T1"), link("S1", "T2"),
]

fn Model.is_edited(self, id: Str) -> Bool { @wordings[id] != small_items()[id].wording }

fn Model.is_flagged(self, id: Str) -> Bool {
  @rulings.any((each, ruling) => each.target == id and ruling == :needs_work)
}

fn Model.is_open(self, each: Link) -> Bool {
  @is_edited(each.source) or @is_flagged(each.source) or (each.target == "T2" and @is_edited("T2"))
}

fn Model.waiting(self) -> List<Link> {
  links.filter(each => @is_open(each) and not @rulings.has(each))
}

fn Model.forget(edit self, gone: Link) {
  if @rulings.swap_remove(gone) == :needs_work { @forget_below(gone.target) }
}

fn Model.forget_below(edit self, id: Str) {
  for each in links.filter(other => other.source == id) { @forget(each) }
}

fn Model.status(self, id: Str) -> Status {
  if @is_flagged(id) { return :needs_work }
  if @waiting().any(each => each.target == id) { return :waiting }
  if @rulings.any((each, _) => each.target == id) { return :cleared }
  if @is_edited(id) { :changed } else { :not_reached }
}

fn judge_both(edit review: Review, edit model: Model, place: Int, ruling: Ruling) {
  waiting = model.waiting()
  if waiting.is_empty() { return }
  chosen = waiting[place % waiting.size]
  rule(edit review, chosen.source, chosen.target, ruling)
  model.rulings[chosen] = ruling
  if ruling == :needs_work { model.forget_below(chosen.target) }
}

fn reword_both(edit review: Review, edit model: Model, id: Str, version: Int) {
  wording = small_items()[id].wording + "!".repeat(version)
  reword(edit review, id, wording)
  if wording == model.wordings[id] { return }
  model.wordings[id] = wording
  for each in links.filter(other => other.source == id or other.target == id) { model.forget(each) }
}

test "a review agrees with the plain model after every move" (first: Name, moves: List<Move>) {
  var review = Review("Model", small_items())
  var model = Model {
    wordings: Map.of(small_items().keys(), id => (id, small_items()[id].wording)),
  }

  reword_both(edit review, edit model, first.name.upper_ascii(), 1)

  for move in moves {
    match move {
      :reword(name, version) =>
        reword_both(edit review, edit model, name.name.upper_ascii(), version)
      :judge(place, ruling) => judge_both(edit review, edit model, place, ruling)
      :flag_next => judge_both(edit review, edit model, 0, :needs_work)
      :withdraw(place) => {
        review.withdraw(links[place])
        model.forget(links[place])
      }
    }

    expect queue(review.trace, review.verdicts) == model.waiting()
    for id, _ in model.wordings { expect review.status(id) == model.status(id) }
    expect is_complete(review.trace, review.verdicts)
      == (model.waiting().is_empty() and not model.is_flagged("T2"))
  }
}

test "working down the queue asks each link at most once" (
  edited: List<Name>,
  rulings: [Ruling; 5],
) {
  var review = Review("Model", small_items())
  for name in edited { reword(edit review, name.name.upper_ascii(), "Reworded") }
  for ruling in rulings {
    next = queue(review.trace, review.verdicts).first() else break
    rule(edit review, next.source, next.target, ruling)
  }

  expect queue(review.trace, review.verdicts).is_empty() and review.lapses.is_empty()
}

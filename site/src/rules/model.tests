// Takes a review and the plain model through the same generated sessions, and compares them after
// every move.
import random { Rng }
import ./edits { Others, Problem, Row }
import ./fixtures { link, reword, rule, small_items }
import ./order { queue }
import ./plain { Given, Model, NeedsWork }
import ./questions { Ruling }
import ./record { entries }
import ./review { Refusal, Review, Signature }
import ./review_file { read_review, write_review }
import ./summary { all_findings, rework_ids, spreads, status_label }
import ./trace { Id, Item, Items, Kind, Link }

// Each verdict's reason is its number, by which the record is compared.
data Pair { review: Review, model: Model, verdict_count: Int = 0 }

fn Pair.new(items: Items) -> Pair {
  Pair { review: Review("Model", items), model: Model { began: items, items } }
}

fn Pair.apply(edit self, rows: [Row], others: Others = :keep) {
  if @model.apply(rows, others) {
    @review.apply(rows, others)
  } else {
    expect @review.apply(rows, others) fails Problem { .. }
  }
}

fn Pair.remove(edit self, id: Str) {
  @review.remove(id)
  @model.remove(id)
}

fn Pair.judge(edit self, place: Int, needs_work: Bool) {
  waiting = @model.waiting()
  if waiting.is_empty() { return }
  chosen = waiting[place % waiting.size]
  (seen, latest_needs_work) = (@review.ask(chosen), @review.latest_needs_work(chosen))
  for other in Ruling.all.filter(each => each != :needs_work and each != @model.passing(chosen)) {
    expect @review.judge(
      seen,
      other,
      "No",
      Clock.now(),
      latest_needs_work,
    ) fails Refusal.out_of_date
  }

  ruling: Ruling = if needs_work { :needs_work } else { @model.passing(chosen) }
  @verdict_count += 1
  @review.judge(seen, ruling, "{@verdict_count}", Moment.from_ms(@verdict_count), latest_needs_work)
  @model.judge(chosen, Given { ruling, reason: "{@verdict_count}" })
}

// The verdicts of one press share a reason, which is the number of the first.
fn Pair.pass_all(edit self, place: Int) {
  waiting = @model.waiting()
  if waiting.is_empty() { return }
  source = waiting[place % waiting.size].source
  (reason, at) = ("{@verdict_count + 1}", Moment.from_ms(@verdict_count + 1))
  passed = @model.pass_all(source, reason)
  expect @model.links()
    .all(each => each.source != source or @review.is_passable(each) == passed.has(each))

  seen = passed.map(each => @review.ask(each))
  for other in @model.links().filter(each => not passed.has(each)) {
    expect @review.pass_all(source, seen + [@review.ask(other)], "No", at) fails Refusal.overtaken
  }

  if not seen.is_empty() { @review.pass_all(source, seen, reason, at) }
  @verdict_count += passed.size
}

fn Pair.withdraw(edit self, link: Link) {
  @review.withdraw(link)
  @model.forget(link, is_by_hand: true)
}

fn Pair.sign(edit self) {
  signature = Signature { name: "Ines", at: Clock.now() }
  if @model.is_complete() {
    @review.sign(copy @review, signature)
    @model.is_signed = true
  } else {
    expect @review.sign(copy @review, signature) fails Refusal.incomplete
  }
}

fn outline(items: Items) -> Items {
  Map.of(items.keys(), id => (id, Item { ..items[id], follows: items[id].follows.sorted() }))
}

fn Pair.compare_items(self) {
  (review, model) = (@review, @model)
  expect review.trace.before == model.began and outline(review.trace.now) == outline(model.items)
  ids = review.trace.ids()
  expect ids.map(id => review.status(id)) == ids.map(id => model.status(id))
  expect ids.all(id => (status_label(review, id) == "Reworked") == model.is_reworked(id))
  outstanding = model.links().filter(link => model.state(link) is some(:open | :to_check))
  expect Set.of(rework_ids(review)) == Set.of(outstanding.map(link => link.target))
  expect review.uncovered_safeguards().sorted() == model.uncovered().sorted()
  expect review.is_complete() == model.is_complete()
  expect (review.signature is not none) == model.is_signed
}

fn Pair.compare_queue(self) {
  (queued, waiting) = (queue(@review), @model.waiting())
  expect queued.size == waiting.size and Set.of(queued) == Set.of(waiting)
  for place, link in queued {
    expect not queued[place..].any(later => later.target == link.source)
    trail = @review.ask(link).trail
    expect Set.of(trail.map(step => step.link)) == @model.trail(link.source)
    for index, step in trail {
      expect step.reason == @model.standing[step.link].reason
      expect not trail[index..].any(later => later.link.target == step.link.source)
    }
  }
}

fn Pair.compare_record(self) {
  standing = Map.of(@review.verdicts.values(), verdict => {
    (verdict.question.link, Given { ruling: verdict.ruling, reason: verdict.reason })
  })

  expect standing == @model.standing
  lapsed = @review.lapses.map(lapse => (lapse.verdict.reason, lapse.cause == :withdrawn))
  expect lapsed.sorted() == @model.lapsed.sorted()
  expect entries(@review).size == @verdict_count
}

fn Pair.compare_findings(self) {
  found = all_findings(@review)
  expect found.size == @model.findings.size
  for finding in found {
    expect finding.state == @model.state(finding.link)
    expect @model.findings[finding.link] == finding.needs_work.map(verdict => NeedsWork {
      reason: verdict.reason,
      wording: verdict.question.target.now,
      was_linked: verdict.question.state != :dropped,
    })
  }
}

// The report says that nothing follows an item whose spread is empty.
fn Pair.compare_spreads(self) {
  all = spreads(@review)
  expect @review.trace.ids().all(id => Set.of(all.get(id)?.reached else []) == @model.reached(id))
  for id, spread in all {
    expect not spread.stopped_at.any(target => spread.reached.has(target))
    named = spread.reached + spread.stopped_at + spread.waiting
    if @model.is_spreading(id) {
      expect @model.links().all(link => link.source != id or named.has(link.target))
    } else {
      expect not spread.reached.is_empty()
    }
  }
}

fn Pair.compare(self) {
  @compare_record()
  @compare_items()
  @compare_queue()
  @compare_findings()
  @compare_spreads()
}

// So few IDs make the moves run into one another.
const names: List<Id> = ["A", "B", "C", "D", "E", "F", "G", "H"]

fn pick<T: Copy>(edit rng: Rng, choices: [T]) -> T { choices[rng.below(choices.size)] }

// Up to seven items, listed in any order, and linked in any way that an import allows.
fn any_items(edit rng: Rng) -> Items {
  kinds = List
    .filled_by(rng.between(1, 7), _ => pick(edit rng, Kind.all))
    .sorted_by(kind => kind == :test)
  var places = List.filled_by(kinds.size, place => place)
  rng.shuffle(edit places)
  Map.of(places, place => {
    follows = rng.sample(names[..place], rng.below(4))
    (names[place], Item { kind: kinds[place], wording: "First", follows })
  })
}

table Turn   | weight: F64 {
  reword     | 4.0
  link       | 3.0
  unlink     | 2.0
  add        | 2.0
  remove     | 1.0
  restore    | 1.0
  import_all | 1.0
  pass       | 4.0
  pass_all   | 2.0
  needs_work | 12.0
  withdraw   | 1.0
  finish     | 1.0
  sign       | 2.0
}

// A row may well be one that has to be refused, for its kind, its links or a circle.
fn Pair.take_turn(edit self, edit rng: Rng, turn: Turn) {
  (id, other) = (pick(edit rng, names), pick(edit rng, names))
  any_wording = pick(edit rng, ["First", "Second", "Third"])
  wording: Text = @model.items.get(id)?.wording else any_wording
  other_sources = (@model.items.get(id)?.follows else []).filter(source => source != other)
  match turn {
    :reword => @apply([Row { id, wording: any_wording }])
    :link => @apply([Row { id, wording, follows: other_sources + [other] }])
    :unlink => @apply([Row { id, wording, follows: other_sources }])
    :add => @apply([Row { id, wording, kind: pick(edit rng, Kind.all), follows: [other] }])
    :remove => @remove(id)
    :restore => if @model.began.get(id) is some(item) {
      @apply([Row { id, wording: item.wording, follows: item.follows }])
    }
    :import_all => {
      kept = @model.items.keys().filter(each => each != id and each != other)
      rows = kept.map(each => Row { id: each, wording: @model.items[each].wording })
      @apply(rows + [Row { id, wording: any_wording }], others: :remove)
    }
    :pass => @judge(rng.below(99), needs_work: false)
    :pass_all => @pass_all(rng.below(99))
    :needs_work => @judge(rng.below(99), needs_work: true)
    :withdraw => @withdraw(rng.choice(@model.standing.keys()) else link(id, other))
    :finish => {
      for _ in @model.waiting() { @judge(0, needs_work: false) }
      @sign()
    }
    :sign => @sign()
  }
}

test "any items, edited and judged in any order, agree with the plain model" (seed: u32) {
  set_time_limit(120s)
  var rng = random.new(seed)
  var pair = Pair(any_items(edit rng))
  for _ in 0..60 {
    place = rng.weighted(Turn.all.map(turn => turn.weight)) else panic("the weights are positive")
    pair.take_turn(edit rng, Turn.all[place])
    pair.compare()
  }

  expect read_review(write_review(pair.review)) == pair.review
}

type Name = r1 | r2 | d1 | s1 | t1 | t2
type Place = Int where 0 <= it < 4

type Move =
  | reword(Name, wording: Place)
  | judge(Place, needs_work: Bool)
  | next_needs_work
  | pass_all(Place)
  | withdraw(Place)

fn Pair.reword(edit self, name: Name, version: Int) {
  id = name.name.upper_ascii()
  @apply([Row { id, wording: small_items()[id].wording + "!".repeat(version) }])
}

// Here the queue's whole order is known, and a failure shrinks to a few moves.
test "the small trace agrees with the plain model" (first: Name, moves: List<Move>) {
  var pair = Pair(small_items())
  pair.reword(first, 1)
  for move in moves {
    match move {
      :reword(name, version) => pair.reword(name, version)
      :judge(place, needs_work) => pair.judge(place, needs_work)
      :next_needs_work => pair.judge(0, needs_work: true)
      :pass_all(place) => pair.pass_all(place)
      :withdraw(place) => pair.withdraw(pair.model.links()[place])
    }

    pair.compare()
    expect queue(pair.review) == pair.model.waiting()
  }
}

test "working down the queue asks each link at most once" (edited: List<Name>, answers: [Bool; 5]) {
  var review = Review("Model", small_items())
  for name in edited { reword(edit review, name.name.upper_ascii(), "Reworded") }
  for needs_work in answers {
    next = queue(review).first() else break
    rule(edit review, next.source, next.target, if needs_work { :needs_work } else { :unaffected })
  }

  expect queue(review).is_empty() and review.lapses.is_empty()
}

// Works out what the items would be after some rows were imported or typed in, and what's wrong
// with those rows. Every change of wording on the page comes through here.
import unicode
import ./order { find_circle }
import ./trace { Id, Item, Items, Kind, Trace, keeps_kind, keeps_kinds }

// A row that leaves out its kind or its links keeps those that the item has.
pub data Row {
  id: Id,
  wording: Text,
  kind: Kind? = none,
  follows: List<Id>? = none,
  line: Int? = none,
}

pub data Problem { message: Text, line: Int? = none }

// The items are only fit to use if there are no problems.
pub data Proposal { items: Items, problems: List<Problem> }

// What becomes of the items that the rows don't mention.
pub type Others = keep | remove

pub fn Problem.words(self) -> Text {
  if @line is some(line) { "Line {line}: {@message}" } else { @message }
}

// Otherwise "req-1" would quietly be added beside REQ-1, and reach nothing.
pub fn tidy_id(typed: Str) -> Id { unicode.trim(typed).upper_ascii() }

// Tidy wording has to stay as it is, or saving it again would count as a change.
pub fn tidy_wording(typed: Str) -> Text {
  lines = unicode.trim(typed).split('\n').list()
  lines.map(line => unicode.split_suffix_where(line, letter => letter == '\r').0).join("\n")
}

// These come between the IDs in a list of links, so an ID can't have one.
pub const id_separators = ascii_set(" \t\r\n,;|")

table kind_by_prefix(prefix: Str) -> Kind? {
  "REQ" or "SRS" or "SYS" or "URS" => :requirement
  "DES" or "SDS" or "SDD"          => :design
  "SG" or "RC" or "RCM"            => :safeguard
  "TST" or "TEST" or "TC"          => :test
  else                             => none
}

fn kind_of(trace: Trace, row: Row) -> Kind? {
  if row.kind is not none { return row.kind }
  if trace.item(row.id) is some(item) { return item.kind }
  kind_by_prefix(row.id[..row.id.bytes.skip(0, letters)])
}

const letters = ascii_set_where(c => c is 'A'..='Z')

// A card gives an item's reasons in the order of its links. So the links that stay keep their
// order, or a sheet that only listed them differently would lapse the verdicts below.
fn in_present_order(present: [Id], wanted: [Id]) -> List<Id> {
  present.filter(source => wanted.has(source)) + wanted.filter(source => not present.has(source))
}

fn item_from(trace: Trace, row: Row) -> Item fails Problem {
  claim if succeeds {
    keeps_kind(trace, row.id, result) and is_as_asked(trace, row, result)
  }

  (id, line) = (row.id, row.line)
  if id.is_empty() { fail Problem { line, message: "The ID is missing." } }
  if id.bytes.find_in(id_separators) is not none {
    fail Problem { line, message: "An ID can't have spaces, commas, semicolons or bars in it." }
  }

  if row.wording.is_empty() { fail Problem { line, message: "{id} has no wording." } }
  kind = kind_of(trace, row) else fail Problem {
    line,
    message: "Say whether {id} is a requirement, a design, a safeguard or a test.",
  }

  // A safeguard that could be turned into something else would no longer need a test.
  known = trace.item(id)
    else return Item { kind, wording: row.wording, follows: row.follows else [] }
  if known.kind != kind {
    fail Problem { line, message: "{id} is a {known.kind.name}, and can't become a {kind.name}." }
  }

  follows = in_present_order(known.follows, row.follows else known.follows)
  Item { kind, wording: row.wording, follows }
}

fn link_problems(trace: Trace, row: Row) -> List<Problem> {
  (row.follows else []).filter_map(source => {
    above = trace.item(source) else return Problem {
      line: row.line,
      message: "{row.id} follows {source}, but there's no such item.",
    }

    if above.kind != :test or trace.is_a(row.id, :test) { return none }
    Problem {
      line: row.line,
      message: "{row.id} can't follow the test {source}. Have {source} follow {row.id} instead.",
    }
  })
}

pub fn is_dash(letter: Char) -> Bool {
  letter == '\u{2212}' or unicode.category(letter) == :dash_punctuation
}

// Two IDs have the same look if they differ only in their dashes, in characters that aren't drawn,
// or in how a letter is encoded.
fn look_of(id: Str) -> Text {
  var look = ""
  for letter in unicode.nfkc(id).chars {
    if not unicode.is_default_ignorable(letter) {
      look.push_char(if is_dash(letter) { '-' } else { letter })
    }
  }

  unicode.name_key(look)
}

// New wording under such an ID would be added beside the item that it means, and reach nothing.
fn lookalike_problems(trace: Trace, rows: [Row]) -> List<Problem> {
  added = rows.filter(row => trace.item(row.id) is none)
  if added.is_empty() { return [] }
  var ids_by_look = Map.of(trace.ids(), id => (look_of(id), id)), problems = List<Problem>()
  for row in added {
    first = ids_by_look.get_or_insert(look_of(row.id), row.id)
    if first == row.id { continue }
    problems.push(Problem {
      line: row.line,
      message: "{row.id} looks like {first}, but has other characters in it. Type it again.",
    })
  }

  problems
}

// An item that was added during the review leaves no trace when it goes, so nor do links to it.
fn forget_vanished(before: Items, edit items: Items) {
  claim every id: Id { items.has(id) == (old items).has(id) }
  claim every id, item in items { is_carried_over((old items)[id], item, before, old items) }

  known = Set.of(before.keys() + items.keys())
  prove every id: Id { known.has(id) == (before.has(id) or items.has(id)) }
  for _, edit item in items {
    invariant every id: Id { items.has(id) == (old items).has(id) }
    invariant every id, each in items {
      if _rest.has(id) {
        identical(each, (old items)[id])
      } else {
        is_carried_over((old items)[id], each, before, old items)
      }
    }

    item.follows.retain(source => known.has(source))
  }
}

pub fn propose(trace: Trace, rows: [Row], others: Others = :keep) -> Proposal {
  spec items = result.items
  spec is_fit = result.problems.is_empty()
  claim keeps_kinds(trace, items)

  // No item comes unasked, and none goes or changes unasked.
  claim every id, _ in items {
    is_named(rows, id) or (others == :keep and trace.now.has(id))
  }

  claim every id, was in trace.now {
    if others == :keep and not is_named(rows, id) {
      items.has(id) and is_carried_over(was, items[id], trace.before, items)
    }
  }

  // Each row gets the wording, the kind and the links that it asks for.
  claim every row in rows {
    if is_fit { items.has(row.id) and items[row.id].wording == row.wording }
  }

  claim every row in rows {
    if is_fit and row.kind is some(kind) { items[row.id].kind == kind }
  }

  claim every row in rows {
    every source: Id {
      if is_fit {
        items[row.id].follows.has(source)
          == (asks_for_link(trace, row, source) and (trace.before.has(source) or items.has(source)))
      }
    }
  }

  var next = Trace { before: trace.before, now: if others == :keep { trace.now } else { Map() } }
  var problems = List<Problem>(), seen = Set<Id>()
  for at, row in rows {
    invariant keeps_kinds(trace, next.now)

    invariant every id, was in trace.now {
      if others == :keep and not is_named(rows, id) {
        next.now.has(id) and identical(next.now[id], was)
      }
    }

    invariant if problems.is_empty() {
      every done in rows[..at] {
        seen.has(done.id) and next.now.has(done.id) and is_as_asked(trace, done, next.now[done.id])
      }
    }

    next.now[row.id] = item_from(trace, row) catch problem {
      problems.push(problem)
      continue
    }

    if seen.has(row.id) {
      problems.push(Problem { line: row.line, message: "{row.id} is listed twice." })
    }

    seen.add(row.id)
  }

  if problems.is_empty() { problems = lookalike_problems(trace, rows) }

  // A row that was refused would make every link to it look broken too.
  if problems.is_empty() { problems = rows.flat_map(row => link_problems(next, row)) }
  forget_vanished(next.before, edit next.now)
  if problems.is_empty() and find_circle(next) is some(circle) {
    problems.push(Problem { message: circle_message(circle, trace.before.is_empty()) })
  }

  Proposal { items: next.now, problems }
}

fn circle_message(circle: [Id], is_new_review: Bool) -> Text {
  lost = " Links that were dropped in this review count too, as do those of removed items."
  note = if is_new_review { "" } else { lost }
  "Links can't run in a circle: {circle.join(" follows ")}.{note}"
}

pub fn without(trace: Trace, id: Str) -> Items {
  claim keeps_kinds(trace, result)
  claim every other: Id { result.has(other) == (other != id and trace.now.has(other)) }
  claim every other, item in result {
    is_carried_over(trace.now[other], item, trace.before, result)
  }

  var items = copy trace.now
  items.retain((other, _) => other != id)
  forget_vanished(trace.before, edit items)
  items
}

// The rest of this file is the words in which the claims above are written.

spec fn is_named(rows: [Row], id: Id) -> Bool {
  any row in rows { row.id == id }
}

// The row lists this link, or else gives no links and the item has it.
spec fn asks_for_link(trace: Trace, row: Row, source: Id) -> Bool {
  if row.follows is some(listed) { return listed.has(source) }
  if trace.now.has(row.id) { return trace.now[row.id].follows.has(source) }
  trace.before.has(row.id) and trace.before[row.id].follows.has(source)
}

spec fn is_as_asked(trace: Trace, row: Row, item: Item) -> Bool {
  item.wording == row.wording and (row.kind is none or row.kind == item.kind) and every source: Id {
    item.follows.has(source) == asks_for_link(trace, row, source)
  }
}

// The item is as it was, apart from its links to items that have left no trace.
spec fn is_carried_over(was: Item, item: Item, before: Items, now: Items) -> Bool {
  item.kind == was.kind and item.wording == was.wording and every source: Id {
    item.follows.has(source)
      == (was.follows.has(source) and (before.has(source) or now.has(source)))
  }
}

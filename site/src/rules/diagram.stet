// Lays out the map: a column for each kind of item, and a line for each link.
import ./outcome { Status }
import ./review { Review }
import ./summary { status_label }
import ./trace { Id, Kind, Link, LinkState, Trace }

pub const node_width = 116
pub const node_height = 40
const gap = 48
const row_height = 56
const margin = 10
const top = 38

// More items than this are too small to read without zooming.
const most_drawn = 40

pub type Scope = everything | involved | nearby

// A quiet link is one that no change has opened.
pub type Flow = quiet | waiting | unaffected | needs_work

pub data Node {
  key id: Id,
  kind: Kind,
  status: Status,
  label: Text,
  is_uncovered: Bool,
  x: Int,
  y: Int,
}

pub data Edge { key link: Link, flow: Flow, state: LinkState, line: Text, head: Text }
pub data Diagram { nodes: List<Node>, edges: List<Edge>, width: Int, height: Int, scope: Scope }

data Cell { column: Int, row: Int }

pub fn column_left(column: Int) -> Int { margin + column * (node_width + gap) }

fn row_middle(row: Int) -> Int { top + row * row_height + node_height / 2 }

fn flow(review: Review, link: Link) -> Flow {
  verdict = review.verdicts.get(link)
    else return if review.is_waiting(link) { :waiting } else { :quiet }
  if verdict.ruling == :needs_work { :needs_work } else { :unaffected }
}

// The items that a change has come to, and the safeguards that block the review.
fn involved(review: Review, uncovered: [Id]) -> List<Id> {
  trace = review.trace
  asking =
    Set.of(trace.links().filter(link => flow(review, link) != :quiet).map(link => link.source))
  trace.ids().filter(id => review.status(id) != :not_reached or asking.has(id) or uncovered.has(id))
}

// The items on this link's card, and those that follow them.
fn around(review: Review, current: Link) -> List<Id> {
  on_card = review.ask(current).wordings().map(wording => wording.id)
  followers = review.trace.links().filter(link => on_card.has(link.source)).map(link => link.target)
  review.trace.ids().filter(id => on_card.has(id) or followers.has(id))
}

// The map closes in as the review grows, so that it can still be read.
fn ids_to_draw(review: Review, uncovered: [Id], current: Link?) -> (Scope, List<Id>) {
  all = review.trace.ids()
  if all.size <= most_drawn { return (:everything, all) }
  reached = involved(review, uncovered)
  if reached.size > most_drawn and current is some(link) { return (:nearby, around(review, link)) }
  (:involved, reached)
}

// Each item hangs from the nearest one that it follows in an earlier column, which makes a forest.
// The roots hang from none.
fn branches(trace: Trace, kinds: Map<Id, Kind>) -> Map<Id?, List<Id>> {
  var below = Map<Id?, List<Id>>()
  for id, kind in kinds {
    parent = (trace.item(id)?.follows else [])
      .filter(source => kinds.get(source) is some(above) and Int(above) < Int(kind))
      .min_by(source => -Int(kinds[source]))
    below.get_or_insert(parent, []).push(id)
  }

  below
}

// Gives each leaf a row of its own, and centers an item on those below it. Returns the next free
// row.
fn place(
  id: Id,
  first_row: Int,
  kinds: Map<Id, Kind>,
  below: Map<Id?, List<Id>>,
  edit cells: Map<Id, Cell>,
) -> Int {
  var next_row = first_row
  for child in below.get(id) else [] { next_row = place(child, next_row, kinds, below, edit cells) }
  next_row = max(next_row, first_row + 1)
  cells[id] = Cell { column: Int(kinds[id]), row: (first_row + next_row - 1) / 2 }
  next_row
}

fn curve(from_x: Int, from_y: Int, to_x: Int, to_y: Int) -> Text {
  middle = (from_x + to_x) / 2
  "C{middle} {from_y} {middle} {to_y} {to_x} {to_y}"
}

// Returns the SVG paths of a line and its arrowhead.
fn route(from: Cell, to: Cell, taken: Set<Cell>) -> (Text, Text) {
  way = if from.column < to.column { 1 } else { -1 }
  start_x = column_left(from.column) + if from.column <= to.column { node_width } else { 0 }
  end_x = column_left(to.column) + if from.column < to.column { 0 } else { node_width }
  (start_y, end_y) = (row_middle(from.row), row_middle(to.row))
  head = "M{end_x} {end_y}l{-7 * way} -4v8z"
  start = "M{start_x} {start_y}"
  if from.column == to.column {
    return ("{start}C{start_x + gap / 2} {start_y} {end_x + gap / 2} {end_y} {end_x} {end_y}", head)
  }

  if (to.column - from.column).abs() == 1 {
    return (start + curve(start_x, start_y, end_x, end_y), head)
  }

  // A line that passed behind an item would seem to end there, so it goes between the rows instead.
  var lane = end_y
  for column in min(from.column, to.column) + 1..max(from.column, to.column) {
    if taken.has(Cell { column, row: to.row }) { lane = end_y - row_height / 2 }
  }

  (enter_x, leave_x) = (start_x + gap * way, end_x - gap * way)
  (
    "{start}{curve(start_x, start_y, enter_x, lane)}H{leave_x}{curve(leave_x, lane, end_x, end_y)}",
    head,
  )
}

pub fn lay_out(review: Review, current: Link? = none) -> Diagram {
  trace = review.trace
  uncovered = review.uncovered_safeguards()
  (scope, ids) = ids_to_draw(review, uncovered, current)
  kinds = Map.of(ids, id => (id, trace.item(id)?.kind else panic("every id has an item")))
  below = branches(trace, kinds)
  var cells = Map<Id, Cell>(), rows = 0
  for root in below.get(none) else [] { rows = place(root, rows, kinds, below, edit cells) }

  taken = Set.of(cells.values())
  nodes = kinds.map((id, kind) => Node {
    id,
    kind,
    status: review.status(id),
    label: status_label(review, id),
    is_uncovered: uncovered.has(id),
    x: column_left(cells[id].column),
    y: row_middle(cells[id].row) - node_height / 2,
  })

  edges = trace.links().filter_map(link => {
    (line, head) = route(try cells.get(link.source), try cells.get(link.target), taken)
    Edge { link, flow: flow(review, link), state: trace.link_state(link), line, head }
  })

  Diagram {
    nodes,
    // The links that a change has opened go last, so that they're drawn on top.
    edges: edges.sorted_by(edge => edge.flow != :quiet),
    width: column_left(Kind.all.size) - gap / 2,
    height: top + rows * row_height,
    scope,
  }
}

// Decides which of a table's columns are read, and as what.
import ./cells { Line, has_text }

// What a table was pasted for.
pub type Purpose = new_review | new_wording

pub type Column = id | kind | wording | new_wording | follows | other | unnamed

table column_named(heading: Str) -> Column {
  "id" or "key" or "item" or "item id" => :id
  "kind" or "type" or "item type"      => :kind
  "wording" or "text" or "description" => :wording
  "new wording"                        => :new_wording
  "follows" or "links" or "parent" or "parents" or "upstream" => :follows
  "traces to" or "depends on" or "implements" or "verifies" => :follows
  ""                                   => :unnamed
  else                                 => :other
}

pub data Layout {
  columns: List<Column>,
  // A row's wording is in the first of these places where its cell isn't empty.
  wording_places: List<Int>,
}

// A review begins with the items as they were before the change, so where there are both columns,
// only an import reads New wording.
fn wording_places(columns: [Column], purpose: Purpose) -> List<Int> {
  match (columns.find(:wording), columns.find(:new_wording), purpose) {
    (some(was), some(new), :new_wording) => [new, was]
    (some(was), _, _) => [was]
    (none, some(new), _) => [new]
    (none, none, _) => []
  }
}

// Returns none if the cells aren't headings. Only the links can be spread over several columns.
pub fn read_headings(cells: [Text], purpose: Purpose) -> Layout? {
  var columns = List<Column>()
  for cell in cells {
    column = column_named(cell.trim().lower_ascii())
    is_repeat = column is not (:follows | :unnamed) and columns.has(column)
    columns.push(if is_repeat { :other } else { column })
  }

  places = wording_places(columns, purpose)
  if not columns.has(:id) or places.is_empty() { return none }
  Layout { columns, wording_places: places }
}

// The layout of a table that has no headings. An empty Follows column would drop every link, so
// there's only one if some row has a cell for it.
pub fn usual_layout(lines: [Line]) -> Layout {
  columns: List<Column> = if lines[0].cells.size <= 2 {
    [:id, :wording]
  } else if lines.all(line => line.cells.size <= 3) {
    [:id, :kind, :wording]
  } else {
    [:id, :kind, :wording, :follows]
  }

  Layout { columns, wording_places: wording_places(columns, :new_review) }
}

// A row may run on past the last heading.
fn Layout.column_at(self, place: Int) -> Column { @columns.get(place) else :unnamed }

fn Layout.reads(self, place: Int) -> Bool {
  match @column_at(place) {
    :id | :kind | :follows => true
    :wording | :new_wording => @wording_places.has(place)
    :other | :unnamed => false
  }
}

pub fn Layout.unread_headings(self, headings: [Text]) -> List<Text> {
  var unread = List<Text>()
  for place, heading in headings {
    if @column_at(place) != :unnamed and not @reads(place) { unread.push(heading.trim()) }
  }

  unread
}

pub fn Layout.has_unnamed_text(self, cells: [Text]) -> Bool {
  any place in 0..cells.size { @column_at(place) == :unnamed and has_text(cells[place]) }
}

// A separator in the wording makes its row too long, and pushes text to where it isn't read.
pub fn Layout.is_overrun_by(self, cells: [Text]) -> Bool {
  cells.size > @columns.size
    and any place in 0..cells.size { not @reads(place) and has_text(cells[place]) }
}

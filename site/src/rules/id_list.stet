// Reads a list of IDs, as it's written in a table's Follows cell or typed in an item's dialog.
import ./edits { Problem, id_separators, is_dash, tidy_id }
import ./trace { Id }

// Any kind of dash counts here, since a range that went unnoticed would lose the links inside it.
fn may_mean_a_range(word: Str) -> Bool {
  word.chars.all(letter => letter == ':' or is_dash(letter))
}

// This is stricter, since a bullet is skipped with no warning. Any other dash before the IDs is
// taken for an ID, and so is refused as an item that doesn't exist.
fn is_bullet(word: Str) -> Bool { word.bytes.all(byte => byte is '-' | ':') }

// A bullet can only come before the IDs on its line.
fn ids_on_line(text: Str, line: Int?) -> List<Id> fails Problem {
  var ids = List<Id>()
  var rest = text
  while not rest.is_empty() {
    end = rest.bytes.find_in(id_separators) else rest.size
    word = tidy_id(rest[..end])
    rest = rest[min(end + 1, rest.size)..]
    if word.is_empty() { continue }
    if may_mean_a_range(word) and ids.last() is some(id) {
      fail Problem { line, message: "“{word}” after {id} may mean a range. List each ID instead." }
    }

    if not is_bullet(word) { ids.push(word) }
  }

  ids
}

// `line` is where the list is in its table.
pub fn read_ids(list: Str, line: Int? = none) -> List<Id> fails Problem {
  var ids = Set<Id>()
  for text in list.replace("\r", "\n").split('\n') {
    for id in ids_on_line(text, line) { ids.add(id) }
  }

  ids.keys()
}

// The field of an item's dialog in which its links are typed or picked.
import text_search
import widgets/combobox { MultiSelect, Option }
import ../rules/edits { Problem }
import ../rules/id_list { read_ids }
import ../rules/trace { Id, Trace }

const most_suggestions = 30

// The text that's in the field, and so isn't a link yet.
pub data Typing {
  text: Text,
  // This is empty unless every word is an item's ID.
  whole_ids: List<Id> = [],
  range: Problem? = none,
}

pub fn read_typing(trace: Trace, text: Str) -> Typing {
  ids = read_ids(text) catch range { return Typing { text, range } }
  are_whole = ids.all(id => trace.item(id) is not none)
  Typing { text, whole_ids: if are_whole { ids } else { [] } }
}

// Saving would lose any text that's left in the field.
pub fn Typing.problems(self) -> List<Problem> {
  if @text.is_blank() { return [] }
  advice: Text = @range?.message
    else "Press Enter there on the IDs of items in this review, pick a suggestion, or clear it."
  [Problem { message: "“{@text.trim()}” in Follows isn't a link yet. {advice}" }]
}

fn option_for(id: Id) -> Option { Option { value: id, label: id } }

// The list hides whatever has been chosen, so this value has a space in it, which no ID can.
const all_whole_ids = "whole IDs"

// Whole IDs come first, as one suggestion, and so Enter takes them unless she moves to another.
fn suggestions(trace: Trace, own_id: Str, typing: Typing) -> List<Option> {
  matches = trace.now.keys().filter(id => {
    id != own_id
      and not typing.whole_ids.has(id)
      and text_search.contains("{id} {trace.now[id].wording}", typing.text)
  })

  found = matches[..min(matches.size, most_suggestions)].map(option_for)
  if typing.whole_ids.is_empty() { return found }
  [Option { value: all_whole_ids, label: typing.whole_ids.join(", ") }] + found
}

pub view Follows(trace: Trace, id: Str, edit follows: List<Id>, typing: Typing, on.type: Text) {
  // The field keeps its own text, and can only be emptied by drawing it under a new key.
  var times_emptied = 0
  live options = suggestions(trace, id, typing)

  fn add_whole_ids() { @follows = Set.of(@follows + typing.whole_ids).keys() }

  fn choose(chosen: [Option]) {
    values = chosen.map(option => option.value)
    if values.has(all_whole_ids) { add_whole_ids() } else { @follows = values }
  }

  // An open list takes Enter for itself. This does as it would have, once it has closed.
  fn enter_with_the_list_closed(key: KeyEvent) {
    if typing.whole_ids.is_empty() or not key.in_text_field { return }
    key.prevent_default()
    add_whole_ids()
    on.type("")
    @times_emptied += 1
    Window.focus("follows")
  }

  <div class="follows" on.keydown.enter={enter_with_the_list_closed(event)}>
    <label for="follows">"Follows"</label>
    <MultiSelect
      key={@times_emptied}
      id="follows"
      placeholder="Find an item that this one depends on"
      chosen={@follows.map(option_for)}
      options={@options}
      on.search={on.type(value)}
      on.change={choose(value)}
    >
      view row(option) {
        <b class="id">{option.label}</b>
        <span class="suggestion">{trace.now.get(option.label)?.wording else ""}</span>
      }
    </MultiSelect>
  </div>
}

// The dialog in which one item is reworded, relinked, added or removed.
import text_search
import widgets/combobox
import widgets/dialog
import widgets/toasts
import ../place
import ../rules/changes { forecast }
import ../rules/edits { Problem, Row, propose, tidy_id, tidy_wording }
import ../rules/id_list { read_ids }
import ../rules/review { Review }
import ../rules/trace { Id, Item, Kind, Trace, Wording }
import ../updates
import ./parts { AskBeforeLeaving, ItemBadge, KindIcon, Marked, arrow }
import ./paste { Problems }

const most_suggestions = 30

// `id` is none for an item that's being added, and `saved` is what the fields begin with.
pub view Editor(review: Review, id: Id?, saved: Item) {
  var typed_id = ""
  var chosen_kind: Kind? = if saved.kind == :test { :test } else { none }
  var start = saved
  var draft = saved
  var search = ""
  var shows_problems = false
  live row = Row {
    id: id else tidy_id(@typed_id),
    wording: tidy_wording(@draft.wording),
    kind: @chosen_kind,
    follows: @draft.follows,
  }

  live proposal = propose(review.trace, [@row])
  live problems = if id is none and review.trace.item(@row.id) is not none {
    [Problem { message: "{@row.id} is already taken." }]
  } else {
    @proposal.problems
  }

  live obstacles = @problems + left_in_follows(@search)
  live original: Item? = review.trace.before.get(id else "")
  live is_removed = id is some(known) and not review.trace.now.has(known)
  live has_typed = @draft != @start or not @typed_id.is_empty() or not @search.is_blank()

  fn save() {
    @shows_problems = true
    if not @obstacles.is_empty() { return }
    result = await updates.apply([@row]) catch problem {
      toasts.show(problem.words(), kind: :error)
      return
    }

    if result == :made { place.close() }
  }

  fn remove() {
    if await updates.remove(@row.id) == :called_off { return }
    toasts.show("{@row.id} was removed.")
    place.close()
  }

  if @has_typed { <AskBeforeLeaving/> }
  <dialog.Dialog
    class="wide-dialog"
    aria-labelledby="editor"
    on.close={place.close_after_asking(@has_typed)}
  >
    <form on.submit={await save()}>
      <header>
        if id is not none { <KindIcon kind={saved.kind}/> }
        <h2 id="editor">{id else "A new item"}</h2>
        if id is some(known) { <ItemBadge review={review} id={known}/> }
      </header>
      if saved != @start {
        <p class="overtaken warning" role="alert">
          "Another tab has changed this item, and saving would replace that. It now reads: "
          <q>{saved.wording}</q>
        </p>
      }
      if id is none { <Identity id={edit @typed_id} kind={edit @chosen_kind}/> }
      <label>
        "Wording"
        <textarea class="wording" autofocus={id is not none} value={edit @draft.wording}></textarea>
      </label>
      if @original is some(before) and before.wording != @row.wording {
        <div class="comparison">
          <small class="muted">"Compared with when the review began"</small>
          <Marked wording={Wording { id: @row.id, before: before.wording, now: @row.wording }}/>
        </div>
      }
      <Follows
        trace={review.trace}
        id={@row.id}
        follows={edit @draft.follows}
        search={edit @search}
      />
      if id is some(known) { <VerdictsOn review={review} id={known}/> }
      if @problems.is_empty() {
        <p class="forecast" role="status">{forecast(review, @proposal.items)}</p>
      }
      if @shows_problems { <Problems problems={@obstacles}/> }
      <footer>
        if id is not none and not @is_removed {
          <button type="button" class="ghost danger" on.click={await remove()}>"Remove"</button>
        }
        if @original is some(before) and not before.says_the_same_as(@draft) {
          <button type="button" class="ghost" on.click={@draft = before}>"Use the original"</button>
        }
        <button type="button" class="end" on.click={place.close()}>"Cancel"</button>
        <button class="primary">
          if @is_removed { "Restore" } else { "Save" }
        </button>
      </footer>
    </form>
  </dialog.Dialog>
}

view Identity(edit id: Text, edit kind: Kind?) {
  <div class="identity">
    <label>"ID" <input autofocus placeholder="TST-8" value={edit @id}/></label>
    <label>
      "Kind"
      <select value={edit @kind}>
        <option value="">"Go by the ID"</option>
        for choice in Kind.all { <option value={choice.name}>{choice.label}</option> }
      </select>
    </label>
  </div>
}

fn options(ids: [Id]) -> List<combobox.Option> {
  ids.map(id => combobox.Option { value: id, label: id })
}

fn left_in_follows(typed: Str) -> List<Problem> {
  if typed.is_blank() { return [] }
  var advice =
    "Press Enter there on the IDs of items in this review, pick a suggestion, or clear it."
  _ = read_ids(typed) catch range { advice = range.message }
  [Problem { message: "“{typed.trim()}” in Follows isn't a link yet. {advice}" }]
}

// The IDs that were typed, or none of them unless each is an item's.
fn whole_ids(trace: Trace, typed: Str) -> List<Id> {
  ids = read_ids(typed) catch _ { return [] }
  if ids.all(id => trace.item(id) is not none) { ids } else { [] }
}

// The value of the suggestion that stands for the whole IDs in its label. It's no item's ID, so the
// list doesn't leave it out when that item is already chosen.
const as_typed = ""

view Follows(trace: Trace, id: Str, edit follows: List<Id>, edit search: Text) {
  var times_cleared = 0
  live typed = whole_ids(trace, @search)
  live matches = trace.now.keys().filter(other => {
    other != id
      and not @typed.has(other)
      and text_search.contains("{other} {trace.now[other].wording}", @search)
  })

  // Enter picks the first suggestion, unless she has moved to another.
  live first: List<combobox.Option> = if @typed.is_empty() {
    []
  } else {
    [combobox.Option { value: as_typed, label: @typed.join(", ") }]
  }

  fn choose(chosen: [combobox.Option]) {
    ids: List<Id> = chosen.flat_map(option => {
      if option.value == as_typed { whole_ids(trace, option.label) } else { [option.value] }
    })

    @follows = Set.of(ids).keys()
  }

  // Enter only gets this far while the list is closed. A new key empties the field.
  fn enter(key: KeyEvent) {
    if @typed.is_empty() or not key.in_text_field { return }
    key.prevent_default()
    choose(options(@follows) + @first)
    @search = ""
    @times_cleared += 1
    Window.focus("follows")
  }

  <div class="follows" on.keydown.enter={enter(event)}>
    <label for="follows">"Follows"</label>
    <combobox.MultiSelect
      key={@times_cleared}
      id="follows"
      placeholder="Find an item that this one depends on"
      chosen={options(@follows)}
      options={@first + options(@matches[..min(@matches.size, most_suggestions)])}
      on.search={@search = value}
      on.change={choose(value)}
    >
      view row(option) {
        <b class="id">{option.label}</b>
        <span class="suggestion">{trace.now.get(option.label)?.wording else ""}</span>
      }
    </combobox.MultiSelect>
  </div>
}

view VerdictsOn(review: Review, id: Str) {
  <ul class="verdicts" tabindex="-1">
    for link in review.trace.links_into(id) key link {
      verdict = review.verdicts.get(link) else continue
      <li>
        <span class="badge {verdict.ruling.name}">{verdict.ruling.label}</span>
        <span><b class="id">{arrow(link)}</b>" {verdict.reason}"</span>
        <button
          type="button"
          class="link"
          aria-label="Take back {arrow(link)}"
          on.click={await updates.withdraw(link)}
        >
          "Take back"
        </button>
      </li>
    }
  </ul>
}

// The dialog in which one item is reworded, relinked, added or removed.
import widgets/dialog
import widgets/toasts
import ../place
import ../rules/changes { forecast }
import ../rules/edits { Problem, Proposal, Row, propose, tidy_id, tidy_wording }
import ../rules/review { Review }
import ../rules/trace { Id, Item, Kind, Trace, Wording }
import ../updates
import ./follows { Follows, read_typing }
import ./parts { AskBeforeLeaving, ItemBadge, KindIcon, Marked, RulingBadge, arrow }
import ./paste { Problems }

// A row with an ID that's taken would reword that item, when she means to add one.
fn propose_row(trace: Trace, row: Row, is_new: Bool) -> Proposal {
  if is_new and trace.item(row.id) is not none {
    taken = Problem { message: "{row.id} is already taken." }
    return Proposal { items: Map(), problems: [taken] }
  }

  propose(trace, [row])
}

// `id` is none for an item that's being added, and `initial` is what the fields begin with.
pub view Editor(review: Review, id: Id?, initial: Item) {
  var typed_id = ""
  var chosen_kind: Kind? = if initial.kind == :test { :test } else { none }
  var opened_with = initial
  var draft = initial
  var follows_text = ""
  var shows_problems = false
  live row = Row {
    id: id else tidy_id(@typed_id),
    wording: tidy_wording(@draft.wording),
    kind: @chosen_kind,
    follows: @draft.follows,
  }

  live typing = read_typing(review.trace, @follows_text)
  live proposal = propose_row(review.trace, @row, is_new: id is none)
  live problems = @proposal.problems + @typing.problems()
  live current: Item? = if id is some(known) { review.trace.item(known) } else { none }
  live original: Item? = review.trace.before.get(id else "")
  live is_removed = id is some(known) and not review.trace.now.has(known)
  live has_typed =
    @draft != @opened_with or not @typed_id.is_empty() or not @follows_text.is_blank()

  fn save() {
    @shows_problems = true
    if not @problems.is_empty() { return }
    result = await updates.apply([@row]) catch problem {
      toasts.show(problem.words(), kind: :error)
      return
    }

    if result == :made { place.close() }
  }

  fn remove() {
    if await updates.remove(@row.id) == :called_off { return }
    toasts.show("{@row.id} was removed.")
    place.close()
  }

  if @has_typed { <AskBeforeLeaving/> }
  <dialog.Dialog
    class="wide-dialog"
    aria-labelledby="editor"
    on.close={place.close_after_asking(@has_typed)}
  >
    <form on.submit={await save()}>
      <header>
        if id is not none { <KindIcon kind={initial.kind}/> }
        <h2 id="editor">{id else "A new item"}</h2>
        if id is some(known) { <ItemBadge review={review} id={known}/> }
      </header>
      if @current is some(item) and item != @opened_with {
        <p class="overtaken warning" role="alert">
          "Another tab has changed this item, and saving would replace that. It now reads: "
          <q>{item.wording}</q>
        </p>
      }
      if id is none { <Identity id={edit @typed_id} kind={edit @chosen_kind}/> }
      <label>
        "Wording"
        <textarea class="wording" autofocus={id is not none} value={edit @draft.wording}></textarea>
      </label>
      if @original is some(before) and before.wording != @row.wording {
        <div class="comparison">
          <small class="muted">"Compared with when the review began"</small>
          <Marked wording={Wording { id: @row.id, before: before.wording, now: @row.wording }}/>
        </div>
      }
      <Follows
        trace={review.trace}
        id={@row.id}
        follows={edit @draft.follows}
        typing={@typing}
        on.type={@follows_text = value}
      />
      if id is some(known) { <VerdictsOn review={review} id={known}/> }
      if @proposal.problems.is_empty() {
        <p class="forecast" role="status">{forecast(review, @proposal.items)}</p>
      }
      if @shows_problems { <Problems problems={@problems}/> }
      <footer>
        if id is not none and not @is_removed {
          <button type="button" class="ghost danger" on.click={await remove()}>"Remove"</button>
        }
        if @original is some(before) and not before.says_the_same_as(@draft) {
          <button type="button" class="ghost" on.click={@draft = before}>"Use the original"</button>
        }
        <button type="button" class="end" on.click={place.close()}>"Cancel"</button>
        <button class="primary">
          if @is_removed { "Restore" } else { "Save" }
        </button>
      </footer>
    </form>
  </dialog.Dialog>
}

view Identity(edit id: Text, edit kind: Kind?) {
  <div class="identity">
    <label>"ID" <input autofocus placeholder="TST-8" value={edit @id}/></label>
    <label>
      "Kind"
      <select value={edit @kind}>
        <option value="">"Go by the ID"</option>
        for choice in Kind.all { <option value={choice.name}>{choice.label}</option> }
      </select>
    </label>
  </div>
}

view VerdictsOn(review: Review, id: Str) {
  <ul class="verdicts" tabindex="-1">
    for link in review.trace.links_into(id) key link {
      verdict = review.verdicts.get(link) else continue
      <li>
        <RulingBadge ruling={verdict.ruling}/>
        <span><b class="id">{arrow(link)}</b>" {verdict.reason}"</span>
        <button
          type="button"
          class="link"
          aria-label="Take back {arrow(link)}"
          on.click={await updates.withdraw(link)}
        >
          "Take back"
        </button>
      </li>
    }
  </ul>
}

// The dialog that takes new wording for many items at once, and shows what it would change.
import widgets/dialog
import widgets/toasts
import ../place
import ../rules/changes { Change, changes, forecast }
import ../rules/edits { Others }
import ../rules/review { Review }
import ../rules/sheet { read_sheet }
import ../rules/trace { Trace }
import ../updates
import ./parts { AndMore, AskBeforeLeaving, ChangeSummary }
import ./paste { IgnoredColumns, PasteField, Problems }

const hint = """
  ID    | Wording
  REQ-3 | The pump shall record every dose that it gives or refuses.
  """

const most_changes_shown = 100

pub view Importer(review: Review) {
  var text = ""
  var is_whole_set = false
  live others: Others = if @is_whole_set { :remove } else { :keep }
  live sheet = read_sheet(@text, purpose: :new_wording)
  live proposal = @sheet.propose(review.trace, @others)
  live differences = changes(Trace { before: review.trace.now, now: @proposal.items })
  live is_ready = @proposal.problems.is_empty() and not @differences.is_empty()

  fn take_it() {
    if not @is_ready { return }
    result = await updates.apply(@sheet.rows, @others) catch problem {
      toasts.show(problem.words(), kind: :error)
      return
    }

    if result == :called_off { return }
    place.close()
    place.show(:queue)
  }

  <dialog.Dialog
    class="wide-dialog"
    aria-labelledby="importer"
    on.close={place.close_after_asking(not @text.is_blank())}
  >
    <form on.submit={await take_it()}>
      <hgroup>
        <h2 id="importer">"Import new wording"</h2>
        <p>
          "An ID and its wording are enough. Add Kind and Follows columns to bring in new items or links."
        </p>
      </hgroup>
      <PasteField text={edit @text} label="New wording" placeholder={hint}/>
      <label>
        <input type="checkbox" checked={edit @is_whole_set}/>
        "This is the whole set, so remove any item that it leaves out"
      </label>
      if not @text.is_blank() {
        <AskBeforeLeaving/>
        <Problems problems={@proposal.problems}/>
        <IgnoredColumns sheet={@sheet}/>
        if @proposal.problems.is_empty() {
          <Preview differences={@differences}/>
          <p class="forecast" role="status">{forecast(review, @proposal.items)}</p>
        }
      }
      <footer>
        <button type="button" class="end" on.click={place.close()}>"Cancel"</button>
        <button class="primary" disabled={not @is_ready}>
          if @is_ready {
            "Import {@differences.size.with_noun("change", "changes")}"
          } else {
            "Import"
          }
        </button>
      </footer>
    </form>
  </dialog.Dialog>
}

view Preview(differences: [Change]) {
  if differences.is_empty() {
    <p class="muted">"This is the wording that the review already has."</p>
  } else {
    <ul class="preview" tabindex="0" aria-label="What would change">
      for change in differences[..min(differences.size, most_changes_shown)] key change.wording.id {
        <li><ChangeSummary change={change}/></li>
      }
      <AndMore class="more" total={differences.size} most_shown={most_changes_shown}/>
    </ul>
  }
}

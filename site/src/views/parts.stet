// The small pieces that every screen shows an item with.
import icons { Icon }
import router
import unicode
import extra/diff_view
import extra/prose_diff
import ../place
import ../rules/changes { Change }
import ../rules/findings { State }
import ../rules/outcome { Status }
import ../rules/questions { Ruling }
import ../rules/review { Review }
import ../rules/summary { status_label }
import ../rules/trace { Kind, Link, Wording }

pub view KindIcon(kind: Kind) {
  match kind {
    :requirement => <Icon name={icons.file_text}/>
    :design => <Icon name={icons.drafting_compass}/>
    :safeguard => <Icon name={icons.shield}/>
    :test => <Icon name={icons.flask_conical}/>
  }
}

pub view StatusBadge(status: Status) { <span class="badge {status.name}">{status.label}</span> }

pub view ItemBadge(review: Review, id: Str) {
  <span class="badge {review.status(id).name}">{status_label(review, id)}</span>
}

pub view StateBadge(state: State) {
  <span class="badge state {state.name}">{state.label}</span>
}

pub view RulingBadge(ruling: Ruling, ...span) {
  <span class="badge {ruling.name}" ...>{ruling.label}</span>
}

// The last line of a list that's cut short. Give it a class for the list's styles to reach it.
pub view AndMore(total: Int, most_shown: Int, ...li) {
  if total > most_shown { <li ...>"And {total - most_shown} more."</li> }
}

// Why a safeguard with this status blocks sign-off.
pub fn shortfall(status: Status) -> Str {
  if status == :removed { "Not covered" } else { "No valid test" }
}

pub view EditButton(id: Str) {
  <button class="ghost small end edit" aria-label="Edit {id}" on.click={place.open(:item(id))}>
    <Icon name={icons.pencil}/>"Edit"
  </button>
}

pub fn arrow(link: Link) -> Text { "{link.source} → {link.target}" }

fn paragraphs(text: Text?) -> List<prose_diff.Paragraph> {
  prose_diff.from_text(text else return [])
}

// The comparison has no mark for a blank line, and one on a space is easily missed.
fn has_the_same_words(wording: Wording) -> Bool {
  unicode.words(wording.before else "") == unicode.words(wording.now else "")
}

// An item's wording, with whatever has changed in it marked.
pub view Marked(wording: Wording) {
  if wording.is_changed() {
    <diff_view.Prose
      class="wording"
      before={paragraphs(wording.before)}
      after={paragraphs(wording.now)}
      whole_text
    />
    if has_the_same_words(wording) { <p class="respaced">"Only the spacing changed."</p> }
  } else {
    <p class="wording">{wording.now else ""}</p>
  }
}

pub view ChangeSummary(change: Change) {
  <p class="change">
    <b class="id">{change.wording.id}</b>
    " "
    <span class="badge changed">{change.verb()}</span>
    if not change.linked.is_empty() { " Now follows {change.linked.join(", ")}." }
    if not change.unlinked.is_empty() { " No longer follows {change.unlinked.join(", ")}." }
  </p>
  <Marked wording={change.wording}/>
}

// While this is drawn, the browser asks before the page is closed or reloaded.
pub view AskBeforeLeaving() {
  task ask {
    await router.ask_before_leaving("Leave, and lose what hasn't been saved?")
  }
}

// The review that's open, which the browser keeps between visits.
import json { Json }
import storage
import extra/undo
import widgets/dialog
import widgets/toasts
import ./rules/changes { work_done }
import ./rules/edits { Others, Row }
import ./rules/questions { Question, Ruling, Verdict }
import ./rules/review { Refusal, Review, Signature }
import ./rules/review_file { can_be_followed }
import ./rules/trace { Link }

data Saved { review: Review? = none }
Saved is Json { is_saved = true }

const storage_key = "review"
const most_undo_steps = 50
pub const replace_question = "Replace what another tab has saved?"

var history = undo.History<Saved>.new(max_steps: most_undo_steps)

// What the browser kept when this tab's latest save failed.
var kept_at_failure: Text? = none

fn read_saved(text: Str) -> Saved? {
  kept = try json.try_decode<Saved>(text)
  if kept.review is some(open) and not can_be_followed(open.trace) { none } else { kept }
}

// Undo would erase what another tab has done, so the history starts again after that.
live saved = storage.slot(
  storage_key,
  Saved {},
  from_text: read_saved,
  area: :unsent,
  on.outside_change: @history.clear(),
)

pub live review = @saved.value.review
pub live is_unreadable = @saved.is_unreadable
pub live is_unsaved = @saved.has_failed
pub live can_undo = @history.can_undo()
pub live can_redo = @history.can_redo()

fn save(next: Saved) {
  @saved.set(next)
  @kept_at_failure = if @saved.has_failed { kept_text() } else { none }
}

// After a failed save, the slot holds on to this tab's review, and no longer hears other tabs. This
// is what one of them has saved since, unless it only erased the review.
fn unheard_text() -> Text? {
  if not @saved.has_failed { return none }
  kept = try kept_text()
  if kept == @kept_at_failure or read_saved(kept) == Saved {} { none } else { kept }
}

fn warning_for(unheard: Str) -> Text {
  was = read_saved(@kept_at_failure else "")?.review
  lost = read_saved(unheard)?.review.map(now => work_done(was, now))
    else "a review that this tab can't read"
  advice = "To keep that, reload this tab. You can save its own review to a file first."
  "This tab couldn't save, and another has saved since. Going on would lose {lost}. {advice}"
}

// It asks again if the other tab saves more while she's reading the question.
fn may_save() -> Bool {
  var agreed: Text? = none
  while unheard_text() is some(unheard) and unheard != agreed {
    is_sure = await dialog.confirm(
      replace_question,
      detail: warning_for(unheard),
      accept: "Replace it",
      decline: "Keep it",
      is_destructive: true,
    )
    if not is_sure { return false }
    agreed = unheard
  }

  true
}

// Returns false if she chose to keep another tab's work instead, and so does each of its callers
// that has a result.
fn change<E>(make_change: pure fn(edit Review) fails E) -> Bool fails E {
  if not await may_save() { return false }
  @saved.read_again()
  before = @saved.value
  var next = copy before
  if edit next.review is some(open) { make_change(edit open) }
  save(next)
  if before != next { @history.record(before) }
  true
}

// Whether the browser keeps a review, even one that can't be read or that another tab has just
// begun.
pub fn is_taken() -> Bool {
  @saved.read_again()
  @saved.is_unreadable or @saved.value.review is not none
}

pub fn open(take next: Review) {
  if not await may_save() { return }
  save(Saved { review: next })
  @history.clear()
}

// The review as the browser keeps it, even if it can't be read.
pub fn kept_text() -> Text? { Storage.get(:unsent, storage_key) }

pub fn erase() {
  if not await may_save() { return }

  // The slot would copy unreadable text to another key, and save nothing until there's room to.
  _ = Storage.set(:unsent, storage_key, none)
  save(Saved {})
  @history.clear()
}

pub fn step_back() {
  if not @can_undo or not await may_save() { return }
  @saved.read_again()
  var value = copy @saved.value
  if @history.undo(edit value) { save(value) }
}

pub fn step_forward() {
  if not @can_redo or not await may_save() { return }
  @saved.read_again()
  var value = copy @saved.value
  if @history.redo(edit value) { save(value) }
}

pub fn judge(seen: Question, latest_needs_work: Verdict?, ruling: Ruling, reason: Str) -> Bool
    fails Refusal {
  now = Clock.now()
  await change(it => it.judge(seen, ruling, reason, now, latest_needs_work))
}

pub fn pass_all(source: Str, seen: [Question], reason: Str) -> Bool fails Refusal {
  now = Clock.now()
  await change(it => it.pass_all(source, seen, reason, now))
}

pub fn withdraw(link: Link) { _ = await change(it => it.withdraw(link)) }

// The rows are applied to the newest saved review, so another tab's work isn't lost. Returns false,
// and changes nothing, if they have a problem.
pub fn apply(rows: [Row], others: Others = :keep) -> Bool {
  await change(it => it.apply(rows, others)) catch problem {
    toasts.show(problem.words(), kind: :error)
    false
  }
}

pub fn remove(id: Str) -> Bool { await change(it => it.remove(id)) }

pub fn sign(seen: Review, name: Str) {
  signature = Signature { name, at: Clock.now() }
  _ = await change(it => it.sign(seen, signature)) catch refusal {
    toasts.show(refusal.message, kind: :error)
  }
}

// The review that's open, which the browser keeps between visits.
import json { Json }
import storage
import extra/undo
import widgets/toasts
import ./rules/edits { Others, Row }
import ./rules/questions { Question, Ruling, Verdict }
import ./rules/review { Refusal, Review, Signature }
import ./rules/review_file { can_be_followed }
import ./rules/trace { Link }

data Saved { review: Review? = none }
Saved is Json { is_saved = true }

const storage_key = "review"
const most_undo_steps = 50

var history = undo.History<Saved>.new(max_steps: most_undo_steps)

fn read_saved(text: Str) -> Saved? {
  kept = try json.try_decode<Saved>(text)
  if kept.review is some(open) and not can_be_followed(open.trace) { none } else { kept }
}

// Undo would erase what another tab has done, so the history starts again after that.
live saved = storage.slot(
  storage_key,
  Saved {},
  from_text: read_saved,
  area: :unsent,
  on.outside_change: @history.clear(),
)

pub live review = @saved.value.review
pub live is_unreadable = @saved.is_unreadable
pub live is_unsaved = @saved.has_failed
pub live can_undo = @history.can_undo()
pub live can_redo = @history.can_redo()

fn change<E>(make_change: pure fn(edit Review) fails E) fails E {
  before = @saved.change(it => {
    was = copy it
    if edit it.review is some(open) { make_change(edit open) }
    was
  })

  if before != @saved.value { @history.record(before) }
}

// Whether the browser keeps a review, even one that can't be read or that another tab has just
// begun.
pub fn is_taken() -> Bool {
  @saved.read_again()
  @saved.is_unreadable or @saved.value.review is not none
}

pub fn open(take next: Review) {
  @saved.set(Saved { review: next })
  @history.clear()
}

// The review as the browser keeps it, even if it can't be read.
pub fn kept_text() -> Text? { Storage.get(:unsent, storage_key) }

pub fn erase() {
  // The slot would copy unreadable text to another key, and save nothing until there's room to.
  _ = Storage.set(:unsent, storage_key, none)
  @saved.set(Saved {})
  @history.clear()
}

pub fn step_back() {
  @saved.read_again()
  var value = copy @saved.value
  if @history.undo(edit value) { @saved.set(value) }
}

pub fn step_forward() {
  @saved.read_again()
  var value = copy @saved.value
  if @history.redo(edit value) { @saved.set(value) }
}

pub fn judge(seen: Question, recalled: Verdict?, ruling: Ruling, reason: Str) fails Refusal {
  now = Clock.now()
  change(it => it.judge(seen, ruling, reason, now, recalled))
}

pub fn pass_all(source: Str, seen: [Question], reason: Str) fails Refusal {
  now = Clock.now()
  change(it => it.pass_all(source, seen, reason, now))
}

pub fn withdraw(link: Link) { change(it => it.withdraw(link)) }

// The rows are applied to the newest saved review, so another tab's work isn't lost. Returns false,
// and changes nothing, if they have a problem.
pub fn apply(rows: [Row], others: Others = :keep) -> Bool {
  change(it => it.apply(rows, others)) catch problem {
    toasts.show(problem.words(), kind: :error)
    return false
  }

  true
}

pub fn remove(id: Str) { change(it => it.remove(id)) }

pub fn sign(seen: Review, name: Str) {
  signature = Signature { name, at: Clock.now() }
  change(it => it.sign(seen, signature)) catch refusal {
    toasts.show(refusal.message, kind: :error)
  }
}

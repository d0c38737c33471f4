// The review that's open, which the browser keeps between visits. It's changed through `updates`.
import json { Json }
import storage
import ./rules/review { Review }
import ./rules/review_file { can_be_followed }
import ./undo_steps

pub data Saved { review: Review? = none }
Saved is Json { is_saved = true }

const storage_key = "review"

pub fn read_saved(text: Str) -> Saved? {
  kept = try json.try_decode<Saved>(text)
  if kept.review is some(open) and not can_be_followed(open.trace) { none } else { kept }
}

// Undo would erase what another tab has done, so its steps start again after that.
live saved = storage.slot(
  storage_key,
  Saved {},
  from_text: read_saved,
  area: :unsent,
  on.outside_change: undo_steps.forget(),
)

pub live review = @saved.value.review
pub live is_unreadable = @saved.is_unreadable
pub live is_unsaved = @saved.has_failed

// What the browser kept when this tab's latest save failed.
pub var kept_at_failure: Text? = none

// The review as the browser keeps it, even if it can't be read.
pub fn kept_text() -> Text? { Storage.get(:unsent, storage_key) }

// The review with whatever another tab has only just saved.
pub fn newest() -> Review? {
  @saved.read_again()
  @saved.value.review
}

// Whether the browser keeps a review, even one that can't be read or that another tab has just
// begun.
pub fn is_taken() -> Bool {
  @saved.read_again()
  @saved.is_unreadable or @saved.value.review is not none
}

pub fn save(take next: Review?) {
  @saved.set(Saved { review: next })
  @kept_at_failure = if @saved.has_failed { kept_text() } else { none }
}

pub fn erase() {
  // The slot would copy unreadable text to another key, and save nothing until there's room to.
  _ = Storage.set(:unsent, storage_key, none)
  save(none)
}

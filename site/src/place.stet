// Which screen is showing, and what's open over it.
import widgets/dialog
import ./rules/trace { Id, Link }

pub table Screen | label: Str {
  queue          | "Queue"
  items          | "Items"
  report         | "Report"
}

pub type Overlay =
  | item(Id)
  | new_item
  | new_test(safeguard: Id)
  | new_wording
  | pass_all(card: Link)
  | keys

pub var screen = Screen.queue
pub var overlay: Overlay? = none

pub fn show(next: Screen) { @screen = next }

pub fn open(take next: Overlay) { @overlay = next }

pub fn close() { @overlay = none }

// Escape, or a click outside a dialog, is too easy a way to lose what's been typed.
pub action close_after_asking(has_typed: Bool) {
  skip if running

  if not has_typed
      or await dialog.confirm(
        "Discard what you've typed?",
        accept: "Discard",
        decline: "Keep editing",
      ) {
    close()
  }
}

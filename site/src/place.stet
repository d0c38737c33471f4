// Which screen is showing, and what's open over it.
import ./rules/trace { Id }

pub table Screen | label: Str {
  queue          | "Queue"
  items          | "Items"
}

pub type Overlay = item(Id) | new_item

pub var screen = Screen.queue
pub var overlay: Overlay? = none

pub fn show(next: Screen) { @screen = next }

pub fn open(take next: Overlay) { @overlay = next }

pub fn close() { @overlay = none }

// Which screen is showing.
pub table Screen | label: Str {
  queue          | "Queue"
  items          | "Items"
}

pub var screen = Screen.queue

pub fn show(next: Screen) { @screen = next }

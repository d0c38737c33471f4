// The steps and readings that the page tests share.
import csv
import test_tabs { BrowserTab, TestFile, css, open_tab }
import ./rules/review { Review }
import ./rules/review_file { read_review }

pub fn open_example() -> BrowserTab {
  tab = open_tab("/")
  tab.click("Try the example")
  tab
}

// A heading, and then four items, each of which follows the one before.
pub const chain: List<Text> = [
  "ID    | Kind        | Wording                             | Follows",
  "REQ-1 | Requirement | A bolus is at most 25 mL.           |",
  "DES-1 | Design      | The screen accepts up to 25 mL.     | REQ-1",
  "SG-1  | Safeguard   | The motor is cut at 26 mL.          | DES-1",
  "TST-1 | Test        | Force the motor on. It's cut there. | SG-1",
]

pub const pump: List<Text> = [
  "ID    | Kind        | Wording                              | Follows",
  "REQ-1 | Requirement | A bolus is at most 25 mL.            |",
  "REQ-2 | Requirement | Every dose is logged.                |",
  "DES-1 | Design      | The screen accepts up to 25 mL.      | REQ-1",
  "DES-2 | Design      | The motor moves in steps of 0.05 mL. | REQ-1",
  "DES-3 | Design      | The log has each bolus.              | REQ-1, REQ-2",
  "SG-1  | Safeguard   | The motor is cut at 26 mL.           | DES-1",
  "TST-1 | Test        | Enter 25.1 mL. It's refused.         | DES-1",
  "TST-2 | Test        | Force the motor on. It's cut.        | SG-1",
]

pub fn begin_with(lines: [Text]) -> BrowserTab {
  tab = open_tab("/")
  tab.paste("Linked items", lines.join("\n"))
  tab.click("Start the review")
  tab
}

pub fn queued(tab: BrowserTab) -> List<Text> { tab.texts(css(".up-next li")) }

// The IDs on the card, from the top of the trail down to the item in question.
pub fn on_card(tab: BrowserTab) -> List<Text> { tab.texts(css(".passage .id")) }

pub fn rule_needs_work(tab: BrowserTab, reason: Str) {
  tab.type("Reason", reason)
  tab.click("Needs work")
}

pub fn go_to(tab: BrowserTab, screen: Str) { tab.click(css("[role=tab] span", text: screen)) }

pub fn pick(tab: BrowserTab, choice: Str) {
  tab.click("More")
  tab.click(choice)
}

pub fn restart_example(tab: BrowserTab) {
  pick(tab, "Start another review")
  tab.click("Erase it")
  tab.click("Try the example")
}

// Opens an item's dialog from the table, on whichever screen the test was.
pub fn open_item(tab: BrowserTab, id: Str) {
  go_to(tab, "Items")
  tab.click("Edit {id}")
}

pub fn reword(tab: BrowserTab, id: Str, wording: Str) {
  open_item(tab, id)
  tab.type("Wording", wording)
  tab.click("Save")
  go_to(tab, "Queue")
}

pub fn remove(tab: BrowserTab, id: Str) {
  open_item(tab, id)
  tab.click("Remove")
  go_to(tab, "Queue")
}

pub fn take_back(tab: BrowserTab, source: Str, target: Str) {
  open_item(tab, target)
  tab.click("Take back {source} → {target}")
  tab.click("Cancel")
  go_to(tab, "Queue")
}

pub fn open_import(tab: BrowserTab) { tab.click("Import wording") }

// Leaves the dialog open, with its preview.
pub fn paste_import(tab: BrowserTab, text: Str) {
  open_import(tab)
  tab.paste("New wording", text)
}

// Replaces the text in the open dialog.
pub fn retype_import(tab: BrowserTab, text: Str) { tab.type("New wording", text) }

pub fn mark_as_whole_set(tab: BrowserTab) {
  tab.click("This is the whole set, so remove any item that it leaves out")
}

// Fails unless the button counts this many changes.
pub fn import_changes(tab: BrowserTab, count: Int, text: Str) {
  paste_import(tab, text)
  tab.click("Import {count.with_noun("change")}")
}

// Returns the forecast.
pub fn import_whole_set(tab: BrowserTab, lines: [Text]) -> List<Text> {
  paste_import(tab, lines.join("\n"))
  mark_as_whole_set(tab)
  forecast = tab.texts(css(".forecast"))
  tab.click(css("dialog .primary"))
  forecast
}

// The same four items, with a test that has a limit of its own.
pub const limits: List<Text> =
  chain[..4] + ["TST-1 | Test | Force the motor on. It's cut by 26.5 mL. | SG-1"]

// REQ-1 is tightened, and each item below it is ruled to need work.
pub fn first_pass() -> BrowserTab {
  tab = begin_with(limits)
  reword(tab, "REQ-1", "A bolus is at most 10 mL.")
  for reason in ["Accept 10 mL", "Cut at 11 mL", "Check 11.5 mL"] { rule_needs_work(tab, reason) }
  tab
}

pub fn figures(tab: BrowserTab) -> List<Text> { tab.texts(css(".figures dd")) }

// What each item reads on the map.
pub fn map_statuses(tab: BrowserTab) -> List<Text> { tab.texts(css(".node .standing")) }

// Goes to the report, and looks for the button.
pub fn can_sign(tab: BrowserTab) -> Bool {
  go_to(tab, "Report")
  tab.is_visible("Sign off")
}

// The tab has to be on the report.
pub fn sign(tab: BrowserTab, name: Str) {
  tab.type("Your name", name)
  tab.click("Sign off")
}

const storage_key = "review"

// The browser keeps a review's file between this and a closing brace.
const kept_prefix = `{"review":`

// The text that the browser keeps.
pub fn kept(tab: BrowserTab) -> Text? { tab.stored(:unsent, storage_key) }

// Puts other text in its place, as another tab would.
pub fn set_kept(tab: BrowserTab, text: Str?, is_heard: Bool = true) {
  tab.store(:unsent, storage_key, text, is_heard)
}

pub fn kept_review(tab: BrowserTab) -> Review {
  text = kept(tab) else panic("the review is kept")
  read_review(text[kept_prefix.size..text.size - 1]) else panic("it can be read")
}

fn keep_review(tab: BrowserTab, file: Str) { set_kept(tab, kept_prefix + file + "}") }

pub fn open_saved(tab: BrowserTab, contents: Str) {
  tab.add_file("pump.json", "application/json", contents.bytes)
  tab.type(css("input[accept='.json']"), "pump.json")
}

// The ways in which a saved review can come to a tab.
pub type Source = file | browser | other_tab

pub fn open_from(source: Source, review: Str) -> BrowserTab {
  tab = open_tab("/")
  match source {
    :file => open_saved(tab, review)
    :browser | :other_tab => keep_review(tab, review)
  }

  if source == :browser { tab.reload() }
  tab
}

pub fn is_file_refused(tab: BrowserTab) -> Bool {
  tab.is_visible("That file can't be opened as a review.")
}

// Returns the file's text.
pub fn save_to_file(tab: BrowserTab) -> Text {
  pick(tab, "Save the review to a file")
  last_download(tab).text()
}

pub fn last_download(tab: BrowserTab) -> TestFile {
  tab.downloads().last() else panic("nothing was downloaded")
}

pub fn downloaded_rows(tab: BrowserTab) -> List<List<Text>> {
  csv.rows(last_download(tab).text(), ',')
}

// Works through the example's queue. REQ-1's change runs down to SG-1's only test, and REQ-2's
// stops after one design.
pub fn judge_example(tab: BrowserTab) {
  rule_needs_work(tab, "Lower the limit")    // DES-1
  for _ in 0..2 { tab.click("Unaffected") }  // DES-2, from each requirement
  rule_needs_work(tab, "Read more often")    // DES-3
  rule_needs_work(tab, "Cut it sooner")      // SG-1
  tab.type("Reason", "Still refused")
  for _ in 0..3 { tab.click("Unaffected") }  // TST-1, SG-2 and TST-4
  rule_needs_work(tab, "Expect 11 mL")       // TST-2
}

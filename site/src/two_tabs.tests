// What a tab may do to another's work once its own save has failed.
import random
import test_tabs { BrowserTab, css, open_tab }
import ./steps {
  begin_with, figures, go_to, import_changes, kept, open_item, paste_import, pick, pump,
  restart_example, reword, rule_needs_work, set_kept,
}

with test_tabs

fn is_asking(tab: BrowserTab) -> Bool { tab.is_visible("Replace what another tab has saved?") }

// One of three links is judged in the browser's copy, and all three in this tab's.
fn with_unsaved_press() -> BrowserTab {
  tab = begin_with(pump)
  reword(tab, "REQ-1", "A bolus is at most 10 mL.")
  tab.click("Unaffected")
  tab.set_storage_full(true)
  tab.click("All 2 unaffected…")
  tab.click("Rule all 2 Unaffected")
  tab.set_storage_full(false)
  tab
}

test "after a failed save, Undo asks before it erases another tab's verdict" {
  (tab, other) = (with_unsaved_press(), open_tab("/"))
  expect figures(other)[0] == "1 of 3"
  rule_needs_work(other, "Finer steps")
  tab.click("Undo")
  expect figures(other) == ["2 of 3", "1", "1", "1 of 1"]
  expect tab.has_text(css("dialog"), "would lose the verdict on REQ-1 → DES-2.")
  tab.click("Keep it")
  other.reload()
  expect figures(other) == ["2 of 3", "1", "1", "1 of 1"] and figures(tab)[0] == "3 of 3"
}

test "after a failed save, Undo asks before it erases a review that another tab began" {
  (tab, other) = (with_unsaved_press(), open_tab("/"))
  restart_example(other)
  other.click("Unaffected")
  tab.click("Undo")
  expect figures(other)[0] == "1 of 4"
  expect tab.has_text(css("dialog"), "the review “Infusion pump, release 2.4”, with 1 verdict.")
  tab.click("Keep it")
  other.reload()
  expect figures(other)[0] == "1 of 4" and figures(tab)[0] == "3 of 3"
}

test "after a failed save, Undo isn't asked about if no other tab has saved" {
  tab = with_unsaved_press()
  before = kept(tab)
  tab.click("Undo")
  expect not is_asking(tab) and figures(tab)[0] == "1 of 3" and kept(tab) == before
}

test "Replace it asks again if the other tab saved more while the dialog was open" {
  (tab, other) = (with_unsaved_press(), open_tab("/"))
  rule_needs_work(other, "Finer steps")
  tab.click("Undo")
  reword(other, "REQ-2", "Each dose is logged.")
  theirs = kept(other)
  tab.click("Replace it")
  expect kept(other) == theirs
  expect tab.has_text(css("dialog"), "the verdict on REQ-1 → DES-2 and the change to REQ-2.")
}

test "Replace it holds while saves go on failing, until another tab saves again" {
  tab = begin_with(pump)
  reword(tab, "REQ-1", "A bolus is at most 10 mL.")
  other = open_tab("/")
  tab.set_storage_full(true)
  tab.click("Unaffected")
  tab.set_storage_full(false)
  rule_needs_work(other, "Accept 10 mL")
  theirs = kept(other)

  tab.set_storage_full(true)
  tab.click("Unaffected")
  tab.click("Replace it")
  expect figures(tab)[0] == "2 of 3" and kept(tab) == theirs
  tab.click("Unaffected")
  expect not is_asking(tab) and figures(tab)[0] == "3 of 3" and kept(tab) == theirs

  tab.set_storage_full(false)
  set_kept(tab, `{"review":7}`)
  tab.click("Undo")
  expect is_asking(tab)
  expect tab.has_text(css("dialog"), "Going on would lose a review that this tab can't read.")
}

test "an edit or an import is refused, and says why, if an unheard save makes its row a bad one" {
  is_import = each(false, true)
  tab = begin_with(pump)
  import_changes(tab, 1, "REQ-3,A new rule")
  with_rule = kept(tab)
  import_changes(tab, 1, "DES-4,,A new design,REQ-3")
  with_design = kept(tab)
  set_kept(tab, with_rule)
  if is_import {
    paste_import(tab, "DES-4,Test,A test,REQ-3")
  } else {
    go_to(tab, "Items")
    tab.click("Add an item")
    for (field, text) in [("ID", "DES-4"), ("Kind", "Test"), ("Wording", "A test")] {
      tab.type(field, text)
    }
  }

  set_kept(tab, with_design, is_heard: false)
  tab.click(css("dialog .primary"))
  expect kept(tab) == with_design and tab.count(css("dialog")) == 1
  expect tab.has_text(css(".toast"), "DES-4 is a design, and can't become a test.")
}

test "after a failed save, nothing is asked if the other tab only erased the review" {
  (tab, other) = (with_unsaved_press(), open_tab("/"))
  pick(other, "Start another review")
  other.click("Erase it")
  tab.click("Undo")
  expect not is_asking(tab) and figures(other)[0] == "1 of 3"
}

test "a tab that missed another's save builds on it, and can't undo past it" {
  tab = begin_with(pump)
  reword(tab, "REQ-1", "A bolus is at most 10 mL.")
  tab.click("Unaffected")
  judged = kept(tab)
  tab.click("Undo")
  set_kept(tab, judged, is_heard: false)
  tab.click("REQ-1 → DES-2")
  tab.click("Unaffected")
  expect figures(tab)[0] == "2 of 3"
  tab.click("Undo")
  expect figures(tab)[0] == "1 of 3" and tab.is_disabled("Undo")
}

// Each way to change a review, and the links judged once it's been done in `about_to`'s review.
table Change     | judged: Str? {
  undo           | "0 of 3"
  undo_by_key    | "0 of 3"
  redo           | "2 of 3"
  verdict        | "2 of 3"
  verdict_by_key | "2 of 3"
  pass_all       | "3 of 3"
  edit_item      | "0 of 5"
  import_wording | "1 of 4"
  remove_item    | "1 of 4"
  take_back      | "0 of 3"
  sign           | "3 of 3"
  erase          | none
  open           | "0 of 4"
}

// A tab whose save has failed, and which is one press away from this change.
fn about_to(change: Change) -> BrowserTab {
  tab = begin_with(pump)
  reword(tab, "REQ-1", "A bolus is at most 10 mL.")
  tab.set_storage_full(true)
  for _ in 0..2 { tab.click("Unaffected") }
  tab.click("Undo")
  match change {
    :undo | :undo_by_key | :redo => {}
    :verdict | :verdict_by_key => tab.type("Reason", "Same steps")
    :pass_all => tab.click("All 2 unaffected…")
    :edit_item => {
      open_item(tab, "DES-1")
      tab.type("Wording", "Up to 10 mL.")
    }
    :import_wording => paste_import(tab, "REQ-2,Each dose is logged.")
    :remove_item => open_item(tab, "TST-1")
    :take_back => open_item(tab, "DES-1")
    :sign => {
      for _ in 0..2 { tab.click("Unaffected") }
      go_to(tab, "Report")
      tab.type("Your name", "Ines")
    }
    :erase | :open => pick(tab, "Start another review")
  }

  if change == :open { tab.click("Erase it") }
  tab.set_storage_full(false)
  tab
}

fn make(tab: BrowserTab, change: Change) {
  match change {
    :undo => tab.click("Undo")
    :undo_by_key => tab.press_in("Undo", "ctrl+z")
    :redo => tab.click("Redo")
    :verdict => tab.click("Unaffected")
    :verdict_by_key => tab.press_in("Reason", "ctrl+.")
    :pass_all => tab.click("Rule all 2 Unaffected")
    :edit_item => tab.click("Save")
    :import_wording => tab.click("Import 1 change")
    :remove_item => tab.click("Remove")
    :take_back => tab.click("Take back REQ-1 → DES-1")
    :sign => tab.click("Sign off")
    :erase => tab.click("Erase it")
    :open => tab.click("Try the example")
  }
}

test "every change asks before it replaces another tab's work, and is made only after a yes" {
  set_time_limit(120s)
  change = each(Change.all)
  (tab, other) = (about_to(change), open_tab("/"))
  if change == :open { other.click("Try the example") }
  rule_needs_work(other, "Accept 10 mL")
  (theirs, mine) = (kept(other), tab.screen())
  make(tab, change)
  expect kept(other) == theirs and is_asking(tab)
  tab.click("Keep it")
  if change == :erase { pick(tab, "Start another review") }
  expect kept(other) == theirs and tab.screen() == mine

  make(tab, change)
  tab.click("Replace it")
  fresh = open_tab("/")
  expect kept(other) != theirs and figures(fresh).first() == change.judged
  expect tab.count(css("dialog")) == if change == :take_back { 1 } else { 0 }
}

type Step = reword | undo | redo | reload

const mix: List<Step> = [:reword, :reword, :reword, :undo, :undo, :redo, :reload]

test "whatever two tabs do, neither saves over what it hasn't shown, except after a yes" {
  set_time_limit(120s)
  var dice = random.new(each(1..=6))
  (tabs, watcher) = ([begin_with(pump), open_tab("/")], open_tab("/"))

  // The saved texts that each tab has shown, or has been allowed to replace.
  var known = [Set<Text?>(), Set<Text?>()]
  for number in 0..24 {
    (who, step, says_yes) = (dice.below(2), mix[dice.below(mix.size)], dice.below(3) == 0)
    (tab, before) = (tabs[who], kept(watcher))
    if tab.texts(css("main")) == watcher.texts(css("main")) { known[who].add(before) }
    tab.set_storage_full(dice.below(3) == 0)
    match step {
      :reword => import_changes(tab, 1, "REQ-1,Wording {number}")
      :undo => tab.press_in("More", "ctrl+z")
      :redo => tab.press_in("More", "ctrl+shift+z")
      :reload => tab.reload()
    }

    if is_asking(tab) {
      tab.click(if says_yes { "Replace it" } else { "Keep it" })
      if says_yes { known[who].add(before) }
      if not says_yes and step == :reword { tab.click("Cancel") }
    }

    expect kept(tab) == before or known[who].has(before)
  }
}

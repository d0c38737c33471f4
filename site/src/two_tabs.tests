// What a tab may do to another's work once its own save has failed.
import test_tabs { BrowserTab, css, open_tab }
import ./steps { begin_with, figures, flag, pump, restart_example, reword }

with test_tabs

fn kept(tab: BrowserTab) -> Text? { tab.stored(:unsent, "review") }

fn is_asking(tab: BrowserTab) -> Bool { tab.is_visible("Erase what another tab has saved?") }

// One of three links is judged in the browser's copy, and all three in this tab's.
fn with_unsaved_press() -> BrowserTab {
  tab = begin_with(pump)
  reword(tab, "REQ-1", "A bolus is at most 10 mL.")
  tab.click("Unaffected")
  tab.set_storage_full(true)
  tab.click("All 2 unaffected…")
  tab.click("Rule all 2 Unaffected")
  tab.set_storage_full(false)
  tab
}

test "after a failed save, Undo asks before it erases another tab's verdict" {
  (tab, other) = (with_unsaved_press(), open_tab("/"))
  expect figures(other)[0] == "1 of 3"
  flag(other, "Finer steps")
  tab.click("Undo")
  expect figures(other) == ["2 of 3", "1", "1", "1 of 1"]
  expect tab.has_text(css("dialog"), "would lose the verdict on REQ-1 → DES-2.")
  tab.click("Keep it")
  other.reload()
  expect figures(other) == ["2 of 3", "1", "1", "1 of 1"] and figures(tab)[0] == "3 of 3"
}

test "and before it erases another review" {
  (tab, other) = (with_unsaved_press(), open_tab("/"))
  restart_example(other)
  other.click("Unaffected")
  tab.click("Undo")
  expect figures(other)[0] == "1 of 4"
  expect tab.has_text(css("dialog"), "the review “Infusion pump, release 2.4”, with 1 verdict.")
  tab.click("Keep it")
  other.reload()
  expect figures(other)[0] == "1 of 4" and figures(tab)[0] == "3 of 3"
}

test "if no other tab has saved, Undo takes back the press unasked" {
  tab = with_unsaved_press()
  before = kept(tab)
  tab.click("Undo")
  expect not is_asking(tab) and figures(tab)[0] == "1 of 3" and kept(tab) == before
}

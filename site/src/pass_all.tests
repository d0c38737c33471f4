import test_tabs { BrowserTab, css, open_tab, role, wait }
import ./steps {
  begin_with, can_sign, downloaded_rows, figures, import_changes, kept, map_statuses, pump, queued,
  remove, reword, rule_needs_work, set_kept, take_back,
}

with test_tabs

const reason_field = "Reason for them all"

fn pass_all_button(tab: BrowserTab) -> List<Text> { tab.texts(css(".pass-all")) }

// The lower items in the dialog.
fn items_to_pass(tab: BrowserTab) -> List<Text> { tab.texts(css("dialog li .id")) }

fn respelled() -> BrowserTab {
  tab = begin_with(pump)
  reword(tab, "REQ-1", "A bolus is no more than 25 mL.")
  tab
}

fn all_passed() -> BrowserTab {
  tab = respelled()
  tab.click("All 3 unaffected…")
  tab.type(reason_field, " Same limit ")
  tab.click("Rule all 3 Unaffected")
  tab
}

// DES-1 needs work, and the other two designs wait.
fn tightened() -> BrowserTab {
  tab = begin_with(pump)
  reword(tab, "REQ-1", "A bolus is at most 10 mL.")
  rule_needs_work(tab, "Accept 10 mL")
  tab
}

test "the dialog for passing links marks the change, and lists each item's ID, kind and wording" {
  tab = respelled()
  tab.click("All 3 unaffected…")
  expect tab.texts(css("dialog del")) == ["at most"]
  expect tab.texts(css("dialog ins")) == ["no more than"]
  expect tab.texts(css("dialog li header > :not(svg), dialog li .wording")) == [
    "DES-1", "Design", "The screen accepts up to 25 mL.",
    "DES-2", "Design", "The motor moves in steps of 0.05 mL.",
    "DES-3", "Design", "The log has each bolus.",
  ]
}

test "passing links in one go gives each a verdict of its own, with one reason and one time" {
  tab = all_passed()
  expect figures(tab) == ["3 of 3", "3", "0", "1 of 1"] and tab.is_focused(css("#question"))
  expect can_sign(tab) and tab.count(css(".history tbody tr")) == 3
  expect tab.texts(css(".spread")) == ["Stopped at DES-1, DES-2, and DES-3."]
  tab.click(role(:button, "Verdicts"))
  rows = downloaded_rows(tab)[1..]
  expect rows.map(row => row[1..6].join(" | ")) == [
    "REQ-1 | DES-1 | Unaffected | Same limit | Stands",
    "REQ-1 | DES-2 | Unaffected | Same limit | Stands",
    "REQ-1 | DES-3 | Unaffected | Same limit | Stands",
  ]
  expect rows.all(row => row[0] == rows[0][0])
}

test "one Undo takes back all the links passed in one go, and one Redo brings them back" {
  tab = all_passed()
  tab.click("Undo")
  expect figures(tab) == ["0 of 3", "0", "0", "1 of 1"]
  expect tab.texts(css(".question ins")) == ["no more than"]
  tab.click("Redo")
  expect figures(tab) == ["3 of 3", "3", "0", "1 of 1"]
}

test "each link that was passed in one go is taken back, or lapses, by itself" {
  tab = all_passed()
  take_back(tab, "REQ-1", "DES-2")
  expect figures(tab) == ["2 of 3", "2", "0", "1 of 1"] and pass_all_button(tab).is_empty()
  reword(tab, "DES-3", "The log has each bolus and its time.")
  expect figures(tab) == ["1 of 3", "1", "0", "1 of 1"]
    and pass_all_button(tab) == ["All 2 unaffected…"]
}

test "passing links in one go leaves a Needs work standing, and the links it opened waiting" {
  tab = tightened()
  tab.click("All 2 unaffected…")
  expect items_to_pass(tab) == ["DES-2", "DES-3"]
  tab.click("Rule all 2 Unaffected")
  expect figures(tab) == ["3 of 5", "2", "1", "1 of 1"] and tab.is_focused(css("#question"))
  expect queued(tab) == ["DES-1 → SG-1", "DES-1 → TST-1"]
  expect not can_sign(tab) and tab.texts(css(".rework .id")) == ["DES-1"]
}

test "passing links below a Needs work shows that verdict, and the passes lapse with it" {
  tab = tightened()
  tab.click("All 2 unaffected…")
  tab.click("Rule all 2 Unaffected")
  wait(1s)
  tab.click("All 2 unaffected…")
  expect tab.texts(css("dialog .id")) == ["REQ-1", "DES-1", "SG-1", "TST-1"]
  expect items_to_pass(tab) == ["SG-1", "TST-1"]
  expect tab.texts(css("dialog del, dialog ins, dialog .carried"))
    == ["25", "10", "DES-1 needs work: Accept 10 mL"]
  tab.click("Rule all 2 Unaffected")
  expect figures(tab) == ["5 of 5", "4", "1", "1 of 1"]
  take_back(tab, "REQ-1", "DES-1")
  expect figures(tab) == ["2 of 3", "2", "0", "1 of 1"]
}

test "passing links in one go takes in those that were put off, and none from another item" {
  tab = respelled()
  reword(tab, "REQ-2", "Each dose is logged.")
  tab.click("Later")
  tab.type("Reason", "Same limit")
  tab.click("All 3 unaffected…")
  expect items_to_pass(tab) == ["DES-2", "DES-3", "DES-1"]
    and tab.value(reason_field) == "Same limit"
  tab.type(reason_field, "A second thought")
  tab.click("Cancel")
  expect queued(tab).size == 4 and tab.value("Reason") == "Same limit"

  tab.click("All 3 unaffected…")
  expect tab.value(reason_field) == "Same limit"
  tab.click("Rule all 3 Unaffected")
  expect figures(tab) == ["3 of 4", "2", "0", "1 of 1"] and queued(tab) == ["REQ-2 → DES-3"]
  expect map_statuses(tab).count(status => status == "Waiting") == 1

  // The links come back in their own order, with nothing typed.
  tab.click("Undo")
  expect queued(tab)[..2] == ["REQ-1 → DES-1", "REQ-1 → DES-2"]
  tab.click("REQ-1 → DES-2")
  expect tab.value("Reason") == ""
}

test "no key judges behind the dialog for passing links, and Escape asks before losing a reason" {
  tab = respelled()
  tab.click("All 3 unaffected…")
  tab.press("ctrl+.")
  tab.press("enter")
  tab.press("escape")
  expect items_to_pass(tab).is_empty() and queued(tab).size == 3

  tab.click("All 3 unaffected…")
  tab.type(reason_field, "Same limit")
  tab.press("escape")
  tab.click("Keep editing")
  expect tab.value(reason_field) == "Same limit"
}

test "passing links in one go leaves out a finding to check, which stays on the rework list" {
  (is_reworked, card) = (each(false, true), each("REQ-1 → DES-1", "REQ-1 → DES-2"))
  tab = tightened()
  if is_reworked {
    reword(tab, "DES-1", "The screen accepts up to 10 mL.")
  } else {
    reword(tab, "REQ-1", "A bolus is no more than 10 mL.")
  }

  tab.type("Reason", "Ask Ola")
  tab.click(card)
  tab.click("All 2 unaffected…")
  expect items_to_pass(tab) == ["DES-2", "DES-3"]
  expect tab.texts(css(".left-out"))
    == ["This leaves out DES-1. A finding that's To check is answered on its own card."]
  tab.click("Rule all 2 Unaffected")
  expect queued(tab)[0] == "REQ-1 → DES-1" and tab.value("Reason") == "Ask Ola"
  expect not can_sign(tab)
    and tab.texts(css(".rework .id, .rework .state")) == ["DES-1", "To check"]
}

test "the dialog for passing links names up to three that it leaves out, and counts any more" {
  (count, named) = each((3, "DES-1, DES-2, and DES-3"), (4, "4 items"))
  tab = begin_with(["REQ-1,,A rule,"] + List.filled_by(6, n => "DES-{n + 1},,A design,REQ-1"))
  reword(tab, "REQ-1", "A new rule")
  for _ in 0..count { rule_needs_work(tab, "Follow it") }
  reword(tab, "REQ-1", "A newer rule")
  tab.click("All {6 - count} unaffected…")
  expect tab.texts(css(".left-out"))
    == ["This leaves out {named}. A finding that's To check is answered on its own card."]
}

test "a card doesn't offer to pass links in one go if findings leave only one to pass" {
  tab = tightened()
  rule_needs_work(tab, "Finer steps")
  reword(tab, "REQ-1", "A bolus is no more than 10 mL.")
  expect queued(tab).size == 3
  for link in queued(tab) {
    tab.click(link)
    expect pass_all_button(tab).is_empty()
  }
}

test "the dialog for passing links shows what has become of each, since passing accepts that" {
  tab = begin_with(pump)
  remove(tab, "SG-1")
  import_changes(tab, 3, """
      ID    | Kind   | Wording                         | Follows
      DES-1 | Design | The screen accepts up to 10 mL. | REQ-1
      TST-1 | Test   | Enter 10.1 mL. It's refused.    |
      TST-2 | Test   | Force the motor on. It's cut.   | DES-1
      """)
  expect queued(tab)[..3] == ["DES-1 → TST-1", "DES-1 → SG-1", "DES-1 → TST-2"]
  tab.click("All 3 unaffected…")
  expect items_to_pass(tab) == ["TST-1", "SG-1", "TST-2"]
  expect tab.texts(css("dialog li .badge, dialog li ins")) == ["reworded", "10.1", "removed"]
  expect tab.texts(css("dialog li > p")) == [
    "The link from DES-1 to TST-1 was dropped.",
    "SG-1 was removed. A removed safeguard blocks sign-off until every link into it is ruled Unaffected.",
    "It newly follows DES-1.",
  ]
  tab.click("Rule all 3 Unaffected")
  expect queued(tab) == ["SG-1 → TST-2"] and figures(tab)[3] == "0 of 0"
}

fn alerts(tab: BrowserTab) -> List<Text> { tab.texts(css("dialog [role=alert]")) }

test "the dialog for passing links follows another tab's verdicts, and says so" {
  tab = respelled()
  tab.click("All 3 unaffected…")
  expect alerts(tab).is_empty()
  other = open_tab("/")
  rule_needs_work(other, "Say it the same way")
  expect items_to_pass(tab) == ["DES-2", "DES-3"]
  expect alerts(tab) == ["Another tab has changed these links. Please read them again."]

  other.click("All 2 unaffected…")
  other.click("Rule all 2 Unaffected")
  expect items_to_pass(tab).is_empty() and tab.is_disabled("Rule Unaffected")
}

test "passing links in one go gives no verdict if this tab hadn't heard of a change to one" {
  is_judged = each(false, true)
  other = respelled()
  tab = open_tab("/", browser: "second")
  set_kept(tab, kept(other))
  tab.click("All 3 unaffected…")
  tab.type(reason_field, "Same limit")
  other.click("REQ-1 → DES-3")
  if is_judged {
    rule_needs_work(other, "Log the limit")
  } else {
    reword(other, "DES-3", "The log is full.")
  }

  newer = kept(other)
  set_kept(tab, newer, is_heard: false)

  tab.click("Rule all 3 Unaffected")
  expect kept(tab) == newer and tab.value(reason_field) == "Same limit"
  expect alerts(tab)
    == ["Another tab has changed these links. Please read them again. Your press gave no verdicts."]
  tab.click("Rule all {if is_judged { 2 } else { 3 }} Unaffected")
  expect figures(tab)[..3] == if is_judged { ["3 of 3", "2", "1"] } else { ["3 of 3", "3", "0"] }
}

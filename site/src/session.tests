import json
import test_tabs { BrowserTab, css, open_tab }
import ./rules/trace { Item, Items, Trace }
import ./steps {
  begin_with, chain, figures, go_to, judge_example, keep_review, kept, open_example, pick, queued,
  restart_example, reword, set_kept, sign,
}

with test_tabs

fn open_saved(tab: BrowserTab, contents: Str) {
  tab.add_file("pump.json", "application/json", contents.bytes)
  tab.type(css("input[accept='.json']"), "pump.json")
}

// These two were saved before lost links took a verdict.
const over_a_removal: Str = embed "rules/golden/signed_over_a_removal.review.json"
const after_a_rewording: Str = embed "rules/golden/signed_after_a_rewording.review.json"

// And this one before a finding outlasted its verdict.
const over_a_finding: Str = embed "rules/golden/signed_over_a_finding.review.json"

const refusal = "That file can't be opened as a review."

type Source = file | browser | other_tab

fn open_from(source: Source, review: Str) -> BrowserTab {
  tab = open_tab("/")
  match source {
    :file => open_saved(tab, review)
    :browser | :other_tab => keep_review(tab, review)
  }

  if source == :browser { tab.reload() }
  tab
}

test "a review that was signed over a removal opens unsigned, and says why until it's signed" {
  tab = open_from(each(Source.all), over_a_removal)
  expect queued(tab) == ["DES-1 → SG-1", "SG-1 → TST-1"]
  expect tab.has_text(css(".outdated"), "Ines signed it on Mar 1, 2027")
  expect tab.has_text(css(".outdated"), "Those now take one, so the signature was taken off.")

  for _ in 0..2 { tab.click("Unaffected") }
  tab.reload()
  tab.click("Read the report and sign off")
  expect tab.count(css("#signature")) == 0 and tab.count(css(".outdated")) == 1
  sign(tab, "Ola")
  expect tab.count(css("#signature")) == 1 and tab.count(css(".outdated")) == 0
}

test "a review that was signed over a finding opens unsigned, and the same when it's saved again" {
  set_time_limit(120s)
  tab = open_from(each(Source.all), over_a_finding)
  pick(tab, "Save the review to a file")
  colleague = open_tab("/", browser: "colleague")
  open_saved(colleague, tab.downloads()[0].text())
  for opened in [tab, colleague] {
    expect queued(opened) == ["SG-1 → TST-1"] and figures(opened) == ["2 of 3", "2", "1", "0 of 1"]
    expect opened.has_text(css(".outdated"), "with a finding that was never checked.")
    go_to(opened, "Report")
    expect opened.count(css("#signature")) == 0
    expect opened.texts(css(".findings .state")) == ["Done", "Not needed", "To check"]
    expect opened.texts(css(".history .badge"))
      == ["Needs work", "Needs work", "Needs work", "Unaffected", "Unaffected"]
  }
}

test "a review that was signed over a removal and a finding gives both reasons" {
  first_version = over_a_finding
    .replace(`"stet_version":2,`, "")
    .replace(`"before":{`, `"before":{"T9":{"kind":"test","wording":"Gone","follows":["SG-1"]},`)
  tab = open_from(:file, first_version)
  expect tab.has_text(css(".outdated"), "with no verdict on a removed item or a dropped link.")
  expect tab.has_text(css(".outdated"), "It was also saved with a finding still to check.")
}

test "an older review that has lost no link opens signed, with its verdict" {
  tab = open_from(each(Source.all), after_a_rewording)
  tab.click("Read the signed report")
  expect tab.has_text(css("#signature"), "Signed off by Ines") and tab.count(css(".outdated")) == 0
  expect tab.texts(css(".history td b")) == ["REQ-1 → DES-1"] and figures(tab)[0] == "1 of 1"
}

test "a saved file opens in another browser just as it was" {
  tab = open_example()
  judge_example(tab)
  pick(tab, "Save the review to a file")
  colleague = open_tab("/", browser: "colleague")
  open_saved(colleague, tab.downloads()[0].text())
  expect figures(colleague) == ["9 of 9", "4", "4", "2 of 3"]
}

test "a file whose wording was changed under its verdicts doesn't open" {
  tab = open_example()
  judge_example(tab)
  pick(tab, "Save the review to a file")
  colleague = open_tab("/", browser: "colleague")
  open_saved(
    colleague,
    tab.downloads()[0].text().replace(`"wording":"Enter a bolus`, `"wording":"Skip a bolus`),
  )
  expect colleague.is_visible(refusal)
  expect colleague.is_visible("Try the example")
}

test "an older file that's refused for its circle isn't said to be altered" {
  tab = open_from(:file, over_a_removal.replace(`["REQ-1"]}}}`, `["REQ-1","SG-1"]}}}`))
  expect tab.is_visible(refusal) and not tab.has_text(css("body"), "altered")
}

test "whatever is wrong with a file, it gets the same words, and nothing is kept" {
  contents: Str = each("\{}", "", "ID,Wording", after_a_rewording[..100], `{"stet_version":99}`)
  tab = open_from(:file, contents)
  expect tab.is_visible(refusal) and kept(tab) is none
}

test "the downloaded items begin the next review" {
  tab = open_example()
  pick(tab, "Download the items as CSV")
  pick(tab, "Start another review")
  tab.click("Erase it")
  tab.paste("Linked items", tab.downloads()[0].text())
  tab.type("Name of the review", "Release 2.5")
  tab.click("Start the review")
  go_to(tab, "Items")
  expect tab.is_visible("Release 2.5")
  expect tab.is_visible("The pump shall sound an alarm within 15 seconds of a blocked line.")
}

test "starting another review asks first, and leaves nothing behind" {
  tab = open_example()
  tab.click("Unaffected")
  tab.type("Reason", "Half typed")
  go_to(tab, "Report")
  pick(tab, "Start another review")
  tab.click("Cancel")
  expect figures(tab)[0] == "1 of 4"

  pick(tab, "Start another review")
  tab.click("Erase it")
  tab.click("Try the example")
  expect figures(tab)[0] == "0 of 4" and tab.is_disabled("Undo")
  tab.click("Unaffected")
  expect tab.value("Reason") == ""
}

test "a review that another tab begins doesn't inherit this tab's half-typed reason" {
  tab = open_example()
  tab.type("Reason", "About the last release")
  restart_example(open_tab("/"))
  expect tab.value("Reason") == ""
}

type Leftover = reason | put_off | chosen | refusal | report | dialog

test "whatever a tab was doing, it shows a new review as a new tab would" {
  set_time_limit(120s)
  tab = open_example()
  match each(Leftover.all) {
    :reason => tab.type("Reason", "Half typed")
    :put_off => tab.click("Later")
    :chosen => tab.click("REQ-2 → DES-3")
    :refusal => tab.click("Needs work")
    :report => go_to(tab, "Report")
    :dialog => tab.click("Edit DES-1")
  }

  restart_example(open_tab("/"))
  expect tab.texts(css("main, dialog")) == open_tab("/").texts(css("main, dialog"))
  expect tab.value("Reason") == ""
}

test "a kept review that can't be read is reported" {
  tab = open_tab("/")
  set_kept(tab, `{"review":7}`)
  tab.reload()
  expect tab.has_text(css(".pitch [role=alert]"), "can't be read")
}

test "a kept review whose links run in a circle can't be read" {
  tab = begin_with(["DES-1,,One,", "DES-2,,Two,DES-1", "DES-3,,Three,DES-2"])
  reword(tab, "DES-1", "New")
  circular = (kept(tab) else panic("the review is kept")).replace(
    `"New","follows":[]`,
    `"New","follows":["DES-3"]`,
  )
  set_kept(tab, circular)
  tab.reload()
  expect tab.count(css(".question")) == 0
  expect tab.has_text(css(".pitch [role=alert]"), "can't be read")
  tab.click("Save what was kept")
  expect tab.downloads()[0].text() == circular
}

// Designs with the IDs A, B and C. "A BA" is A, and B following A.
table Links         | before: Str | now: Str   | is_sound: Bool {
  straight          | "A BA CB"   | "A BA CB"  | true
  moved_and_removed | "A BA CB"   | "A CA"     | true
  loop_on_itself    | "A BA"      | "AA BA"    | false
  circle_now        | "A BA CB"   | "AC BA CB" | false
  circle_before     | "AB BA C"   | "C"        | false
  through_a_dropped | "A BA"      | "AB B"     | false
  through_a_removed | "A BA CB"   | "AC CB"    | false
  repeated          | "A BA"      | "A BAA"    | false
  leading_nowhere   | "A BA"      | "A BC"     | false
}

fn designs(outline: Str) -> Items {
  Map.of(outline.words().list(), word => {
    ids: List<Text> = word.chars.list().map(letter => "{letter}")
    (ids[0], Item { kind: :design, wording: "Words", follows: ids[1..] })
  })
}

test "wherever a review comes from, it opens just when its links can be followed" {
  set_time_limit(120s)
  links = each(Links.all)
  items = json.encode(Trace { before: designs(links.before), now: designs(links.now) })
  tab = open_from(each(Source.all), `{"title":"T","verdicts":[],"lapses":[],"trace":` + items + "}")
  expect tab.is_visible("Import wording") == links.is_sound
  expect tab.is_visible("Try the example") != links.is_sound
}

test "a kept review that can't be read is replaced only after a yes, and can be saved first" {
  tab = open_tab("/")
  set_kept(tab, `{"review":7}`)
  tab.reload()
  tab.click("Try the example")
  expect kept(tab) == `{"review":7}`
  tab.click("Cancel")
  tab.click("Save what was kept")
  expect tab.downloads()[0].text() == `{"review":7}`

  tab.click("Try the example")
  tab.click("Erase it")
  expect figures(tab)[0] == "0 of 4" and tab.stored_keys(:unsent) == ["review"]
}

test "starting a review doesn't replace one that this tab hadn't heard of" {
  other = open_example()
  other.click("Unaffected")
  tab = open_tab("/", browser: "second")
  set_kept(tab, kept(other), is_heard: false)
  tab.click("Try the example")
  expect figures(tab)[0] == "1 of 4"
  tab.click("Cancel")
  expect figures(tab)[0] == "1 of 4"
}

test "the example replaces pasted items only after a yes" {
  tab = open_tab("/")
  tab.paste("Linked items", chain.join("\n"))
  tab.click("Try the example")
  expect kept(tab) is none
  tab.click("Keep them")
  expect tab.value("Linked items") == chain.join("\n") and kept(tab) is none

  tab.click("Try the example")
  tab.click("Discard")
  expect figures(tab)[0] == "0 of 4"
}

type Opener = example | saved_file | own_items

fn open_by(tab: BrowserTab, opener: Opener) {
  match opener {
    :example => tab.click("Try the example")
    :saved_file => open_saved(tab, after_a_rewording)
    :own_items => tab.click("Start the review")
  }
}

test "opening a review asks about each thing that it would lose, and any no loses nothing" {
  set_time_limit(120s)
  (opener, is_kept) = (each(Opener.all), each(false, true))
  pasted = if opener == :own_items or each(false, true) { chain.join("\n") } else { " " }
  tab = open_tab("/")
  if is_kept { set_kept(tab, `{"review":7}`) }
  before = kept(tab)
  tab.paste("Linked items", pasted)
  tab.type("Name of the review", "Release 2.5")

  var answers = List<(Text, Text)>()
  if opener != :own_items and not pasted.is_blank() { answers.push(("Discard", "Keep them")) }
  if is_kept { answers.push(("Erase it", "Cancel")) }
  for place, (_, no) in answers {
    open_by(tab, opener)
    for (yes, _) in answers[..place] { tab.click(yes) }
    tab.click(no)
    expect tab.value("Linked items") == pasted and tab.value("Name of the review") == "Release 2.5"
    expect kept(tab) == before
  }

  open_by(tab, opener)
  for (yes, _) in answers { tab.click(yes) }
  expect tab.count(css("dialog")) == 0 and figures(tab).size == 4
}

test "a verdict that can't be saved isn't lost in silence" {
  tab = open_example()
  tab.set_storage_full(true)
  tab.click("Unaffected")
  expect tab.has_text(css("body"), "Your changes couldn't be saved on this device.")
}

test "no run of clicks and typing breaks the page" {
  set_time_limit(120s)
  tab = open_example()
  judge_example(tab)
  tab.run_random_steps(80)
}

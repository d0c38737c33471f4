// Beginning a review asks before it erases one that's kept, or items that were pasted.
import test_tabs { BrowserTab, css, open_tab }
import ./rules/golden_files { after_a_rewording }
import ./steps { chain, figures, kept, open_example, open_saved, set_kept }

with test_tabs

test "a kept review that can't be read is replaced only after a yes, and can be saved first" {
  tab = open_tab("/")
  set_kept(tab, `{"review":7}`)
  tab.reload()
  tab.click("Try the example")
  expect kept(tab) == `{"review":7}`
  tab.click("Cancel")
  tab.click("Save what was kept")
  expect tab.downloads()[0].text() == `{"review":7}`

  tab.click("Try the example")
  tab.click("Erase it")
  expect figures(tab)[0] == "0 of 4" and tab.stored_keys(:unsent) == ["review"]
}

test "starting a review doesn't replace one that this tab hadn't heard of" {
  other = open_example()
  other.click("Unaffected")
  tab = open_tab("/", browser: "second")
  set_kept(tab, kept(other), is_heard: false)
  tab.click("Try the example")
  expect figures(tab)[0] == "1 of 4"
  tab.click("Cancel")
  expect figures(tab)[0] == "1 of 4"
}

test "the example replaces pasted items only after a yes" {
  tab = open_tab("/")
  tab.paste("Linked items", chain.join("\n"))
  tab.click("Try the example")
  expect kept(tab) is none
  tab.click("Keep them")
  expect tab.value("Linked items") == chain.join("\n") and kept(tab) is none

  tab.click("Try the example")
  tab.click("Discard")
  expect figures(tab)[0] == "0 of 4"
}

type Opener = example | saved_file | own_items

fn open_by(tab: BrowserTab, opener: Opener) {
  match opener {
    :example => tab.click("Try the example")
    :saved_file => open_saved(tab, after_a_rewording)
    :own_items => tab.click("Start the review")
  }
}

test "opening a review asks about each thing that it would lose, and any no loses nothing" {
  set_time_limit(120s)
  (opener, is_kept) = (each(Opener.all), each(false, true))
  pasted = if opener == :own_items or each(false, true) { chain.join("\n") } else { " " }
  tab = open_tab("/")
  if is_kept { set_kept(tab, `{"review":7}`) }
  before = kept(tab)
  tab.paste("Linked items", pasted)
  tab.type("Name of the review", "Release 2.5")

  var answers = List<(Text, Text)>()
  if opener != :own_items and not pasted.is_blank() { answers.push(("Discard", "Keep them")) }
  if is_kept { answers.push(("Erase it", "Cancel")) }
  for place, (_, no) in answers {
    open_by(tab, opener)
    for (yes, _) in answers[..place] { tab.click(yes) }
    tab.click(no)
    expect tab.value("Linked items") == pasted and tab.value("Name of the review") == "Release 2.5"
    expect kept(tab) == before
  }

  open_by(tab, opener)
  for (yes, _) in answers { tab.click(yes) }
  expect tab.count(css("dialog")) == 0 and figures(tab).size == 4
}

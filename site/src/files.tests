// Saving a review or its items to a file, and opening that.
import test_tabs { open_tab }
import ./rules/golden_files { after_a_rewording }
import ./steps {
  figures, go_to, is_file_refused, judge_example, kept, open_example, open_from, open_saved, pick,
  save_to_file,
}

with test_tabs

test "a saved file opens in another browser just as it was" {
  tab = open_example()
  judge_example(tab)
  file = save_to_file(tab)
  colleague = open_tab("/", browser: "colleague")
  open_saved(colleague, file)
  expect figures(colleague) == ["9 of 9", "4", "4", "2 of 3"]
}

test "a file whose wording was changed under its verdicts doesn't open" {
  tab = open_example()
  judge_example(tab)
  file = save_to_file(tab)
  colleague = open_tab("/", browser: "colleague")
  open_saved(colleague, file.replace(`"wording":"Enter a bolus`, `"wording":"Skip a bolus`))
  expect is_file_refused(colleague)
  expect colleague.is_visible("Try the example")
}

test "every file that can't be opened is refused in the same words, and nothing is kept" {
  contents: Str = each("\{}", "", "ID,Wording", after_a_rewording[..100], `{"stet_version":99}`)
  tab = open_from(:file, contents)
  expect is_file_refused(tab) and kept(tab) is none
}

test "the downloaded items begin the next review" {
  tab = open_example()
  pick(tab, "Download the items as CSV")
  pick(tab, "Start another review")
  tab.click("Erase it")
  tab.paste("Linked items", tab.downloads()[0].text())
  tab.type("Name of the review", "Release 2.5")
  tab.click("Start the review")
  go_to(tab, "Items")
  expect tab.is_visible("Release 2.5")
  expect tab.is_visible("The pump shall sound an alarm within 15 seconds of a blocked line.")
}

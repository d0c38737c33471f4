// Saving a review or its items to a file, and opening that.
import test_tabs { css, open_tab, role }
import ./rules/golden_files { after_a_rewording, after_rework }
import ./steps {
  begin_with, figures, go_to, is_file_refused, judge_example, kept, open_example, open_from,
  open_saved, pick, pump, reword, rule_needs_work, save_to_file, sign,
}

with test_tabs

test "a saved file opens in another browser just as it was" {
  tab = open_example()
  judge_example(tab)
  file = save_to_file(tab)
  colleague = open_tab("/", browser: "colleague")
  open_saved(colleague, file)
  expect figures(colleague) == ["9 of 9", "4", "4", "2 of 3"]
}

test "a file whose wording was changed under its verdicts doesn't open" {
  tab = open_example()
  judge_example(tab)
  file = save_to_file(tab)
  colleague = open_tab("/", browser: "colleague")
  open_saved(colleague, file.replace(`"wording":"Enter a bolus`, `"wording":"Skip a bolus`))
  expect is_file_refused(colleague)
  expect colleague.is_visible("Try the example")
}

test "every file that can't be opened is refused in the same words, and nothing is kept" {
  contents: Str = each("\{}", "", "ID,Wording", after_a_rewording[..100], `{"stet_version":99}`)
  tab = open_from(:file, contents)
  expect is_file_refused(tab) and kept(tab) is none
}

test "the downloaded items begin the next review" {
  tab = open_example()
  pick(tab, "Download the items as CSV")
  pick(tab, "Start another review")
  tab.click("Erase it")
  tab.paste("Linked items", tab.downloads()[0].text())
  tab.type("Name of the review", "Release 2.5")
  tab.click("Start the review")
  go_to(tab, "Items")
  expect tab.is_visible("Release 2.5")
  expect tab.is_visible("The pump shall sound an alarm within 15 seconds of a blocked line.")
}

const signed_figures: List<Text> = ["5 of 5", "5", "0", "1 of 1"]

test "a review with no name is called Change review, and so are its downloads and its file" {
  tab = begin_with(pump)
  reword(tab, "REQ-1", "A bolus is at most 10 mL.")
  rule_needs_work(tab, "Accept 10 mL")
  reword(tab, "DES-1", "The screen accepts up to 10 mL.")
  tab.click("Done")
  for _ in 0..4 { tab.click("Unaffected") }
  go_to(tab, "Report")
  sign(tab, "Ines")
  expect tab.texts(css("h1")) == ["Change review"] and figures(tab) == signed_figures

  for sheet in ["Rework list", "Findings", "Verdicts"] { tab.click(role(:button, sheet)) }
  _ = save_to_file(tab)
  expect tab.downloads().map(file => file.name) == [
    "Change review - rework.csv",
    "Change review - findings.csv",
    "Change review - verdicts.csv",
    "Change review.review.json",
  ]
}

test "a file of today's version opens signed, and is saved again as the same text" {
  tab = open_from(:file, after_rework)
  tab.click("Read the signed report")
  expect tab.has_text(css("#signature"), "Signed off by Ines") and figures(tab) == signed_figures
  expect save_to_file(tab) == after_rework
}

// Opening the reviews that earlier versions of the page saved.
import test_tabs { css, open_tab }
import ./rules/golden_files { after_a_rewording, over_a_finding, over_a_removal }
import ./steps {
  Source, figures, go_to, is_file_refused, open_from, open_saved, queued, save_to_file, sign,
}

with test_tabs

test "a review that was signed over a removal opens unsigned, and says why until it's signed" {
  tab = open_from(each(Source.all), over_a_removal)
  expect queued(tab) == ["DES-1 → SG-1", "SG-1 → TST-1"]
  expect tab.has_text(css(".outdated"), "Ines signed it on Mar 1, 2027")
  expect tab.has_text(css(".outdated"), "Those now take one, so the signature was taken off.")

  for _ in 0..2 { tab.click("Unaffected") }
  tab.reload()
  tab.click("Read the report and sign off")
  expect tab.count(css("#signature")) == 0 and tab.count(css(".outdated")) == 1
  sign(tab, "Ola")
  expect tab.count(css("#signature")) == 1 and tab.count(css(".outdated")) == 0
}

test "a review that was signed over a finding opens unsigned, and the same when it's saved again" {
  set_time_limit(120s)
  tab = open_from(each(Source.all), over_a_finding)
  file = save_to_file(tab)
  colleague = open_tab("/", browser: "colleague")
  open_saved(colleague, file)
  for opened in [tab, colleague] {
    expect queued(opened) == ["SG-1 → TST-1"] and figures(opened) == ["2 of 3", "2", "1", "0 of 1"]
    expect opened.has_text(css(".outdated"), "with a finding that was never checked.")
    go_to(opened, "Report")
    expect opened.count(css("#signature")) == 0
    expect opened.texts(css(".findings .state")) == ["Done", "Not needed", "To check"]
    expect opened.texts(css(".history .badge"))
      == ["Needs work", "Needs work", "Needs work", "Unaffected", "Unaffected"]
  }
}

test "a review that was signed over a removal and a finding gives both reasons" {
  first_version = over_a_finding
    .replace(`"stet_version":2,`, "")
    .replace(`"before":{`, `"before":{"T9":{"kind":"test","wording":"Gone","follows":["SG-1"]},`)
  tab = open_from(:file, first_version)
  expect tab.has_text(css(".outdated"), "with no verdict on a removed item or a dropped link.")
  expect tab.has_text(css(".outdated"), "It was also saved with a finding still to check.")
}

test "an older review that has lost no link opens signed, with its verdict" {
  tab = open_from(each(Source.all), after_a_rewording)
  tab.click("Read the signed report")
  expect tab.has_text(css("#signature"), "Signed off by Ines") and tab.count(css(".outdated")) == 0
  expect tab.texts(css(".history td b")) == ["REQ-1 → DES-1"] and figures(tab)[0] == "1 of 1"
}

test "an older file that's refused for its circle isn't said to be altered" {
  tab = open_from(:file, over_a_removal.replace(`["REQ-1"]}}}`, `["REQ-1","SG-1"]}}}`))
  expect is_file_refused(tab) and not tab.has_text(css("body"), "altered")
}

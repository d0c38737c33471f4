import test_tabs { css, open_tab }
import ./example
import ./steps {
  begin_with, figures, go_to, import_changes, kept_review, mark_as_whole_set, open_example,
  paste_import, pump, queued,
}

with test_tabs

test "an import shows what differs from the present wording, and then queues it" {
  tab = open_example()
  tab.click("Unaffected")
  paste_import(tab, """
    REQ-1\tThe pump shall limit a single bolus dose to 10 mL, or to 1 mL for a child.
    REQ-3\tThe pump shall record every dose that it gives.
    req-4\tThe pump shall run for six hours on its battery.
    """)
  expect tab.texts(css(".preview .change")) == ["REQ-1 reworded", "REQ-4 reworded"]
  expect tab.texts(css(".preview del")) == ["2", "four"]
    and tab.texts(css(".preview ins")) == ["1", "six"]
  expect tab.texts(css(".forecast")) == ["1 verdict will lapse. 2 links will join the queue."]
  tab.click("Import 2 changes")
  expect queued(tab).size == 5 and queued(tab).last() == "REQ-4 → DES-5"
}

test "importing the same wording twice changes nothing" {
  tab = open_example()
  import_changes(tab, 1, "REQ-4,Six hours.")
  paste_import(tab, "REQ-4,Six hours.")
  expect tab.is_visible("This is the wording that the review already has.")
    and tab.is_disabled("Import")
}

test "rows with a kind, no headings and no links keep the links that they have" {
  tab = open_example()
  paste_import(tab, "SG-1 | Safeguard | The motor is cut at 11 mL.")
  expect tab.texts(css(".preview .change")) == ["SG-1 reworded"]
}

test "an ID with a word processor's hyphen isn't added beside the item that it means" {
  tab = open_example()
  paste_import(tab, "REQ\u{2011}4,Six hours.")
  expect tab.texts(css(".problems li"))
    == ["Line 1: REQ\u{2011}4 looks like REQ-4, but has other characters in it. Type it again."]
  expect tab.is_disabled("Import")
}

test "a quote that takes in other rows stops an import, and a new review" {
  table_text = "REQ-1||Warn.|\nDES-1||\"Low|REQ-1\nSG-1||Buzz.|REQ-1\nDES-2||At least 5\"|REQ-1"
  (tab, fresh) = (open_example(), open_tab("/", browser: "fresh"))
  paste_import(tab, table_text)
  fresh.paste("Linked items", table_text)
  expect tab.is_disabled("Import") and fresh.is_disabled("Start the review")
  for shown in [tab, fresh] {
    expect shown.texts(css(".problems li")) == [
      "Line 2: A quoted cell that begins here has both a line break and a bar, so it may have taken in other rows. Close its quote, or take the bar out.",
    ]
  }
}

test "one bad row stops the whole import" {
  tab = open_example()
  paste_import(tab, "ID,Kind,Wording\nREQ-4,,Six hours.\nSG-1,Design,Not a safeguard now.")
  expect tab.texts(css(".problems li"))
    == ["Line 3: SG-1 is a safeguard, and can't become a design."]
  expect tab.is_disabled("Import")
}

test "importing the whole set removes and relinks, and can leave safeguards without tests" {
  tab = open_example()
  lines =
    example.items.replace("| SG-2", "| DES-3").lines().filter(line => not line.starts_with("TST-7"))
  paste_import(tab, lines.join("\n"))
  mark_as_whole_set(tab)
  expect tab.texts(css(".preview .change"))[2..]
    == ["TST-5 relinked Now follows DES-3. No longer follows SG-2.", "TST-7 removed"]
  tab.click("Import 4 changes")
  expect tab.texts(css(".node:has(.untested) .name")) == ["SG-2", "SG-3"]
}

const both_wordings = """
  ID    | Wording                   | New wording
  REQ-1 | A bolus is at most 25 mL. | A bolus is at most 10 mL.
  REQ-2 | Every dose is logged.     |
  """

test "an import with Wording and New wording reads New wording where it's filled in" {
  tab = begin_with(pump)
  paste_import(tab, both_wordings)
  expect tab.texts(css(".preview .change")) == ["REQ-1 reworded"]
    and tab.count(css(".ignored")) == 0
  tab.click("Import 1 change")
  expect figures(tab) == ["0 of 3", "0", "0", "1 of 1"]
}

test "a row from a Markdown table, with no headings, rewords its item and keeps its links" {
  tab = begin_with(pump)
  import_changes(tab, 1, both_wordings)
  paste_import(tab, "| DES-1 | Design | The screen accepts up to 10 mL. |")
  expect tab.texts(css(".preview .change")) == ["DES-1 reworded"]
  tab.click("Import 1 change")
  expect figures(tab) == ["0 of 5", "0", "0", "1 of 1"]
}

test "a review begins with Wording and an import takes New wording, whichever column is first" {
  (old_heading, is_new_first) = (each("Wording", "Description"), each(false, true))
  lines: List<Text> = [
    ("ID", old_heading, "New wording", "Follows"),
    ("REQ-1", "One", "Uno", ""),
    ("DES-1", "Two", "", "REQ-1"),
  ].map(((id, was, now, follows)) => {
    if is_new_first { "{id},{now},{was},{follows}" } else { "{id},{was},{now},{follows}" }
  })

  tab = open_tab("/")
  tab.paste("Linked items", lines.join("\n"))
  expect tab.texts(css(".ignored")) == ["These columns aren't read: New wording."]
  tab.click("Start the review")
  go_to(tab, "Items")
  expect tab.texts(css("td .wording")) == ["One", "Two"]

  paste_import(tab, lines.join("\n").replace("Two", "Dos"))
  expect tab.texts(css(".preview ins")) == ["Uno", "Dos"] and tab.count(css(".ignored")) == 0
}

test "New wording with no Wording column is read both at the start and on import" {
  tab = begin_with(["ID,New wording,Follows", "REQ-1,One,", "DES-1,Two,REQ-1"])
  paste_import(tab, "ID,New wording\nREQ-1,Uno")
  expect tab.texts(css(".preview del, .preview ins")) == ["One", "Uno"]
}

test "a second column of wording isn't read, and any text under New wording is" {
  tab = open_tab("/")
  tab.paste("Linked items", "ID,Wording,Text,Follows\nREQ-1,One,Uno,\nDES-1,Two,Dos,REQ-1")
  expect tab.texts(css(".ignored")) == ["These columns aren't read: Text."]
  tab.click("Start the review")
  expect kept_review(tab).trace.now.map((_, item) => item.wording) == ["One", "Two"]

  import_changes(tab, 1, "ID,Wording,New wording\nREQ-1,One,-")
  expect kept_review(tab).trace.now["REQ-1"].wording == "-"
}

test "an import lists a hundred of its changes, and its button counts them all" {
  tab = begin_with(["REQ-1,,A rule,"] + List.filled_by(12, n => "SG-{n + 1},,A guard,REQ-1"))
  paste_import(tab, List.filled_by(101, n => "DES-{n + 1},A design").join("\n"))
  expect tab.texts(css(".preview .change")) == List.filled_by(100, n => "DES-{n + 1} added")
  expect tab.texts(css(".preview > li"))[100..] == ["And 1 more."]
  expect tab.is_visible("Import 101 changes")
}

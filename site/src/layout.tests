import test_tabs { BrowserTab, css, open_tab }
import ./steps { begin_with, figures, go_to, judge_example, open_example, pump, reword }

with test_tabs

fn fits(tab: BrowserTab) -> Bool { not tab.overflows_horizontally(css("html")) }

test "every screen fits a phone" {
  set_time_limit(120s)
  tab = open_tab("/")
  tab.resize(360, 740)
  expect fits(tab)
  tab.click("Try the example")
  expect fits(tab)
  judge_example(tab)
  for screen in ["Queue", "Items", "Report"] {
    go_to(tab, screen)
    expect fits(tab)
  }

  reword(tab, "DES-1", "The dose screen accepts up to 10 mL.")
  expect tab.is_visible("Still needs work") and fits(tab)
}

test "on a phone, the dialog's reason and buttons stay in reach below hundreds of links" {
  set_time_limit(120s)
  designs = List.filled_by(200, n => "DES-{n} | Design | It takes the dose as it's given. | REQ-1")
  tab = begin_with(["REQ-1 | Requirement | A bolus is at most 25 mL. |"] + designs)
  reword(tab, "REQ-1", "A bolus is no more than 25 mL.")
  tab.resize(360, 740)
  tab.click("All 200 unaffected…")
  tab.type("Reason for them all", "The limit is the same. ".repeat(40))
  expect tab.count(css("dialog li")) == 200 and not tab.overflows_horizontally(css(".links"))
  for part in ["h2", "textarea", ".end", ".primary"] {
    box = tab.bounding_box(css("dialog {part}"))
    expect box.x >= 0 and box.y >= 0 and box.x + box.width <= 360 and box.y + box.height <= 740
  }

  tab.click("Rule all 200 Unaffected")
  expect figures(tab)[0] == "200 of 200"
}

test "a printed draft says that it's one, and has no controls" {
  set_time_limit(120s)
  tab = open_example()
  go_to(tab, "Report")
  expect tab.is_visible("Print") and tab.is_visible("Import wording")
  tab.set_printing(true)
  expect not tab.is_visible("Print") and not tab.is_visible("Import wording")
  expect tab.is_visible(css(".history th button", text: "Verdict"))
  expect tab.is_visible("This is a draft. It can't be signed off until these are settled.")
}

// The width that's printed on, in CSS pixels, with Chromium's margins or with an inch on each side.
table Paper       | width: Int {
  letter          | 739
  a4              | 716
  a4_with_margins | 601
}

fn print_on(tab: BrowserTab, paper: Paper) {
  tab.set_printing(true)
  tab.resize(paper.width, 1000)
}

fn are_on(tab: BrowserTab, paper: Paper, selector: Str) -> Bool {
  tab.bounding_boxes(css(selector)).all(box => box.x + box.width <= F64(paper.width) + 0.5)
}

const address = "https://docs.example.com/sites/PumpProgram/Shared%20Documents/Risk%20Management/Dosing/Bolus_Limit_Rationale_Rev_C.docx"

test "a long web address in a reason leaves every column of the printed verdicts on the paper" {
  set_time_limit(120s)
  tab = begin_with(pump)
  reword(tab, "REQ-1", "A bolus is no more than 25 mL.")
  tab.paste("Reason", "See {address}")
  tab.click("Unaffected")
  reword(tab, "REQ-1", "No bolus is over 25 mL.")
  tab.click("All 3 unaffected…")
  tab.click("Rule all 3 Unaffected")
  go_to(tab, "Report")
  tab.type("Your name", "Ines")
  tab.click("Sign off")
  for paper in Paper.all {
    print_on(tab, paper)
    cells = tab.texts(css(".history td"))
    expect cells.size == 20 and are_on(tab, paper, ".history td")
    expect not tab.overflows_horizontally(css(".history td"))
    expect cells[2] == "See {address}" and cells[4] == "Lapsed because REQ-1 changed"
  }
}

import test_tabs { BrowserTab, css, open_tab }
import ./steps {
  begin_with, figures, go_to, import_whole_set, judge_example, on_card, open_example, pump, reword,
  sign,
}

with test_tabs

fn fits(tab: BrowserTab) -> Bool { not tab.overflows_horizontally(css("html")) }

test "every screen fits a phone" {
  set_time_limit(120s)
  tab = open_tab("/")
  tab.resize(360, 740)
  expect fits(tab)
  tab.click("Try the example")
  expect fits(tab)
  judge_example(tab)
  for screen in ["Queue", "Items", "Report"] {
    go_to(tab, screen)
    expect fits(tab)
  }

  reword(tab, "DES-1", "The dose screen accepts up to 10 mL.")
  expect tab.is_visible("Still needs work") and fits(tab)
}

test "on a phone, the reason and buttons for passing hundreds of links stay in reach" {
  set_time_limit(120s)
  designs = List.filled_by(200, n => "DES-{n} | Design | It takes the dose as it's given. | REQ-1")
  tab = begin_with(["REQ-1 | Requirement | A bolus is at most 25 mL. |"] + designs)
  reword(tab, "REQ-1", "A bolus is no more than 25 mL.")
  tab.resize(360, 740)
  tab.click("All 200 unaffected…")
  tab.type("Reason for them all", "The limit is the same. ".repeat(40))
  expect tab.count(css("dialog li")) == 200 and not tab.overflows_horizontally(css(".links"))
  for part in ["h2", "textarea", ".end", ".primary"] {
    box = tab.bounding_box(css("dialog {part}"))
    expect box.x >= 0 and box.y >= 0 and box.x + box.width <= 360 and box.y + box.height <= 740
  }

  tab.click("Rule all 200 Unaffected")
  expect figures(tab)[0] == "200 of 200"
}

test "a printed draft says that it's one, and has no controls" {
  set_time_limit(120s)
  tab = open_example()
  go_to(tab, "Report")
  expect tab.is_visible("Print") and tab.is_visible("Import wording")
  tab.set_printing(true)
  expect not tab.is_visible("Print") and not tab.is_visible("Import wording")
  expect tab.is_visible(css(".history th button", text: "Verdict"))
  expect tab.is_visible("This is a draft. It can't be signed off until these are settled.")
}

// The width that's printed on, in CSS pixels, with Chromium's margins or with an inch on each side.
table Paper       | width: Int {
  letter          | 739
  a4              | 716
  a4_with_margins | 601
}

fn print_on(tab: BrowserTab, paper: Paper) {
  tab.set_printing(true)
  tab.resize(paper.width, 1000)
}

fn are_on(tab: BrowserTab, paper: Paper, selector: Str) -> Bool {
  tab.bounding_boxes(css(selector)).all(box => box.x + box.width <= F64(paper.width) + 0.5)
}

const address = "https://docs.example.com/sites/PumpProgram/Shared%20Documents/Risk%20Management/Dosing/Bolus_Limit_Rationale_Rev_C.docx"

test "a long web address in a reason leaves every column of the printed verdicts on the paper" {
  set_time_limit(120s)
  tab = begin_with(pump)
  reword(tab, "REQ-1", "A bolus is no more than 25 mL.")
  tab.paste("Reason", "See {address}")
  tab.click("Unaffected")
  reword(tab, "REQ-1", "No bolus is over 25 mL.")
  tab.click("All 3 unaffected…")
  tab.click("Rule all 3 Unaffected")
  go_to(tab, "Report")
  sign(tab, "Ines")
  for paper in Paper.all {
    print_on(tab, paper)
    cells = tab.texts(css(".history td"))
    expect cells.size == 20 and are_on(tab, paper, ".history td")
    expect not tab.overflows_horizontally(css(".history td"))
    expect cells[2] == "See {address}" and cells[4] == "Lapsed because REQ-1 changed"
  }
}

fn long(start: Str) -> Text { "{start}{"W".repeat(150)}" }

// Every ID, wording, reason and name is too long for a line. There are findings, lapsed verdicts, a
// new link and a removed safeguard. In the draft, both safeguards block sign-off.
fn report_of_long_texts(is_signed: Bool) -> BrowserTab {
  (top, design, guard, spare) = (long("REQ-"), long("DES-"), long("SG-1"), long("SG-2"))
  middle: List<Text> = ["{design},,{long("Screen")},{top}", "{guard},,{long("Stop")},{design}"]
  check = "{long("TST-")},,{long("Force")},{guard}"
  tab = open_tab("/")
  tab.paste("Linked items", (middle + ["{top},,Old,", check, "{spare},,Warn,{guard}"]).join("\n"))
  tab.paste("Name of the review", long("Release"))
  tab.click("Start the review")
  for wording in ["New", "Newer"] {
    _ = import_whole_set(tab, middle + ["{top},,{long(wording)},", "{check} {design}"])
    while tab.count(css(".question")) == 1 {
      needs_work = not is_signed or on_card(tab).last() == design
      tab.paste("Reason", long("Because"))
      tab.press(if needs_work { "ctrl+enter" } else { "ctrl+." })
    }
  }

  go_to(tab, "Report")
  if is_signed {
    tab.paste("Your name", long("Ines"))
    tab.click("Sign off")
  }

  tab
}

test "however long its texts are, nothing in the printed report runs off the paper or is cut" {
  set_time_limit(120s)
  is_signed = each(false, true)
  tab = report_of_long_texts(is_signed)
  expect tab.count(css(".blockers li")) == if is_signed { 0 } else { 2 }
  expect tab.count(css("#signature")) == if is_signed { 1 } else { 0 }
  for paper in Paper.all {
    print_on(tab, paper)
    expect fits(tab) and are_on(tab, paper, ".report :is(b, span, p, dd, td)")
    expect not tab.overflows_horizontally(css(".report :is(.history, li, p, h2, dd, th, td)"))
  }
}

// Nothing that was under way in one review carries over to the next.
import test_tabs { css, open_tab }
import ./steps { figures, go_to, open_example, pick, restart_example }

with test_tabs

test "starting another review asks first, and leaves nothing behind" {
  tab = open_example()
  tab.click("Unaffected")
  tab.type("Reason", "Half typed")
  go_to(tab, "Report")
  pick(tab, "Start another review")
  tab.click("Cancel")
  expect figures(tab)[0] == "1 of 4"

  pick(tab, "Start another review")
  tab.click("Erase it")
  tab.click("Try the example")
  expect figures(tab)[0] == "0 of 4" and tab.is_disabled("Undo")
  tab.click("Unaffected")
  expect tab.value("Reason") == ""
}

test "a review that another tab begins doesn't inherit this tab's half-typed reason" {
  tab = open_example()
  tab.type("Reason", "About the last release")
  restart_example(open_tab("/"))
  expect tab.value("Reason") == ""
}

type Leftover = reason | put_off | chosen | refusal | report | dialog

test "whatever a tab was doing, it shows a new review as a new tab would" {
  set_time_limit(120s)
  tab = open_example()
  match each(Leftover.all) {
    :reason => tab.type("Reason", "Half typed")
    :put_off => tab.click("Later")
    :chosen => tab.click("REQ-2 → DES-3")
    :refusal => tab.click("Needs work")
    :report => go_to(tab, "Report")
    :dialog => tab.click("Edit DES-1")
  }

  restart_example(open_tab("/"))
  expect tab.texts(css("main, dialog")) == open_tab("/").texts(css("main, dialog"))
  expect tab.value("Reason") == ""
}

import test_tabs { css, open_tab }
import ./views/visits { open_job }

with test_tabs

test "a new job starts at the empty editors, and nothing is compared until both are filled" {
  tab = open_tab("/")
  expect tab.is_visible("7 differences")
  tab.click("New job")
  expect tab.is_disabled("Compare")
  tab.click("Decide")
  expect tab.is_visible("There's nothing to compare yet")
  tab.click("Go to the plan and the report")
  tab.type("The plan", "s:1 a:1")
  tab.type("The report", "s:2 a:1")
  tab.click("Compare")
  expect tab.is_visible("1 difference")
}

test "nothing is compared while a line can't be read" {
  tab = open_job("s:1 a:1", "s:2 a:1\nnonsense")
  expect tab.is_visible("Some lines can't be read") and tab.count(css(".finding")) == 0
}

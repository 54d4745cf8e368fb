import json
import test_tabs { css, open_tab }
import ./job/large_row { large_row }
import ./views/visits { open_checklist, open_job }

with test_tabs

test "a new job starts at the empty editors, and nothing is compared until both are filled" {
  tab = open_tab("/")
  expect tab.is_visible("7 differences")
  tab.click("New job")
  expect tab.is_disabled("Compare")
  tab.click("Decide")
  expect tab.is_visible("There's nothing to compare yet")
  tab.click("Go to the plan and the report")
  tab.type("The plan", "s:1 a:1")
  tab.type("The report", "s:2 a:1")
  tab.click("Compare")
  expect tab.is_visible("1 difference")
}

test "nothing is compared while a line can't be read" {
  tab = open_job("s:1 a:1", "s:2 a:1\nnonsense")
  expect tab.is_visible("Some lines can't be read") and tab.count(css(".finding")) == 0
}

test "a row of 720 cables, with 440 of them wrong, gets its checklist" {
  set_time_limit(120s)
  tab = open_tab("/")
  job = Job(plan_text: large_row(20, false), report_text: large_row(20, true))
  tab.store(:local, "cables-job", json.encode(job))
  expect tab.texts(css(".summary h2")) == ["242 differences"]
  tab.click("Accept the harmless, repair the rest")
  tab.click("Repair")

  // Three spines have 80 cables each to unplug and plug, and 200 servers have no way round.
  expect tab.texts(css(".summary h2")) == ["0 of 480 steps done"]
  expect tab.count(css(".reason")) == 200
}

test "every screen fits a phone" {
  tab = open_checklist()
  tab.resize(360, 740)
  expect not tab.overflows_horizontally(css("figcaption"))
  for screen in ["Paste", "Decide", "Repair", "Record"] {
    tab.click(screen)
    expect not tab.overflows_horizontally(css("html"))
  }
}

test "random clicks and typing never make the page panic" {
  set_time_limit(120s)
  expect open_checklist().run_random_steps(80) succeeds
}

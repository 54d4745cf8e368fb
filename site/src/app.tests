import json
import test_tabs { BrowserTab, css, open_tab }
import ./job/editions { current_edition }
import ./job/large_rows { large_row }
import ./job/older_jobs { as_saved_by, begun_job, read_job }
import ./job/real_tables { chained_plan, half_a_crossing, leaves_only, three_tiers }
import ./rules/helpers { pasted }
import ./views/visits { open_checklist, open_job, open_saved, saved_in, tick_through }

with test_tabs

test "a new job starts at the empty editors, and nothing is compared until both are filled" {
  tab = open_tab("/")
  expect tab.is_visible("7 differences")
  tab.click("New job")
  expect tab.is_disabled("Compare")
  tab.click("Decide")
  expect tab.is_visible("There's nothing to compare yet")
  tab.click("Go to the plan and the report")
  tab.type("The plan", "s:1 a:1")
  tab.type("The report", "s:2 a:1")
  tab.click("Compare")
  expect tab.is_visible("1 difference")
}

test "nothing is compared while a line can't be read" {
  tab = open_job("s:1 a:1", "s:2 a:1\nnonsense")
  expect tab.is_visible("Some lines can't be read") and tab.count(css(".finding")) == 0
}

// A job as the page saved it when management cables counted as paths, with one step ticked.
fn open_older_job(console_port: Str) -> BrowserTab {
  console = "la:{console_port} oob:Eth1\nlb:{console_port} oob:Eth2\ns1:Eth2 lb:Eth49"
  plan = "core: s1\nspare: s1:Eth9 la:Eth52\ns1:Eth1 la:Eth49\n{console}"
  job = begun_job(plan, "s1:Eth3 la:Eth49\n{console}", ["la:Eth49 s1:Eth1 => la:Eth49 s1:Eth3"])
  open_saved(as_saved_by(0, job))
}

test "an older job keeps its ticks if it has no management ports" {
  expect open_older_job("Eth48").is_visible("1 of 2 steps done")
}

test "an older job's ticks don't pass to the steps that its management cables now call for" {
  // The tick was for unplugging the uplink, and would now say that a temporary cable is in.
  tab = open_older_job("Ma1")
  for screen in ["Paste", "Decide", "Record", "Repair"] {
    tab.click(screen)
    expect tab.texts(css("main h2")) == ["This job needs a fresh report"]
    expect not tab.is_visible("Keep the work and unlock")
  }

  tab.click("Untick, and go to the report")
  expect not tab.is_disabled("The report")
  tab.click("Repair")
  tab.click("Step 1")
  tab.reload()
  expect tab.is_visible("1 of 4 steps done")
}

test "a tick for pulling an uplink that now waits doesn't pass to another repair" {
  job = begun_job(three_tiers, leaves_only, [
    "la:Eth49 s1:Eth1 => la:Eth49 s1:Eth2",
    "c1:Eth3 lb:Eth50 => c1:Eth4 lb:Eth50",
  ])

  tab = open_saved(as_saved_by(3, job))
  expect tab.texts(css("main h2")) == ["This job needs a fresh report"]
  expect tab.count(css(".step")) == 0
  tab.click("Untick, and go to the report")
  expect tab.value("The plan") == three_tiers
  tab.click("Repair")
  expect tab.is_visible("0 of 2 steps done")
}

test "a tick that was saved while a cable was unaccounted for gives way to a fresh report" {
  job = begun_job(chained_plan, half_a_crossing, ["k1:Eth1 la:Eth1 => k1:Eth1 la:Eth2"])
  tab = open_saved(as_saved_by(4, job))
  expect tab.texts(css("main h2")) == ["This job needs a fresh report"]
  expect tab.count(css(".step")) == 0
  tab.click("Untick, and go to the report")
  expect tab.value("The plan") == chained_plan
}

test "the example keeps the ticks that editions 3 and 4 saved" {
  tab = open_checklist()
  tick_through(tab, 1, 3)
  job = read_job(saved_in(tab))
  expect saved_in(tab) == as_saved_by(current_edition, job)
  expect open_saved(as_saved_by(each(3, 4), job, has_skip_fields: true))
    .is_visible("3 of 18 steps done")
}

test "a job of any edition keeps its tick, unless its plan lists an address that lost its zeros" {
  set_time_limit(120s)
  address = "la:00:1c:73:00:05:01"
  note = each("", "management: {address}", "equivalent: {address}")
  job = begun_job(
    pasted("core: s1 s2 / host: / s1:Eth1 la:Eth49 / s2:Eth1 la:Eth50 / {note}"),
    pasted("s1:Eth7 la:Eth49 / s2:Eth1 la:Eth50"),
    ["la:Eth49 s1:Eth1 => la:Eth49 s1:Eth7"],
  )

  tab = open_tab("/")
  for edition in 0..=current_edition {
    tab.store(:local, "cables-job", as_saved_by(edition, job))
    tab.reload()
    is_stale = edition <= 4 and not note.is_empty()
    expect tab.texts(css("main h2"))
      == [if is_stale { "This job needs a fresh report" } else { "1 of 2 steps done" }]
  }
}

const lost_job = "Your saved job couldn't be read."

test "the page says that a saved job couldn't be read, until there's a new job" {
  expect not open_tab("/").is_visible(lost_job)
  tab = open_saved(`{"plan_text": 5`)
  expect tab.is_visible("7 differences") and tab.is_visible(lost_job)
  tab.reload()
  expect tab.is_visible(lost_job)
  tab.click("New job")
  expect not tab.is_visible(lost_job)
  tab.reload()
  expect not tab.is_visible(lost_job)
}

test "however a saved job is damaged, every screen says so until the example is changed" {
  set_time_limit(120s)
  whole = json.encode(Job(plan_text: "s:1 a:1", report_text: "s:2 a:1"))
  tab = open_saved(whole)
  expect not tab.is_visible(lost_job)

  damaged_texts: List<Text> = [
    "",
    "null",
    whole[..whole.size - 1],
    whole.replace(`"steps_done":0`, `"steps_done":-1`),
    whole.replace(`"decisions":{}`, `"decisions":{"a":"postpone"}`),
  ]
  for damaged in damaged_texts {
    tab.store(:local, "cables-job", damaged)
    tab.reload()
    for screen in ["Paste", "Repair", "Record", "Decide"] {
      tab.click(screen)
      expect tab.is_visible(lost_job)
    }

    expect tab.stored(:local, "cables-job") == damaged
    tab.click("Accept the harmless, repair the rest")
    expect not tab.is_visible(lost_job)
  }
}

test "a row of 720 cables, with 440 of them wrong, gets its checklist" {
  set_time_limit(120s)
  tab = open_tab("/")
  job = Job(plan_text: large_row(20, false), report_text: large_row(20, true))
  tab.store(:local, "cables-job", json.encode(job))
  expect tab.texts(css(".summary h2")) == ["242 differences"]
  tab.click("Accept the harmless, repair the rest")
  tab.click("Repair")

  // Three spines have 80 cables each to unplug and plug, and 200 servers have no way round.
  expect tab.texts(css(".summary h2")) == ["0 of 480 steps done"]
  expect tab.count(css(".reason")) == 200
}

test "every screen fits a phone" {
  tab = open_checklist()
  tab.resize(360, 740)
  expect not tab.overflows_horizontally(css("figcaption"))
  for screen in ["Paste", "Decide", "Repair", "Record"] {
    tab.click(screen)
    expect not tab.overflows_horizontally(css("html"))
  }
}

test "random clicks and typing never make the page panic" {
  set_time_limit(120s)
  expect open_checklist().run_random_steps(80) succeeds
}

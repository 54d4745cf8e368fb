// Skipping a repair and putting it back, on each screen.
import test_tabs { BrowserTab, css }
import ../job/older_jobs { as_saved_by, read_job }
import ../job/plain_reports { four_slips, tangled_plan, tangled_report, three_leaves }
import ../job/real_tables { leaves_only, three_tiers }
import ../repair/sections { skipped_advice }
import ../rules/helpers { pasted }
import ./visits { open_on, open_repairs, saved_in, tick_through }

with test_tabs

const for_la = "The cable from la:Eth49 is in s1:Eth7, not Eth1"
const for_lb = "No link is seen between lb:Eth49 and s1:Eth2"
const for_lc = "The cable from lc:Eth50 is in s2:Eth9, not Eth3"

const move_la: List<Text> = ["Unplug s1:Eth7", "Plug into s1:Eth1"]
const run_lb: List<Text> = ["Run a cable from lb:Eth49 to s1:Eth2"]
const move_lc: List<Text> = ["Unplug s2:Eth9", "Plug into s2:Eth3"]

fn commands(tab: BrowserTab) -> List<Text> { tab.texts(css(".step .order")) }

fn skipped(tab: BrowserTab) -> List<Text> { tab.texts(css(".skipped h3")) }

// This is for a job that lists a downtime, which hasn't been made.
fn put_back(tab: BrowserTab, headline: Str) {
  tab.click("Put back: {headline}")
  tab.click("No, put it back")
}

fn status_of(tab: BrowserTab, planned: Str) -> Text {
  row = tab.texts(css("[aria-label=Cables] tbody td:first-child")).find(planned)
  tab.texts(css("[aria-label=Cables] tbody td:last-child"))[row else panic("no such cable")]
}

test "a skipped repair is listed apart, is still marked, and can be put back" {
  set_time_limit(120s)
  tab = open_repairs(three_leaves, four_slips)
  expect commands(tab) == move_la + move_lc + run_lb
  expect tab.texts(css(".job button")) == ["Skip", "Skip", "Skip"]
  expect tab.count(css(".downtime .job")) == 1 and tab.count(css(".downtime button")) == 0

  tab.click("Skip: {for_lb}")
  expect commands(tab) == move_la + move_lc
  expect tab.texts(css(".tally"))[0].starts_with("2 safe repairs,")
  expect tab.texts(css(".skipped h2, .skipped h3")) == ["Skipped", for_lb]
  tab.click("Copy")
  expect tab.copied()?.contains("\nSKIPPED\n{skipped_advice}\n\n{for_lb}\n\nNEEDS DOWNTIME") == true

  tab.click("Record")
  expect status_of(tab, "lb:Eth49 s1:Eth2") == "Skipped"
  tab.click("Copy")
  expect tab.copied()?.trim() == three_leaves
  tab.click("Decide")
  expect tab.attribute("Repair: {for_lb}", "aria-pressed") == "true"

  tab.click("Repair")
  put_back(tab, for_lb)
  expect commands(tab) == move_la + move_lc + run_lb and tab.count(css(".skipped")) == 0
}

// la's repair is made, lc's is skipped, and lb's is made.
fn open_with_lc_skipped() -> BrowserTab {
  tab = open_repairs(three_leaves, four_slips)
  tick_through(tab, 1, 2)
  expect tab.count("Skip: {for_la}") == 0 and tab.count(css(".job button")) == 2
  tab.click("Skip: {for_lc}")
  expect tab.is_visible("2 of 3 steps done") and commands(tab) == move_la + run_lb
  tab.reload()
  expect tab.is_visible("2 of 3 steps done") and commands(tab) == move_la + run_lb
  tab.click("Step 3")
  tab
}

test "a repair is skipped while the job is locked, and its cable stays where it was" {
  set_time_limit(120s)
  tab = open_with_lc_skipped()
  expect tab.count(css(".cord.present[data-cable='lc:Eth50 s2:Eth9']")) == 1
  expect tab.count(css(".cord.present[data-cable='lc:Eth50 s2:Eth3']")) == 0
  tab.click("Record")
  expect ["la:Eth49 s1:Eth1", "lb:Eth49 s1:Eth2", "lc:Eth50 s2:Eth3"].map(it => status_of(tab, it))
    == ["Repaired", "Repaired", "Skipped"]
}

test "a repair is put back after the ticked steps, and stays there when they're unticked" {
  set_time_limit(120s)
  tab = open_with_lc_skipped()
  put_back(tab, for_lc)
  expect tab.is_visible("3 of 5 steps done") and commands(tab) == move_la + run_lb + move_lc
  tab.reload()
  expect tab.is_visible("3 of 5 steps done") and commands(tab) == move_la + run_lb + move_lc
  tab.click("Step 3")
  expect tab.is_visible("2 of 5 steps done") and commands(tab) == move_la + run_lb + move_lc
}

test "a step keeps its number when its tick is the only one, and is taken back" {
  set_time_limit(120s)
  uplinks = "s1:Eth1 la:Eth49 / s2:Eth1 la:Eth50 / s1:Eth2 lb:Eth49 / s2:Eth2 lb:Eth50"
  tab = open_repairs(
    pasted("core: s1 s2 / host: / {uplinks}"),
    pasted("s1:Eth7 la:Eth49 / s1:Eth2 lb:Eth49"),
  )
  missing = "No link is seen between la:Eth50 and s2:Eth1"
  tab.click("Skip: {missing}")
  tab.click("Step 1")
  put_back(tab, missing)
  steps = ["Run a cable from lb:Eth50 to s2:Eth2", "Run a cable from la:Eth50 to s2:Eth1"] + move_la
  expect tab.is_visible("1 of 4 steps done") and commands(tab) == steps

  if each(true, false) {
    tab.click("Step 1")
  } else {
    for label in ["Paste", "Untick every step", "Untick", "Repair"] { tab.click(label) }
  }

  expect tab.is_visible("0 of 4 steps done") and commands(tab) == steps
  tab.reload()
  for screen in ["Paste", "Repair"] { tab.click(screen) }
  expect tab.is_visible("0 of 4 steps done") and commands(tab) == steps

  tab.click("Step 1")
  tab.double_click("Step 1")
  tab.click("Record")
  expect ["lb:Eth50 s2:Eth2", "la:Eth50 s2:Eth1", "la:Eth49 s1:Eth1"].map(it => status_of(tab, it))
    == ["Repaired", "To repair", "To repair"]
}

test "a skip lasts through keeping the work, and ends when its decision is changed" {
  set_time_limit(120s)
  tab = open_with_lc_skipped()
  tab.click("Decide")
  tab.click("Keep the work and unlock")
  tab.click("Carry on")
  expect tab.is_visible("2 differences")
  tab.click("Repair")
  expect skipped(tab) == [for_lc] and tab.count(css(".downtime .job")) == 1

  tab.click("Decide")
  tab.click("Accept: {for_lc}")
  tab.click("Repair: {for_lc}")
  tab.click("Repair")
  expect skipped(tab).is_empty() and commands(tab) == move_lc
  expect tab.texts(css(".position")) == ["1", "2"]
}

test "a skip lasts through unticking, and ends when a new report no longer has its difference" {
  set_time_limit(120s)
  tab = open_with_lc_skipped()
  tab.click("Paste")
  tab.click("Untick every step")
  tab.click("Untick")
  tab.click("Repair")
  expect skipped(tab) == [for_lc] and tab.is_visible("0 of 3 steps done")

  tab.click("Paste")
  tab.type("The report", four_slips.replace("s2:Eth9", "s2:Eth3"))
  tab.type("The report", four_slips)
  tab.click("Repair")
  expect skipped(tab).is_empty() and tab.is_visible("0 of 5 steps done")
}

test "with every repair skipped, the page doesn't say that none is safe" {
  set_time_limit(120s)
  tab = open_repairs(three_leaves, four_slips)
  for headline in [for_la, for_lb, for_lc] { tab.click("Skip: {headline}") }
  expect commands(tab).is_empty() and skipped(tab) == [for_la, for_lc, for_lb]
  expect tab.count(css(".downtime .job")) == 1
  expect tab.texts(css(".summary h2")) == ["No steps to do for now"]
  expect tab.texts(css(".caution")) == ["3 repairs are skipped", "1 repair needs downtime"]
}

test "the page says why a repair can't be skipped once one that needs it is begun" {
  set_time_limit(120s)
  tab = open_repairs(tangled_plan, tangled_report)
  expect tab.count(css(".job")) == 3 and tab.count(css(".job button")) == 2
  tab.click("Step 1")
  tab.click(css(".job button"))
  expect tab.screen().contains("without this one. It can't be skipped now.")
  expect tab.is_visible("1 of 6 steps done") and skipped(tab).is_empty()
}

test "a job that was saved before there were skips keeps its ticks, and can skip a repair" {
  set_time_limit(120s)
  tab = open_repairs(three_leaves, "{four_slips}\ns1#\nEt7 la Et49 120\nEt3 lc Et49 120\ns2#\nla#")
  tick_through(tab, 1, 2)
  older = as_saved_by(each(3, 4), read_job(saved_in(tab)))
  expect not older.contains("skipped")
  tab.store(:local, "cables-job", older)
  tab.reload()
  expect tab.is_visible("2 of 5 steps done")
  tab.click("Skip: {for_lc}")
  expect tab.is_visible("2 of 3 steps done")
}

test "ticks don't pass to other steps if the saved ones can't be taken again" {
  set_time_limit(120s)
  tab = open_with_lc_skipped()
  put_back(tab, for_lc)
  tab.store(:local, "cables-job", saved_in(tab).replace(`"name":"Eth7"`, `"name":"Eth8"`))
  expect tab.texts(css("main h2")) == ["This job needs a fresh report"]
  for label in ["Untick, and go to the report", "Repair", "Step 1"] { tab.click(label) }
  expect tab.is_visible("1 of 5 steps done")
}

test "a tick in one tab is kept when another skips a repair" {
  set_time_limit(120s)
  (tab, other) = (open_repairs(three_leaves, four_slips), open_on("Repair"))
  tick_through(tab, 1, 2)
  other.click("Skip: {for_lc}")
  tab.click("Step 3")
  for each_tab in [tab, other] {
    expect each_tab.is_visible("3 of 3 steps done") and skipped(each_tab) == [for_lc]
  }
}

const fresh_report_first = "After making one, paste a fresh report before any more numbered steps."

// la's second uplink is really lb's, and it takes a downtime to give it back.
fn open_with_downtime_listed() -> BrowserTab {
  tab = open_repairs(
    pasted("core: s1 s2 / host: / s1:Eth1 la:Eth49 / s2:Eth1 lb:Eth49"),
    pasted("s1:Eth7 la:Eth49 / s2:Eth1 la:Eth50 / la:Eth1 lb:Eth49"),
  )
  tab.click("Skip: {for_la}")
  expect tab.count(css(".downtime .job")) == 1
  tab
}

test "the downtime list asks for a fresh report, on the screen and in the copy" {
  set_time_limit(120s)
  tab = open_with_downtime_listed()
  expect tab.texts(css(".downtime > p"))[0].ends_with(fresh_report_first)
  tab.click("Copy")
  expect tab.copied()?.contains("from the top down. {fresh_report_first}\n") == true
}

test "while a downtime is listed, a repair is put back only if none has been made" {
  set_time_limit(120s)
  tab = open_with_downtime_listed()
  tab.click("Put back: {for_la}")
  expect commands(tab).is_empty() and tab.is_visible("Have you made a downtime repair?")
  tab.click("No, put it back")
  expect commands(tab) == move_la and skipped(tab).is_empty()
}

test "after a downtime, a repair stays skipped until a fresh report shows that it needs one too" {
  set_time_limit(120s)
  tab = open_with_downtime_listed()
  saved = tab.stored(:local, "cables-job")
  tab.click("Put back: {for_la}")
  if each(true, false) { tab.click("Yes, I've made one") } else { tab.press("escape") }
  expect tab.stored(:local, "cables-job") == saved and skipped(tab) == [for_la]
  expect tab.screen().contains("paste a fresh report before you put it back.")

  tab.click("Paste")
  tab.press_in("The report", "ctrl+a")
  tab.paste("The report", pasted("s1:Eth7 la:Eth49 / s2:Eth1 lb:Eth49"))
  tab.click("Repair")
  tab.click("Put back: {for_la}")
  expect commands(tab).is_empty() and skipped(tab).is_empty()
  expect tab.texts(css(".reason")).map(it => it.starts_with("This takes down la for")) == [true]
}

test "a tick in one tab is kept when another answers the question about downtime" {
  set_time_limit(120s)
  (tab, other) = (open_repairs(three_leaves, four_slips), open_on("Repair"))
  tab.click("Skip: {for_la}")
  tab.click("Put back: {for_la}")
  tick_through(other, 1, 2)
  tab.click("No, put it back")
  for each_tab in [tab, other] {
    expect each_tab.is_visible("2 of 5 steps done") and commands(each_tab)[..2] == move_lc
  }
}

test "two differences that would have one heading are told apart, on each screen and in the copy" {
  set_time_limit(120s)
  seconds = "s2:Eth1 la:Eth50 / s2:Eth2 lb:Eth50 / s2:Eth5 lc:Eth50 / s2:Eth6 ld:Eth50"
  firsts = "s1:Eth1 la:Eth49 / s1:Eth2 lb:Eth49 / s1:Eth5 lc:Eth49 / s1:Eth6 ld:Eth49"
  tab = open_repairs(
    pasted("core: s1 s2 / host: / {firsts} / {seconds}"),
    pasted("s1:Eth2 la:Eth49 / s1:Eth6 lc:Eth49 / {seconds}"),
  )
  first = "2 cables are mixed up around s1, starting at s1:Eth1"
  second = "2 cables are mixed up around s1, starting at s1:Eth5"
  expect tab.texts(css(".job h3")) == [first, second] and commands(tab).size == 6

  tab.click("Skip: {second}")
  tab.click("Copy")
  paragraphs = (tab.copied() else "").split_text("\n\n").list().map(it => it.lines())
  expect paragraphs[1..].map(it => (it[0], it.size)) == [(first, 4), ("SKIPPED", 2), (second, 1)]
  tab.click("Decide")
  expect tab.texts(css(".finding h3")) == [first, second]
}

const for_missing = "No link is seen between c1:Eth5 and lb:Eth51"
const for_k1 = "The cable from k1:Eth1 is in lb:Eth2, not Eth1"

// One repair is safe, one runs a missing cable, la's waits, and k1's needs downtime.
fn open_with_one_of_each() -> BrowserTab {
  open_repairs(
    pasted("{three_tiers} / c1:Eth5 lb:Eth51 / lb:Eth1 k1:Eth1"),
    pasted("{leaves_only} / Et2 k1 Et1 120"),
  )
}

test "the copy has what's skipped, what waits and what needs downtime, and so does the record" {
  set_time_limit(120s)
  tab = open_with_one_of_each()
  tab.click("Skip: {for_missing}")
  expect commands(tab) == ["Unplug c1:Eth4", "Plug into c1:Eth3"]
  tick_through(tab, 1, 2)
  tab.click("Copy")
  paragraphs = (tab.copied() else "").split_text("\n\n").list().map(it => it.lines())
  expect paragraphs[1..].map(it => it[0]) == [
    "The cable from lb:Eth50 is in c1:Eth4, not Eth3",
    "SKIPPED",
    for_missing,
    "WAITING",
    "The cable from la:Eth49 is in s1:Eth2, not Eth1",
    "NEEDS DOWNTIME",
    for_k1,
  ]

  expect paragraphs[5][1] == "At risk: la."
  expect paragraphs[7][1].starts_with("This takes down k1 for a moment")
  tab.click("Record")
  expect tab.texts(css("[aria-label=Cables] tbody td:last-child"))
    == ["Repaired", "Needs downtime", "Waiting", "Skipped", "As planned", "Not checked"]
}

test "a repair that only waits doesn't make Put back ask about downtime" {
  set_time_limit(120s)
  tab = open_with_one_of_each()
  for label in ["Decide", "Accept: {for_k1}", "Repair"] { tab.click(label) }
  expect tab.count(css(".waiting .job")) == 1 and tab.count(css(".downtime")) == 0
  tab.click("Skip: {for_missing}")
  tab.click("Put back: {for_missing}")
  expect not tab.is_visible("Have you made a downtime repair?")
  expect commands(tab)
    == ["Unplug c1:Eth4", "Plug into c1:Eth3", "Run a cable from c1:Eth5 to lb:Eth51"]
}

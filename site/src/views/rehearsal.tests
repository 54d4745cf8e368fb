import json
import test_tabs { BrowserTab, css, open_tab, wait }
import ../job/job { Job }
import ../job/large_rows { rack_tables, twelve_racks }
import ./visits { open_checklist, tick_through }

with test_tabs

const slider = "Steps shown as done"

test "the picture follows the ticks, with the next cable lit and a loose end hanging" {
  tab = open_checklist()
  expect tab.attribute(css(".cord.present.lit"), "data-cable") == "leaf-a3:Eth49 spine-1:Eth4"
  tab.click("Step 1")
  expect tab.texts(css(".caption > span")) == ["Now", "Next is step 2: Plug into spine-1:Eth3"]
  expect tab.attribute(css(".cord.absent.lit"), "data-cable") == "leaf-a3:Eth49 spine-1:Eth3"
  expect tab.attribute(css(".loose"), "data-port") == "leaf-a3:Eth49"
}

test "the temporary cable is drawn only while it's in" {
  tab = open_checklist()
  counts = [14, 15, 17, 18].map(done => {
    tab.type(slider, "{done}")
    (tab.count(css(".cord.proposed")), tab.count(css(".cord.temporary")))
  })

  expect counts == [(1, 0), (0, 1), (0, 1), (0, 0)]
}

test "no rack goes down at any step, and A8 comes up at its own" {
  tab = open_checklist()
  for done in 0..=18 {
    tab.type(slider, "{done}")
    expect tab.texts(css(".health"))[..7].all(health => health == "connected")
    expect tab.texts(css(".health"))[7] == if done < 13 { "cut off" } else { "connected" }
  }
}

test "a rehearsal plays to the end and ticks nothing, and a tick interrupts it" {
  tab = open_checklist()
  tab.click("Rehearse")
  wait(25s)
  expect tab.texts(css(".caption > span")) == ["Rehearsal", "The checklist is finished"]
  expect tab.is_visible("0 of 18 steps done")
  tab.click("Rehearse")
  wait(4s)
  expect tab.value(slider) == "3"
  tab.click("Step 1")
  wait(5s)
  expect tab.value(slider) == "1" and tab.is_disabled("Back to now")
}

// Two servers are crossed in the first rack, and two in the last.
fn open_twelve_racks(width: Int, height: Int) -> BrowserTab {
  tables = List.filled_by(12, at => rack_tables(at + 1, crossed: if at % 11 == 0 { 2 } else { 0 }))
  tab = open_tab("/")
  tab.resize(width, height)
  tab.store(
    :local,
    "cables-job",
    json.encode(Job(plan_text: twelve_racks(), report_text: tables.join(""))),
  )
  tab.click("Accept the harmless, repair the rest")
  tab.click("Repair")
  tab
}

fn is_in_frame(tab: BrowserTab, target: Str) -> Bool {
  (frame, box) = (tab.bounding_box(css(".zoomable-frame")), tab.bounding_box(target))
  frame.x <= box.x <= frame.x + frame.width - box.width
    and frame.y <= box.y <= frame.y + frame.height - box.height
}

fn can_read(tab: BrowserTab, end: Str) -> Bool {
  number = css(".callout.handled[data-port='{end}'] text")
  is_in_frame(tab, number) and tab.bounding_box(number).height >= 14.0
}

test "at twelve racks, the picture follows the next step closely enough to read its port" {
  set_time_limit(120s)
  (width, height) = each((1400, 900), (390, 800))
  tab = open_twelve_racks(width, height)
  expect can_read(tab, "leaf-a-r1:Eth2")
  tick_through(tab, 1, 4)
  expect can_read(tab, "leaf-a-r12:Eth2")

  racks = [1, 12].map(rack => css(".switch text", text: "srv-20-r{rack}"))
  expect not is_in_frame(tab, racks[0])
  tab.click("Show all")
  expect tab.count(css(".rack")) == 12 and racks.all(rack => is_in_frame(tab, rack))

  tab.type(slider, "1")
  expect can_read(tab, "leaf-a-r1:Eth1")
}

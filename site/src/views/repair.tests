import test_tabs { BrowserTab, css, open_tab, role }
import ./visits { open_checklist, open_job, open_repairs, tick_through }

with test_tabs

test "the example's checklist, with its temporary link and its downtime" {
  tab = open_checklist()
  expect tab.texts(css(".step .order")) == [
    "Unplug spine-1:Eth4",
    "Plug into spine-1:Eth3",
    "Unplug spine-1:Eth5",
    "Plug into spine-1:Eth4",
    "Unplug spine-1:Eth6",
    "Plug into spine-1:Eth5",
    "Unplug spine-1:Eth7",
    "Plug into spine-1:Eth6",
    "Unplug spine-2:Eth2",
    "Unplug spine-2:Eth1",
    "Plug into spine-2:Eth1",
    "Plug into spine-2:Eth2",
    "Run a cable from spine-2:Eth8 to tape-a8:Eth1 (A8)",
    "Remove the cable between leaf-a3:Eth52 (A3) and leaf-a4:Eth52 (A4)",
    "Run a temporary cable from spine-2:Eth11 to stor-a7:Eth2 (A7)",
    "Unplug spine-2:Eth9",
    "Plug into spine-2:Eth7",
    "Remove the temporary cable between spine-2:Eth11 and stor-a7:Eth2 (A7)",
  ]
  expect tab.texts(css(".step small"))[10]
    .starts_with("Use the end from spine-2:Eth2, which leads to leaf-a1:Eth50")
  expect tab.texts(css(".tally"))[0].starts_with("5 safe repairs, 1 temporary link.")
  expect tab.texts(css(".caution"))
    == ["1 repair needs downtime", "Already cut off in the report: tape-a8 in rack A8."]
  expect tab.texts(css(".reason"))[0].starts_with("This takes down kvm-a6 in rack A6 for a moment")
  expect tab.texts(css(".window .order"))
    == ["Unplug leaf-a6:Eth47 (A6)", "Plug into leaf-a6:Eth48 (A6)"]
}

test "only the next step can be ticked, and only the last unticked" {
  tab = open_checklist()
  tick_through(tab, 1, 2)
  tab.reload()
  expect tab.is_visible("2 of 18 steps done")
  expect [1, 2, 3, 4].map(step => tab.is_disabled("Step {step}")) == [true, false, false, true]
  tab.click("Step 2")
  expect tab.is_visible("1 of 18 steps done")
}

test "an undecided difference is left alone, and that's said" {
  tab = open_tab("/")
  tab.click("Repair")
  expect tab.is_visible("Nothing is marked for repair")
  tab.click("Go to the differences")
  tab.click("Repair: No link is seen between spine-2:Eth8 and tape-a8:Eth1")
  tab.click("Repair")
  expect tab.count(css(".step")) == 1 and tab.is_visible("Left as found: 6 undecided differences.")
}

test "a repair with no safe order has no steps to tick" {
  tab = open_repairs("core: s\ns:1 a:1", "s:2 a:1")
  expect tab.is_visible("No repair can be made safely") and tab.count(css(".step")) == 0
  expect tab.count(css(".window li")) == 2
}

test "a tick locks the job in every tab, until it's taken back" {
  tab = open_checklist()
  other = open_tab("/")
  tab.click("Step 1")
  expect other.is_disabled("Accept: 4 cables are one port too high on spine-1")
  other.click("Paste")
  expect other.is_disabled("The report") and other.is_disabled("Keep the work and unlock")
  other.click("Untick every step")
  other.click("Untick")
  expect not other.is_disabled("The report") and tab.is_visible("0 of 18 steps done")
}

test "work that's kept partway leaves the rest, and the temporary cable, on the checklist" {
  tab = open_checklist()
  tick_through(tab, 1, 15)
  tab.click("Decide")
  tab.click("Keep the work and unlock")
  tab.click("Carry on")
  tab.click("Repair")
  expect tab.texts(css(".step .order")) == [
    "Unplug spine-2:Eth9",
    "Plug into spine-2:Eth7",
    "Remove the cable between spine-2:Eth11 and stor-a7:Eth2 (A7)",
  ]
}

test "work isn't kept while a temporary cable would pass for a missing one, and be left in" {
  tab = open_job("core: s\nspare: s:9 a:9\ns:1 a:1\ns:2 a:2", "s:7 a:1")
  tab.click("Repair: The cable from a:1 is in s:7, not 1")
  for step, advice in [
    "the temporary link is out",
    "no end is loose",
    "the temporary link is out",
  ] {
    tab.click("Repair")
    tab.click("Step {step + 1}")
    tab.click("Decide")
    expect tab.is_disabled("Keep the work and unlock")
    expect tab.screen().contains("To carry on from here, do steps until {advice}.")
  }

  tab.click("Repair")
  tab.click("Step 4")
  tab.click("Decide")
  expect not tab.is_disabled("Keep the work and unlock")
}

test "a finished checklist leads to a fresh report" {
  tab = open_checklist()
  tick_through(tab, 1, 18)
  expect tab.texts(css(".health")).all(health => health == "connected")
  tab.click("Check with a fresh report")
  tab.click("Carry on")
  expect not tab.is_disabled("The report")
  tab.click("Compare")
  expect tab.texts(css(".finding .kind")) == ["Wrong port", "Equivalent port"]
}

test "ticks on the example aren't thrown away without asking" {
  tab = open_checklist()
  tab.click("Step 1")
  tab.click("New job")
  tab.click("Cancel")
  expect tab.is_visible("1 of 18 steps done")
}

test "there's no checklist until the core has been named" {
  tab = open_job("s:1 a:1\nt:1 a:2", "s:2 a:1\nt:1 a:2")
  tab.click("Accept the harmless, repair the rest")
  tab.click("Go to the checklist")
  expect tab.count(css(".step")) == 0 and tab.is_disabled("Add them to the plan")
  for switch in ["s", "t"] {
    tab.type("Core switches", switch)
    tab.click(role(:option, switch))
  }

  tab.click("Add them to the plan")
  expect tab.texts(css(".step .order")) == ["Unplug s:2", "Plug into s:1"]
  tab.click("Paste")
  expect tab.value("The plan").starts_with("core: s t\ns:1 a:1")
}

test "a host isn't offered as the core" {
  tab = open_repairs("host: srv\ns:1 srv:1", "s:2 srv:1")
  tab.type("Core switches", "s")
  expect tab.is_visible(role(:option, "s")) and not tab.is_visible(role(:option, "srv"))
}

test "the checklist is copied with its ticks and its downtime" {
  tab = open_checklist()
  tab.click("Step 1")
  tab.click("Copy")
  text = tab.copied() else ""
  expect text.contains("[x] 1. Unplug spine-1:Eth4.")
    and text.contains("[ ] 18. Remove the temporary")
  expect text.contains("NEEDS DOWNTIME")
}

const managed = "s1:Eth2 lb:Eth49\nla:Ma1 oob:Eth1\nlb:Ma1 oob:Eth2"

test "a managed leaf's only uplink needs downtime, and the management switch is already cut off" {
  tab = open_repairs("core: s1\ns1:Eth1 la:Eth49\n{managed}", "s1:Eth3 la:Eth49\n{managed}")
  expect tab.texts(css(".caution"))
    == ["1 repair needs downtime", "Already cut off in the report: oob."]
  expect tab.count(css(".step")) == 0 and tab.count(css(".servers")) == 1
  expect tab.texts(css(".reason"))[0].starts_with("This takes down la for a moment")
}

test "a leaf with only its management cable is shown as cut off, until it gets its uplink" {
  tab = open_repairs("core: s1\ns1:Eth1 la:Eth49\n{managed}", managed)
  expect tab.texts(css(".switch.off text")) == ["la", "oob"]
  expect tab.texts(css(".caution")) == ["Already cut off in the report: la, oob."]
  expect tab.texts(css(".step .order")) == ["Run a cable from la:Eth49 to s1:Eth1"]
  tab.click("Step 1")
  expect tab.texts(css(".health")) == ["connected", "connected", "cut off"]
  tab.click("Decide")
  expect tab.texts(css(".health")) == ["cut off", "connected", "cut off"]
}

test "a management switch that's core keeps its power strips connected, and no leaf" {
  cables = "la:Eth48 oob:Eth49\npdu:mgmt0 oob:Eth2\nla:Eth49 s1:"
  tab = open_repairs("core: s1 oob\nhost:\nmanagement: oob\n{cables}Eth1", "{cables}Eth3")
  expect tab.texts(css(".caution")) == ["1 repair needs downtime"] and tab.count(css(".step")) == 0
  expect tab.texts(css(".reason"))[0].starts_with("This takes down la for a moment")
}

test "a leaf that hangs from management switches is shown as cut off, until it gets its uplink" {
  cables = "s1:Eth1 oob-1:Eth49\noob-1:Eth48 oob-2:Eth49\noob-2:Eth1 pdu:mgmt0\noob-2:Eth2 la:Eth1"
  tab = open_repairs("core: s1\nhost:\nmanagement: oob-*\n{cables}\ns1:Eth2 la:Eth49", cables)
  expect tab.texts(css(".switch.off text")) == ["la"]
  expect tab.texts(css(".caution")) == ["Already cut off in the report: la."]
  expect tab.texts(css(".step .order")) == ["Run a cable from la:Eth49 to s1:Eth2"]
  tab.click("Step 1")
  expect tab.texts(css(".health")) == ["connected", "connected", "connected", "connected"]
}

test "a power strip isn't shown as cut off" {
  tab = open_repairs(
    "core: s1 oob\ns1:Eth1 la:Eth49\nla:Ma1 oob:Eth1\npdu:mgmt0 oob:Eth2",
    "s1:Eth1 la:Eth49\nla:Ma1 oob:Eth5\npdu:mgmt0 oob:Eth8",
  )
  expect tab.texts(css(".caution")) == ["1 repair needs downtime"]
  expect tab.texts(css(".health")) == ["connected", "connected"]
}

test "an unplanned power strip keeps its cable, and so does a switch that's planned like a strip" {
  cables = "s1:Eth1 la:Eth49\nla:Ma1 oob:Eth1\nlb:Ma1 oob:Eth3"
  tab = open_repairs(
    "core: s1 oob\nhost:\n{cables}",
    "{cables}\npdu:mgmt0 oob:Eth2\ns1:Eth2 lb:Eth49",
  )
  expect tab.texts(css(".step .order")).is_empty()
  expect tab.texts(css(".caution")) == ["2 repairs need downtime"]
  expect tab.texts(css(".reason")) == [
    "This would leave lb with no path to the core, even once it's finished.",
    "This would leave pdu with no path to the core, even once it's finished.",
  ]
}

test "the screen and the copy say that servers pass traffic, until a host line corrects it" {
  warning = "Servers are being taken to pass traffic, and a “host:” line in the plan corrects this."
  others = "s2:Eth1 lb:Eth49\nla:Eth1 srv:eno1\nlb:Eth1 srv:eno2"
  plan = "core: s1 s2\ns1:Eth1 la:Eth49\n{others}"
  tab = open_repairs(plan, "s1:Eth3 la:Eth49\n{others}")
  tab.click("Copy")
  expect tab.is_visible(warning) and tab.copied()?.contains(warning) == true
  expect tab.count(css(".step")) == 2

  tab.click("Paste")
  tab.type("The plan", "host: srv\n{plan}")
  tab.click("Repair")
  tab.click("Copy")
  expect not tab.is_visible(warning) and tab.copied()?.contains(warning) == false
  expect tab.count(css(".step")) == 0
  expect tab.texts(css(".reason"))[0].starts_with("This takes down la for a moment")
}

test "the screen and the copy name every device that the steps take to be cut off already" {
  // The core is misspelled in the report, so the steps unplug a rack that's really working.
  tab = open_repairs("core: spine-1\nspine-1:Eth1 la:Eth49", "spine1:Eth1 la:Eth49")
  warning = "Already cut off in the report: la, spine1."
  tab.click("Copy")
  expect tab.copied()?.contains(warning) == true
  expect tab.texts(css(".caution")) == [warning]
}

const two_leaves = "core: s1\nhost:\ns1:Eth1 la:Eth49\ns1:Eth2 lb:Eth49"

// The page's Repair screen, with just one difference marked.
fn open_one_repair(plan: Str, report: Str, headline: Str) -> BrowserTab {
  tab = open_job(plan, report)
  tab.click("Repair: {headline}")
  tab.click("Repair")
  tab
}

fn open_with_localhost(notes: Str) -> BrowserTab {
  report = "s1:Eth3 la:Eth49\ns1:Eth2 lb:Eth49\nla:Eth1 localhost:eno1\nlb:Eth1 localhost:eno2"
  open_one_repair(
    "{notes}\n{two_leaves}",
    report,
    "The cable from la:Eth49 is in s1:Eth3, not Eth1",
  )
}

test "an unplanned server doesn't stand in for a leaf's only uplink" {
  tab = open_with_localhost("")
  expect tab.texts(css(".step .order")).is_empty()
  expect tab.texts(css(".caution"))
    == ["1 repair needs downtime", "Left as found: 2 undecided differences."]
  expect tab.texts(css(".reason"))[0].starts_with("This takes down la for a moment")
}

test "a device that a rack line names in full is planned, and passes traffic" {
  expect open_with_localhost("rack T: localhost").texts(css(".step .order"))
    == ["Unplug s1:Eth3", "Plug into s1:Eth1"]
}

fn open_behind_tmp(notes: Str) -> BrowserTab {
  report = "s1:Eth2 lb:Eth49\nlb:Eth1 tmp:Eth1\ntmp:Eth2 la:Eth1"
  open_one_repair("{notes}\n{two_leaves}", report, "No link is seen between la:Eth49 and s1:Eth1")
}

test "there's no checklist while a leaf hangs from a device that may be a switch" {
  tab = open_behind_tmp("")
  expect tab.count(css(".step")) == 0 and not tab.is_visible("Copy")
  expect tab.texts(css(".doubtful li")) == ["tmp"]
  expect tab.screen().contains("in a rack") and tab.screen().contains("“host:” line")

  tab.click("Decide")
  tab.click("Accept: The plan has no cable between lb:Eth1 and tmp:Eth1")
  tab.click("Record")
  expect tab.is_visible("Your plan, with 1 accepted difference written in.")
  expect tab.texts(css("[aria-label=Cables] tbody td:last-child"))
    == ["To repair", "Undecided", "Accepted", "As planned"]
}

test "the checklist is made once the plan says what that device is" {
  (notes, cut_off) = each(("rack T: tmp", false), ("rack T: tmp\nhost: tmp", true))
  tab = open_behind_tmp(notes)
  expect tab.texts(css(".step .order")) == ["Run a cable from la:Eth49 to s1:Eth1"]
  expect tab.is_visible("Copy") and tab.count(css(".doubtful")) == 0
  expect tab.texts(css(".caution")).filter(it => it.starts_with("Already"))
    == if cut_off { ["Already cut off in the report: la."] } else { List<Text>() }
}

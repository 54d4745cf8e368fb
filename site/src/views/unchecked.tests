// What each screen says when the report leaves cables unchecked.
import test_tabs { css }
import ../job/real_tables {
  leaves_only, lopsided_plan, one_spine, small_plan, spines_only, three_tiers, two_spines,
}
import ../rules/helpers { pasted }
import ./visits { open_job, open_repairs, tick_through }

with test_tabs

const three_unchecked = "Not checked: 3 planned cables. Paste the tables of la, lb."

test "Decide and Repair count the unchecked cables, and call their servers not known" {
  tab = open_repairs(small_plan, spines_only)
  expect tab.texts(css(".step .order")) == ["Unplug s1:Eth3", "Plug into s1:Eth2"]
  expect tab.texts(css(".caution")) == ["Whether these are connected is not known: srv1, srv2."]
  for screen in ["Repair", "Decide"] {
    tab.click(screen)
    expect tab.texts(css(".not-checked")) == [three_unchecked]
    expect tab.texts(css(".health")) == ["connected", "connected", "not known", "not known"]
    expect tab.count(css(".cord.unchecked")) == 3 and tab.is_visible("Not checked")
  }

  expect tab.is_visible("In place: 3 of 7 planned cables. 0 accepted, 1 to repair, 0 undecided.")
}

test "the picture tells a device that's not known from one that's cut off, in any rack" {
  (racked, health) = each(("srv1 srv2", "partly cut off"), ("srv1 lb", "partly not known"))
  tab = open_job("rack A: {racked}\n{small_plan}", "{spines_only}\nla#")
  expect tab.texts(css(".switch.unsure text")) == ["srv1"]
  expect tab.texts(css(".switch.off text")) == ["srv2"]
  expect tab.texts(css(".health"))[0] == health
}

test "a row isn't said to match the plan while some of it is unchecked" {
  tab = open_job(small_plan, spines_only.replace("Et3", "Et2"))
  expect tab.texts(css(".summary h2")) == ["No differences in what was checked"]
  tab.click("Repair")
  expect tab.texts(css(".not-checked")) == [three_unchecked]
}

test "an unchecked uplink is no way round" {
  tab = open_repairs(lopsided_plan, one_spine)
  expect tab.count(css(".step")) == 0 and tab.count(css(".reason")) == 1
  expect tab.texts(css(".reason"))[0].ends_with("Not known, and could go down with it: srv1.")
}

test "a repair that waits is listed apart, in the copy and the record too" {
  tab = open_repairs(three_tiers, leaves_only)
  headline = "The cable from la:Eth49 is in s1:Eth2, not Eth1"
  expect tab.texts(css(".not-checked"))
    == ["Not checked: 1 planned cable. Paste the tables of c1, s1."]
  expect tab.texts(css(".caution"))
    == ["1 repair waits", "Whether these are connected is not known: la, s1."]
  expect tab.texts(css(".tally"))[0].starts_with("1 safe repair,")
  expect tab.texts(css(".waiting h3, .risk")) == [headline, "At risk: la."]
  expect tab.count(css(".step")) == 2 and tab.count(css(".downtime")) == 0
  tab.click("Copy")
  expect tab.copied()?.ends_with("Paste more tables first.\n\n{headline}\nAt risk: la.\n") == true
  tab.click("Record")
  expect tab.texts(css("[aria-label=Cables] tbody td:last-child"))
    == ["To repair", "Waiting", "As planned", "Not checked"]
}

test "a rack is named alone if all of it is not known, but a device at risk is still named" {
  plan = "core: s1 / host: srv* / rack R1: la srv1 / rack R2: lb srv2 / rack R10: lc srv3 / "
    + "s1:Eth1 la:Eth49 / s1:Eth2 lb:Eth49 / s1:Eth3 lc:Eth49 / "
    + "la:Eth1 srv1:eno1 / lb:Eth1 srv2:eno1 / lc:Eth1 srv3:eno1"
  tab = open_repairs(pasted(plan), pasted("s1:Eth1 la:Eth49 / srv2# / eno1 lb Et2 120"))
  expect tab.texts(css(".caution")) == [
    "1 repair waits",
    "Whether these are connected is not known: srv1 in rack R1 and rack R2 and rack R10.",
  ]
  expect tab.texts(css(".risk")) == ["At risk: srv2 in rack R2."]
  expect tab.count(css(".job button")) == 0
}

test "a step that plugs into a device with no table says to stop if the port isn't empty" {
  tab = open_repairs(two_spines, pasted("la# / Et49 s1 Et7 120 / Et50 s2 Et1 120"))
  expect tab.count(css(".not-checked")) == 1
  expect tab.texts(css(".step .order")) == ["Unplug s1:Eth7", "Plug into s1:Eth1"]
  detail = "Use the end from s1:Eth7, which leads to la:Eth49. "
    + "If the new port isn't empty, stop and trace its cable. Wait for the link light."
  expect tab.texts(css(".step small"))[1] == detail
  tab.click("Copy")
  expect tab.copied()?.contains("2. Plug into s1:Eth1. {detail}\n") == true
}

test "keeping the work leaves the unchecked cables unchecked" {
  tab = open_repairs(small_plan, spines_only)
  tick_through(tab, 1, 2)
  tab.click("Decide")
  tab.click("Keep the work and unlock")
  tab.click("Carry on")
  expect tab.count(css(".finding")) == 0 and tab.is_visible("In place: 4 of 7 planned cables.")
  expect tab.texts(css(".not-checked")) == [three_unchecked]
}

test "work isn't kept while a missing cable would pass for unaccounted for, or unchecked" {
  plan = pasted("core: a c / host: / c:1 a:1 / c:2 a:2 / a:3 a:4")
  tab = open_repairs(plan, pasted("c:1 a:3 / c:2 a:4 / c#"))
  expect tab.texts(css(".step .order"))
    == ["Unplug a:3", "Plug into a:1", "Unplug a:4", "Plug into a:2", "Run a cable from a:3 to a:4"]
  for step in [1, 3] {
    tab.click("Repair")
    tick_through(tab, step, step + 1)
    tab.click("Decide")
    expect tab.is_disabled("Keep the work and unlock")
    expect tab.screen().contains("do steps until this repair is finished.")
  }
}

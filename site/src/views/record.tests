import test_tabs { css }
import ../job/real_tables { mixed_tables, small_plan, spines_only }
import ./visits { open_checklist, open_job, tick_through }

with test_tabs

test "the updated plan has the accepted differences, and not the repairs" {
  tab = open_job("s:1 a:1\ns:2 b:1\n", "s:5 a:1\ns:9 b:1")
  tab.click("Accept: The cable from a:1 is in s:5, not 1")
  tab.click("Repair: The cable from b:1 is in s:9, not 2")
  tab.click("Record")
  expect tab.is_visible("Your plan, with 1 accepted difference written in.")
  tab.click("Copy")
  expect tab.copied() == "s:5 a:1\ns:2 b:1\n"
  tab.click("Download")
  expect tab.downloads().map(file => file.name) == ["plan.txt"]
  expect tab.texts(css("tbody td.port-name")) == ["a:1 s:1", "a:1 s:5", "b:1 s:2", "b:1 s:9"]
}

test "accepted differences stay in the updated plan once the one between them is repaired" {
  others = "t:1 a:2\nt:2 b:2\nt:3 c:2\n"
  tab = open_job(
    "core: s t\ns:1 a:1\ns:2 b:1\ns:3 c:1\n{others}",
    "s:11 a:1\ns:20 b:1\ns:13 c:1\n{others}",
  )
  tab.click("Accept: The cable from a:1 is in s:11, not 1")
  tab.click("Repair: The cable from b:1 is in s:20, not 2")
  tab.click("Accept: The cable from c:1 is in s:13, not 3")
  tab.click("Repair")
  tick_through(tab, 1, 2)
  tab.click("Check with a fresh report")
  tab.click("Carry on")
  tab.click("Record")
  tab.click("Copy")
  expect tab.copied() == "core: s t\ns:11 a:1\ns:2 b:1\ns:13 c:1\n{others}"
}

test "a cable counts as repaired once all of its repair's steps are ticked" {
  tab = open_checklist()
  tick_through(tab, 1, 11)
  tab.click("Record")
  expect tab.texts(css("[aria-label=Cables] tbody td:last-child")) == [
    "Repaired", "Repaired", "Repaired", "Repaired", "To repair", "To repair", "Needs downtime",
    "To repair", "To repair", "To repair", "Accepted",
    "As planned", "As planned", "As planned", "As planned", "As planned",
  ]
}

test "the record marks the ports that were assumed" {
  set_time_limit(120s)
  tab = open_job(small_plan, mixed_tables)
  tab.click("Record")
  expect tab.texts(css("[aria-label=Cables] tbody td:nth-child(2)"))[4..]
    == ["la:Eth1 srv1:eno1 (assumed)", "lb:Eth1 srv1:eno2 (assumed)", "la:Eth2 srv2:eno1"]
}

test "an unchecked cable is called that, and stays in the updated plan" {
  tab = open_job(small_plan, spines_only)
  tab.click("Accept: The cable from lb:Eth49 is in s1:Eth3, not Eth2")
  tab.click("Record")
  expect tab.texts(css("[aria-label=Cables] tbody td:last-child")) == [
    "Accepted", "As planned", "As planned", "As planned", "Not checked", "Not checked",
    "Not checked",
  ]
  tab.click("Copy")
  expect tab.copied() == small_plan.replace("s1:Eth2", "s1:Eth3") + "\n"
}

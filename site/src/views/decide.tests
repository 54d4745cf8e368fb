import test_tabs { css, open_tab }
import ../rules/helpers { pasted }
import ./visits { open_job }

with test_tabs

const crossed = "spine-2:Eth1 and spine-2:Eth2 have each other's cables"

test "the example's differences are each named" {
  tab = open_tab("/")
  expect tab.texts(css(".finding .kind")) == [
    "Shifted bundle", "Crossed pair", "Wrong port", "Wrong port", "Missing cable",
    "Unplanned cable", "Equivalent port",
  ]
  expect tab.texts(css(".finding h3")) == [
    "4 cables are one port too high on spine-1",
    crossed,
    "The cable from kvm-a6:Eth1 is in leaf-a6:Eth47, not Eth48",
    "The cable from stor-a7:Eth1 is in spine-2:Eth9, not Eth7",
    "No link is seen between spine-2:Eth8 and tape-a8:Eth1",
    "The plan has no cable between leaf-a3:Eth52 and leaf-a4:Eth52",
    "The cable from spine-2:Eth5 is in leaf-a5:Eth51, not Eth50",
  ]
}

test "a decision can be made, changed and taken back, and the rest made at once" {
  tab = open_tab("/")
  tally = "In place: 5 of 15 planned cables."
  tab.click("Repair: {crossed}")
  expect tab.is_visible("{tally} 0 accepted, 1 to repair, 6 undecided.")
  tab.click("Repair: {crossed}")
  expect tab.is_visible("{tally} 0 accepted, 0 to repair, 7 undecided.")
  tab.click("Accept: {crossed}")
  tab.click("Accept the harmless, repair the rest")
  tab.reload()
  expect tab.is_visible("{tally} 2 accepted, 5 to repair, 0 undecided.")
}

test "a decision doesn't pass to a different mistake in the same cable" {
  tab = open_job("s:1 a:1", "s:2 a:1")
  tab.click("Accept: The cable from a:1 is in s:2, not 1")
  tab.click("Paste")
  tab.type("The report", "s:3 a:1")
  tab.click("Decide")
  expect tab.texts(css(".effect")) == ["Not decided"]
}

test "a missing cable inside a bundle is named, and so is the cost of accepting it" {
  tab = open_job("s:1 a:1\ns:2 b:1\ns:3 c:1", "s:1 b:1\ns:2 c:1")
  expect tab.texts(css(".finding .kind")) == ["Shifted bundle", "Missing cable"]
  tab.click("Accept: 2 cables are one port too low on s, with 1 missing")
  expect tab.texts(css(".effect")) == ["The plan loses 1 cable"]
}

test "a crossed pair is sketched with the plan straight and the cables crossing" {
  tab = open_job("s:1 b:1\ns:2 a:1", "s:2 b:1\ns:1 a:1")
  expect tab.texts(css(".sketch span")) == ["b", "a", "s", "s"]
  expect tab.attribute(css(".sketch .planned:nth-child(1)"), "d") == "M0 12 C50 12 50 12 100 12"
  expect tab.attribute(css(".sketch .seen:nth-child(2)"), "d") == "M0 12 C50 12 50 36 100 36"
  expect tab.attribute(css(".sketch .seen:nth-child(4)"), "d") == "M0 36 C50 36 50 12 100 12"
}

test "a row with no differences says so" {
  tab = open_job("s:1 a:1", "a:1 s:1")
  expect tab.is_visible("The row matches the plan")
}

test "a heading keeps a device's name on one line, at any width" {
  set_time_limit(120s)
  name = "spine-east-row-1"
  tab = open_job("{name}:1 a:1\n{name}:2 b:1", "{name}:2 a:1\n{name}:3 b:1")
  for width in 320..480 by 40 {
    tab.resize(width, 800)
    expect tab.bounding_box(css("h3 span", text: name)).height < 30.0
  }
}

test "two harmless differences that would have one heading each name a port" {
  cables = "s1:Eth1 la:Eth49 / s1:Eth2 lb:Eth49 / s1:Eth5 lc:Eth49 / s1:Eth6 ld:Eth49"
  tab = open_job(
    pasted("core: s1 / host: / equivalent: s1:Eth1-8 / {cables}"),
    pasted("s1:Eth2 la:Eth49 / s1:Eth1 lb:Eth49 / s1:Eth6 lc:Eth49 / s1:Eth5 ld:Eth49"),
  )
  expect tab.texts(css(".finding h3")) == [
    "2 cables are in ports that do just as well, starting at s1:Eth1",
    "2 cables are in ports that do just as well, starting at s1:Eth5",
  ]
}

import test_tabs { css, open_tab }
import ./visits { open_job }

with test_tabs

test "each rack says whether the report connects it" {
  plan = "core: s\nrack R1: a b\nrack R2: c\ns:1 a:1\na:2 b:1\ns:2 c:1\ns:3 d:1"
  tab = open_job(plan, "s:1 a:1\ns:3 d:1")
  expect tab.texts(css(".rack-name")) == ["d", "R1", "R2"]
  expect tab.texts(css(".health")) == ["connected", "partly cut off", "cut off"]
}

test "the picture has the seen cables, and the planned ones until they're accepted" {
  tab = open_job("s:1 a:1\ns:2 b:1", "s:1 a:1\ns:3 b:1")
  expect tab.count(css(".cord")) == 3
  expect tab.attribute(css(".cord.present.kind-none"), "data-cable") == "a:1 s:1"
  expect tab.attribute(css(".cord.present.kind-misplaced"), "data-cable") == "b:1 s:3"
  expect tab.attribute(css(".cord.absent"), "data-cable") == "b:1 s:2"
  tab.click("Accept: The cable from b:1 is in s:3, not 2")
  expect tab.count(css(".cord")) == 2 and tab.count(css(".cord.present.kind-none")) == 2
}

test "pointing at a difference lights its cables" {
  tab = open_tab("/")
  expect tab.count(css(".cord.lit")) == 0
  tab.hover(css(".finding.kind-unplanned"))
  expect tab.attribute(css(".cord.lit"), "data-cable") == "leaf-a3:Eth52 leaf-a4:Eth52"
}

test "a switch that's cut off has its lamp out, and only a usable spare port is marked" {
  tab = open_job("core: s\nspare: s:2-3\ns:1 a:1\ns:2 b:1", "s:1 a:1")
  expect tab.texts(css(".switch.off text")) == ["b"]
  expect tab.texts(css(".jack.spare text")) == ["3"]
}

test "nothing is shown as connected until the core is named" {
  tab = open_job("s:1 a:1", "s:1 a:1")
  expect tab.count(css(".no-core .switch")) == 2 and tab.count(css(".health-up")) == 0
  expect open_job("core: s\ns:1 a:1", "s:1 a:1").count(css(".no-core")) == 0
}

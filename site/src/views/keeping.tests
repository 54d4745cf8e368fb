// What the notice on a locked job says about keeping the work.
import test_tabs { BrowserTab, css }
import ../rules/helpers { pasted }
import ./visits { open_repairs }

with test_tabs

// After each of the first `count` ticks, what the steps have to be done until, or "now" if the work
// can be kept.
fn advice_at_each_tick(tab: BrowserTab, count: Int) -> List<Text> {
  var found = List<Text>()
  for step in 1..=count {
    for label in ["Repair", "Step {step}", "Decide"] { tab.click(label) }
    notice = tab.texts(css("main .notice p"))[0]
    advice = notice.cut_text("the job is locked. To carry on from here, do steps until ").1
    expect tab.is_disabled("Keep the work and unlock") == (advice is not none)
    expect advice is not none or notice.ends_with("the job is locked.")
    found.push(advice else "now")
  }

  found
}

const link_out = "the temporary link is out."
const end_in = "no end is loose."

test "work isn't kept while a power strip has a temporary link in a data port" {
  set_time_limit(120s)
  plan = pasted("core: s1 / host: / spare: s1:Eth9 pdu:Eth1 / s1:Eth1 pdu:Ma1")
  tab = open_repairs(plan, "s1:Eth2 pdu:Ma1")
  expect tab.count(css(".step")) == 4
  expect tab.texts(css(".step .order"))[0] == "Run a temporary cable from pdu:Eth1 to s1:Eth9"
  expect advice_at_each_tick(tab, 4) == [link_out, end_in, link_out, "now"]
}

test "while a missing cable would pass for unaccounted for, a temporary link is mentioned first" {
  set_time_limit(120s)
  plan = pasted("core: c / host: / spare: c:8-9 a:8 b:8 / c:1 a:1 / c:2 b:2 / a:3 b:1")
  tab = open_repairs(plan, pasted("c:1 a:3 / c:2 b:1 / c#"))
  expect tab.texts(css(".step .order"))[..4] == [
    "Run a temporary cable from a:8 to c:8",
    "Unplug a:3",
    "Plug into a:1",
    "Remove the temporary cable between a:8 and c:8",
  ]
  expect advice_at_each_tick(tab, 4) == ["now", end_in, link_out, "this repair is finished."]
}

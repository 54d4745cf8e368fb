import test_tabs { css, wait }
import ./visits { open_checklist }

with test_tabs

const slider = "Steps shown as done"

test "the picture follows the ticks, with the next cable lit and a loose end hanging" {
  tab = open_checklist()
  expect tab.attribute(css(".cord.present.lit"), "data-cable") == "leaf-a3:Eth49 spine-1:Eth4"
  tab.click("Step 1")
  expect tab.texts(css(".caption span")) == ["Now", "Next is step 2: Plug into spine-1:Eth3"]
  expect tab.attribute(css(".cord.absent.lit"), "data-cable") == "leaf-a3:Eth49 spine-1:Eth3"
  expect tab.attribute(css(".loose"), "data-port") == "leaf-a3:Eth49"
}

test "the temporary cable is drawn only while it's in" {
  tab = open_checklist()
  counts = [14, 15, 17, 18].map(done => {
    tab.type(slider, "{done}")
    (tab.count(css(".cord.proposed")), tab.count(css(".cord.temporary")))
  })

  expect counts == [(1, 0), (0, 1), (0, 1), (0, 0)]
}

test "no rack goes down at any step, and A8 comes up at its own" {
  tab = open_checklist()
  for done in 0..=18 {
    tab.type(slider, "{done}")
    expect tab.texts(css(".health"))[..7].all(health => health == "connected")
    expect tab.texts(css(".health"))[7] == if done < 13 { "cut off" } else { "connected" }
  }
}

test "a rehearsal plays to the end and ticks nothing, and a tick interrupts it" {
  tab = open_checklist()
  tab.click("Rehearse")
  wait(25s)
  expect tab.texts(css(".caption span")) == ["Rehearsal", "The checklist is finished"]
  expect tab.is_visible("0 of 18 steps done")
  tab.click("Rehearse")
  wait(4s)
  expect tab.value(slider) == "3"
  tab.click("Step 1")
  wait(5s)
  expect tab.value(slider) == "1" and tab.is_disabled("Back to now")
}

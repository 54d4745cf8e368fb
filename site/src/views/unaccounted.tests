// What the page does while the tables leave a planned cable unaccounted for.
import test_tabs { css, role }
import ../job/real_tables { chained_plan, half_a_crossing }
import ../rules/helpers { pasted }
import ./visits { open_job, open_repairs }

with test_tabs

test "there's no checklist while only half of a crossed pair is seen" {
  tab = open_repairs(chained_plan, half_a_crossing)
  expect tab.count(css(".step, .downtime")) == 0 and not tab.is_visible("Copy")
  expect not tab.screen().contains("Already cut off")
  expect tab.texts(css(".unaccounted li"))
    == ["The cable between la:Eth49 and s1:Eth1. Paste the table of la or s1."]

  tab.click("Decide")
  tab.click("Accept: The cable from k1:Eth1 is in la:Eth2, not Eth1")
  tab.click("Record")
  expect tab.is_visible("Your plan, with 1 accepted difference written in.")
  expect tab.texts(css("[aria-label=Cables] tbody td:last-child")).sorted()
    == ["Accepted", "To repair", "To repair"]
}

test "either device's table accounts for the cable" {
  more = each("s1# / Et1 lb Et49 120 / Et2 la Et49 120", "la# / Et49 s1 Et2 120 / Et2 k1 Et1 120")
  tab = open_repairs(chained_plan, pasted("{half_a_crossing} / {more}"))
  expect tab.count(css(".unaccounted, .not-checked, .step")) == 0
  expect tab.texts(css(".caution")) == ["2 repairs need downtime"]
}

test "a doubtful device is asked about too, and a cable within one switch asks for its table" {
  plan = pasted("core: s / host: / s:e1 a:e1 / s:e2 s:e3")
  tab = open_repairs(plan, pasted("x# / e1 s e2 120 / e2 a e2 120 / a#"))
  expect tab.texts(css(".unaccounted li, .doubtful li"))
    == ["The cable between s:e2 and s:e3. Paste the table of s.", "x"]
}

test "the core is asked for first, and then the cable, whatever has been decided" {
  set_time_limit(120s)
  plan = pasted("host: / s1:Eth1 la:Eth49 / s1:Eth2 lb:Eth49")
  tab = open_job(plan, pasted("lb# / Et49 s1 Et1 120"))
  tab.click("Repair")
  expect tab.texts(css("main h2")) == ["Which switches are the core?"]
  tab.type("Core switches", "s1")
  tab.click(role(:option, "s1"))
  tab.click("Add them to the plan")
  asked: List<Text> = [
    "Where are these cables?",
    "The cable between la:Eth49 and s1:Eth1. Paste the table of la or s1.",
  ]

  expect tab.texts(css("main h2, .unaccounted li")) == asked
  tab.click("Decide")
  tab.click(css(".finding button", text: "Accept"))
  expect tab.screen().contains("1 accepted, 0 to repair, 0 undecided.")
  tab.click("Repair")
  expect tab.texts(css("main h2, .unaccounted li")) == asked
}

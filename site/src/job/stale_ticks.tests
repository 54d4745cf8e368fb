import json
import ../compare/findings { find_all }
import ../rules/random_rows { any_row }
import ./job { Job }
import ./progress { add_to_fingerprint }

// A job as an edition of the page saved it, with every difference marked and one step ticked.
fn is_stale(edition: Int, plan_text: Str, report_text: Str) -> Bool {
  survey = Survey(plan_text, report_text)
  var job = Job(plan_text: plan_text, report_text: report_text)
  for finding in survey.findings { job.decide(finding.id(), :repair) }
  job.set_ticked(0, true)

  marks = [
    "",
    `,"has_current_ticks":true`,
    `,"has_current_ticks":true,"ticked_edition":2`,
    `,"has_current_ticks":true,"ticked_edition":3`,
  ]

  expect json.encode(job).ends_with(marks[3] + "}")
  saved = json.try_decode<Job>(json.encode(job).replace(marks[3], marks[edition]))
    else panic("an older job can still be read")
  list = survey.checklist_for(saved.marked(:repair, survey.findings))
  has_stale_ticks(saved.edition(), saved.report_text, survey, list)
}

fn stale_editions(plan_text: Str, report_text: Str) -> List<Int> {
  [0, 1, 2, 3].filter(edition => is_stale(edition, plan_text, report_text))
}

const planned = "core: s* t\nhost: h*\ns:Eth1 a:Eth1\nt:Eth1 a:Eth2\na:Eth3 h:Eth1"
const report = "s:Eth2 a:Eth1\nt:Eth1 a:Eth2\na:Eth3 h:Eth1"

test "ticks are kept where no edition had other steps" {
  expect stale_editions(planned, report).is_empty()
  expect stale_editions(Job.example().plan_text, Job.example().report_text).is_empty()
}

test "ticks are stale if they were made when a management cable was a path" {
  expect stale_editions(planned, "{report}\na:Ma1 t:Eth5") == [0]
}

test "ticks are stale if they were made when another maker's management port was a path" {
  name = each("fxp0", "ME0", "MgmtEth0/0", "bmc0", "ipmi1", "iLO5", "iDRAC9")
  expect stale_editions(planned, "{report}\na:{name} t:Eth5") == [0, 1, 2]
  expect stale_editions("spare: a:{name}\n{planned}", report) == [0, 1, 2]
  expect stale_editions(planned, "{report}\na:em0 t:Eth5").is_empty()
}

test "ticks are stale if their steps were made when power strips were found from the plan alone" {
  expect stale_editions(planned, "{report}\npdu:Ma1 t:Eth5") == [0, 1, 2]
  console = "b:Ma1 t:Eth5"
  expect stale_editions("{planned}\n{console}", "{report}\n{console}\nb:Eth1 s:Eth5") == [0, 1, 2]

  // A strip that's cut off anyway loses its cable by the same step as before.
  expect stale_editions(planned, "{report}\npdu:Ma1 h:Eth2") == [0]
}

test "ticks are stale if their steps were made when an unplanned device passed traffic" {
  (uplink, misplaced) = ("s:Eth7 b:Eth1", "s:Eth8 b:Eth1")
  bridge = "t:Eth5 localhost:eno1\nb:Eth2 localhost:eno2"
  expect stale_editions("{planned}\n{uplink}", "{report}\n{misplaced}\n{bridge}") == [0, 1, 2]

  // Now b is cut off unless localhost is a switch, so there's no checklist.
  expect stale_editions("{planned}\n{uplink}", "{report}\n{bridge}") == [0, 1, 2]
}

test "ticks are stale if a line can no longer be read" {
  expect stale_editions(planned, "{report}\nnonsense") == [0, 1, 2, 3]
}

test "ticks are stale if they were made when a pattern missed an unplanned device" {
  expect stale_editions(planned, "{report}\na:Eth4 {each("h2", "s2")}:Eth1") == [0, 1]
  expect stale_editions(planned, "{report}\na:Eth4 other:Eth1").is_empty()
}

test "ticks are stale if they were made when a prompt was misread" {
  row = "Et5 b Et1 120"
  expect stale_editions(planned, "{report}\n{each("a(config)", "me@a", "transport")}#\n{row}")
    == [0, 1]
  expect stale_editions(planned, "{report}\na# show lldp neighbors\n{row}").is_empty()
}

test "ticks are stale if they were made when two spellings of a port weren't known for one" {
  name = each("Ten", "TF", "FastEthernet", "TwoGigabitEthernet", "FiftyGigE", "Fou")
  expect stale_editions(planned, "{report}\na:{name}1 t:Eth5") == [0, 1]
}

test "ticks are stale if a dead end may have been tried with two other repairs" {
  (straight, crossed) = ("b:Eth1 s:Eth7\nb:Eth2 t:Eth7", "b:Eth2 s:Eth7\nb:Eth1 t:Eth7")
  expect stale_editions("{planned}\n{straight}", "{report}\n{crossed}").is_empty()
  expect stale_editions("{planned}\n{straight}\ns:Eth8 c:Eth1", "{report}\n{crossed}") == [0, 1]
}

// The number is the one that edition 2 itself gave. If this test fails, its steps can't be made
// again any more, so refuse its ticks, and leave the number alone.
test "edition 2's steps are made again just as it made them" {
  set_time_limit(120s)
  var fingerprint: u32 = 0
  for number in 0..3000 {
    row = any_row(number)
    repairs = find_all(row.plan, row.seen)
    add_to_fingerprint(edit fingerprint, repairs, steps_in_edition_2(row.plan, row.seen, repairs))
  }

  expect fingerprint == 734_076_526
}

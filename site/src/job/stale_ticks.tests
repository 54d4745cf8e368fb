import json
import ../compare/findings { find_all }
import ../repair/checklist { make_checklist }
import ../rules/random_rows { any_row }
import ./editions { current_edition }
import ./job { Job }
import ./older_jobs { as_saved_by, begun_job, read_job }
import ./real_tables {
  chained_plan, half_a_crossing, leaves_only, paged_log, small_plan, spines_only, three_tiers,
  two_spines,
}

// A job as an edition of the page saved it, with every difference marked and one step ticked.
// `also_marked` are the ids of differences that only that edition found.
fn is_stale(edition: Int, plan_text: Str, report_text: Str, also_marked: [Text] = []) -> Bool {
  survey = Survey(plan_text, report_text)
  job = begun_job(plan_text, report_text, survey.findings.map(it => it.id()) + also_marked)
  expect json.encode(job) == as_saved_by(current_edition, job)
  saved = read_job(as_saved_by(edition, job))
  list = survey.checklist_for(saved.marked(:repair, survey.findings))
  has_stale_ticks(saved, survey, list)
}

const all_editions = List.filled_by(current_edition + 1, edition => Int(edition))

fn stale_editions(plan_text: Str, report_text: Str) -> List<Int> {
  all_editions.filter(edition => is_stale(edition, plan_text, report_text))
}

const planned = "core: s* t\nhost: h*\ns:Eth1 a:Eth1\nt:Eth1 a:Eth2\na:Eth3 h:Eth1"
const reported = "s:Eth2 a:Eth1\nt:Eth1 a:Eth2\na:Eth3 h:Eth1"

test "ticks are kept where no edition had other steps" {
  expect stale_editions(planned, reported).is_empty()
  expect stale_editions(Job.example().plan_text, Job.example().report_text).is_empty()
}

test "ticks are kept if they were made by a later edition than this" {
  expect not is_stale(current_edition + 1, planned, "{reported}\na:Ma1 t:Eth5")
}

test "ticks are stale if they were made when a management cable was a path" {
  expect stale_editions(planned, "{reported}\na:Ma1 t:Eth5") == [0]
}

test "ticks are stale if they were made when another maker's management port was a path" {
  name = each("fxp0", "ME0", "MgmtEth0/0", "bmc0", "ipmi1", "iLO5", "iDRAC9")
  expect stale_editions(planned, "{reported}\na:{name} t:Eth5") == [0, 1, 2]
  expect stale_editions("spare: a:{name}\n{planned}", reported) == [0, 1, 2]
  expect stale_editions(planned, "{reported}\na:em0 t:Eth5").is_empty()
}

test "ticks are stale if their steps were made when power strips were found from the plan alone" {
  expect stale_editions(planned, "{reported}\npdu:Ma1 t:Eth5") == [0, 1, 2]
  console = "b:Ma1 t:Eth5"
  expect stale_editions("{planned}\n{console}", "{reported}\n{console}\nb:Eth1 s:Eth5") == [0, 1, 2]

  // A strip that's cut off anyway loses its cable by the same step as before.
  expect stale_editions(planned, "{reported}\npdu:Ma1 h:Eth2") == [0]
}

test "ticks are stale if their steps were made when an unplanned device passed traffic" {
  (uplink, misplaced) = ("s:Eth7 b:Eth1", "s:Eth8 b:Eth1")
  bridge = "t:Eth5 localhost:eno1\nb:Eth2 localhost:eno2"
  expect stale_editions("{planned}\n{uplink}", "{reported}\n{misplaced}\n{bridge}") == [0, 1, 2]

  // Now b is cut off unless localhost is a switch, so there's no checklist.
  expect stale_editions("{planned}\n{uplink}", "{reported}\n{bridge}") == [0, 1, 2]
}

test "ticks are stale if a line can no longer be read" {
  expect stale_editions(planned, "{reported}\nnonsense") == all_editions
}

test "ticks are stale if they were made when a pattern missed an unplanned device" {
  expect stale_editions(planned, "{reported}\na:Eth4 {each("h2", "s2")}:Eth1") == [0, 1]
  expect stale_editions(planned, "{reported}\na:Eth4 other:Eth1").is_empty()
}

test "ticks are stale if they were made when a prompt was misread" {
  row = "Et5 b Et1 120"
  expect stale_editions(planned, "{reported}\ns#\n{each("a(config)", "me@a", "transport")}#\n{row}")
    == [0, 1]
  expect stale_editions(planned, "{reported}\na# show lldp neighbors\n{row}").is_empty()
}

test "ticks are stale if they were made when two spellings of a port weren't known for one" {
  name = each("Ten", "TF", "FastEthernet", "TwoGigabitEthernet", "FiftyGigE", "Fou")
  expect stale_editions(planned, "{reported}\na:{name}1 t:Eth5") == [0, 1]
}

test "ticks are stale if a dead end may have been tried with two other repairs" {
  (straight, crossed) = ("b:Eth1 s:Eth7\nb:Eth2 t:Eth7", "b:Eth2 s:Eth7\nb:Eth1 t:Eth7")
  expect stale_editions("{planned}\n{straight}", "{reported}\n{crossed}").is_empty()
  expect stale_editions("{planned}\n{straight}\ns:Eth8 c:Eth1", "{reported}\n{crossed}") == [0, 1]
}

test "ticks are stale if they were for a repair that now waits" {
  expect stale_editions(three_tiers, leaves_only) == [0, 1, 2, 3]
}

test "ticks are stale if they were made while a cable was unaccounted for" {
  expect [0, 1, 2, 3, 4].all(edition => is_stale(edition, chained_plan, half_a_crossing))
}

test "ticks are stale if they were made when a carriage return hid a line" {
  expect stale_editions(two_spines, paged_log) == [0, 1, 2, 3, 4]
  expect stale_editions("# Spares\rspare: s:Eth9\n{planned}", reported) == [0, 1, 2, 3, 4]
  expect stale_editions(planned, reported.replace("\n", each("\r\n", "\r\r\n"))).is_empty()
  expect not is_stale(4, two_spines, paged_log.replace("\rEth1", "\r\nEth1"))
}

test "ticks are stale if they were made when two names passed for one device" {
  expect is_stale(
    4,
    planned,
    reported.replace("Eth2 a:", "Eth2 a.x:").replace("Eth1 a:", "Eth1 a.y:"),
  )
}

test "with tables, ticks are kept unless there were steps for a cable that's now unchecked" {
  expect stale_editions(small_plan, spines_only).is_empty()
  expect is_stale(3, small_plan, spines_only, also_marked: ["la:Eth2 srv2:eno1 => "])
}

test "with addresses, ticks are kept unless there were steps for a port that's now assumed" {
  with_address = "{spines_only}\nlb#\nEt1 srv1 3cec.ef12.34a2 120\nla:Eth1 srv1:eno1"
  expect not is_stale(3, small_plan, with_address)
  expect is_stale(3, small_plan, with_address, also_marked: [
    "lb:Eth1 srv1:eno2 => lb:Eth1 srv1:3cec.ef12.34a2",
  ])
}

test "ticks are stale if they were made when a port's address had lost its zeros" {
  address = "00:1c:73:00:05:01"
  expect stale_editions(planned, "{reported}\na#\nEt5 x {address} 120") == [0, 1, 2, 3, 4]
  expect not is_stale(4, planned, reported.replace("a:Eth3 h:Eth1", "a#\nEt3 h {address} 120"))
}

test "ticks are stale if they were made when a row of Junos's passed for Cisco's" {
  expect stale_editions(planned, "{reported}\na>\nEth9 - 10.0.0.7 24 kvm1") == [0, 1, 2, 3]
}

fn add_to_fingerprint(edit fingerprint: u32, repairs: [Finding], steps: [Step]) {
  ids = repairs.map(finding => finding.id()).sorted()
  spelled = steps.map(it => "{it.verb.name} {it.ends.name} {it.cable.label()}")
  for byte in (ids + spelled).join("\n").bytes { fingerprint = fingerprint *% 31 +% u32(byte) }
}

// A saved job holds only how many steps are ticked, and its decisions by id. If this test fails, a
// change would pass saved ticks to other steps. So add an edition, as editions.stet says, and only
// then put the new number here.
test "a saved job's ticks and decisions still mean the same steps" {
  set_time_limit(120s)
  var fingerprint: u32 = 0
  for number in -1500..3000 {
    row = any_row(number)
    list = make_checklist(row.plan, row.seen, find_all(row.plan, row.seen))
    add_to_fingerprint(edit fingerprint, list.repairs, list.work.sequence.steps)
  }

  expect fingerprint == 2_915_143_145
}

// The number is the one that edition 2 itself gave. If this test fails, its steps can't be made
// again any more, so refuse its ticks, and leave the number alone.
test "edition 2's steps are made again just as it made them" {
  set_time_limit(120s)
  var fingerprint: u32 = 0
  for number in 0..3000 {
    row = any_row(number)
    repairs = find_all(row.plan, row.seen)
    add_to_fingerprint(edit fingerprint, repairs, steps_in_edition_2(row.plan, row.seen, repairs))
  }

  expect fingerprint == 734_076_526
}

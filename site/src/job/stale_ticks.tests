import json

// A job as an edition of the page saved it, with every difference marked and one step ticked.
fn is_stale(edition: Int, plan_text: Str, report_text: Str) -> Bool {
  survey = Survey(plan_text, report_text)
  var job = Job(plan_text: plan_text, report_text: report_text)
  for finding in survey.findings { job.decide(finding.id(), :repair) }
  job.set_ticked(0, true)

  marks = [
    "",
    `,"has_current_ticks":true`,
    `,"has_current_ticks":true,"ticked_edition":2`,
    `,"has_current_ticks":true,"ticked_edition":3`,
  ]

  expect json.encode(job).ends_with(marks[3] + "}")
  saved = json.try_decode<Job>(json.encode(job).replace(marks[3], marks[edition]))
  has_stale_ticks(saved else panic("an older job can still be read"), survey)
}

fn stale_editions(plan_text: Str, report_text: Str) -> List<Int> {
  [0, 1, 2, 3].filter(edition => is_stale(edition, plan_text, report_text))
}

const plan = "core: s* t\nhost: h*\ns:Eth1 a:Eth1\nt:Eth1 a:Eth2\na:Eth3 h:Eth1"
const report = "s:Eth2 a:Eth1\nt:Eth1 a:Eth2\na:Eth3 h:Eth1"

test "ticks are kept where no edition had other steps" {
  expect stale_editions(plan, report).is_empty()
  expect stale_editions(Job.example().plan_text, Job.example().report_text).is_empty()
}

test "ticks are stale if they were made when a management cable was a path" {
  expect stale_editions(plan, "{report}\na:Ma1 t:Eth5") == [0]
}

test "ticks are stale if they were made when another maker's management port was a path" {
  name = each("fxp0", "ME0", "MgmtEth0/0", "bmc0", "ipmi1", "iLO5", "iDRAC9")
  expect stale_editions(plan, "{report}\na:{name} t:Eth5") == [0, 1, 2]
  expect stale_editions("spare: a:{name}\n{plan}", report) == [0, 1, 2]
  expect stale_editions(plan, "{report}\na:em0 t:Eth5").is_empty()
}

test "ticks are stale if a line can no longer be read" {
  expect stale_editions(plan, "{report}\nnonsense") == [0, 1, 2, 3]
}

test "ticks are stale if they were made when a pattern missed an unplanned device" {
  expect stale_editions(plan, "{report}\na:Eth4 {each("h2", "s2")}:Eth1") == [0, 1]
  expect stale_editions(plan, "{report}\na:Eth4 other:Eth1").is_empty()
}

test "ticks are stale if they were made when a prompt was misread" {
  row = "Et5 b Et1 120"
  expect stale_editions(plan, "{report}\n{each("a(config)", "me@a", "transport")}#\n{row}")
    == [0, 1]
  expect stale_editions(plan, "{report}\na# show lldp neighbors\n{row}").is_empty()
}

test "ticks are stale if they were made when two spellings of a port weren't known for one" {
  name = each("Ten", "TF", "FastEthernet", "TwoGigabitEthernet", "FiftyGigE", "Fou")
  expect stale_editions(plan, "{report}\na:{name}1 t:Eth5") == [0, 1]
}

test "ticks are stale if a dead end may have been tried with two other repairs" {
  (straight, crossed) = ("b:Eth1 s:Eth7\nb:Eth2 t:Eth7", "b:Eth2 s:Eth7\nb:Eth1 t:Eth7")
  expect stale_editions("{plan}\n{straight}", "{report}\n{crossed}").is_empty()
  expect stale_editions("{plan}\n{straight}\ns:Eth8 c:Eth1", "{report}\n{crossed}") == [0, 1]
}

import ../rules/helpers { pasted }
import ./job { Job }
import ./large_rows { Habit, rack_tables, served_row, twelve_racks }
import ./real_tables { small_plan, spines_only }

test "the example has one of everything" {
  survey = Survey(Job.example().plan_text, Job.example().report_text)
  expect survey.findings.map(finding => finding.kind.name).join(" ")
    == "shifted crossed misplaced misplaced missing unplanned equivalent"
  expect survey.count_as_planned() == 5
}

test "nothing is compared while a line can't be read, or a side is empty" {
  expect Survey("a:1 b:1", "a:1 b:2").findings.size == 1
  expect Survey("a:1 b:1", "a:1 b:2\nwhat").findings.is_empty()
  expect Survey("a:1 b:1\nwhat", "a:1 b:2").findings.is_empty()
  expect Survey("a:1 b:1", "").findings.is_empty()
}

test "nothing is compared while a host is unknown, or is in the core" {
  cables = "s2:Eth1 lb:Eth49\nla:Eth1 srv:eno1\nlb:Eth1 srv:eno2\nla:Eth49 "
  for (hosts, lines) in [("srv", List<Size>()), ("srv s1", [2]), ("srv web-*", [2])] {
    survey = Survey("core: s1 s2\nhost: {hosts}\n{cables}s1:Eth1", "{cables}s1:Eth3")
    expect survey.plan_problems.map(problem => problem.line) == lines
    expect survey.findings.size == if lines.is_empty() { 1 } else { 0 }
  }
}

test "400 servers with their two cables crossed get their list of downtime in seconds" {
  set_time_limit(60s)
  list = repair_habit(:crossed_cards, 4, "host: srv-*\nspare: spine-*:Eth90 l*:Eth60")
  expect list.work.chores.is_empty() and list.downtime.size == 400
}

fn repair_habit(habit: Habit, doubled: Int, notes: Str) -> Checklist {
  plan = "core: spine-*\n{notes}\n{served_row(:none_at_all, doubled)}"
  survey = Survey(plan, served_row(habit, doubled))
  expect survey.is_complete()
  survey.checklist_for(survey.findings)
}

test "whatever slip is made at every server, the checklist takes seconds" {
  set_time_limit(120s)
  habit = each(Habit.crossed_cards, Habit.crossed_console, Habit.shifted, Habit.crossed_neighbors)
  notes = each("", "host: srv-*\nspare: spine-*:Eth90 l*:Eth60", "host: srv-*\nspare: srv-*:eno3")
  list = repair_habit(habit, 2, notes)
  expect list.repairs.size > 100 and not list.downtime.is_empty()
}

test "spare ports on management switches, which can't feed a server, don't slow the checklist" {
  set_time_limit(120s)
  habit = each(Habit.crossed_cards, Habit.crossed_console, Habit.shifted, Habit.crossed_neighbors)
  list = repair_habit(habit, 2, "host: srv-*\nmanagement: oob-*\nspare: oob-*:Eth60 srv-*:eno3")

  // A server whose console is crossed has a second leaf, or else is cut off already.
  expect list.repairs.size > 100 and list.downtime.is_empty() == (habit == :crossed_console)
}

test "of 400 unplanned servers, only those on a leaf with no uplink are asked about" {
  set_time_limit(60s)
  cables = served_row(:none_at_all).lines()
  uplinks = cables.filter(line => line.starts_with("spine")).join("\n")
  report = cables.filter(line => not line.contains(" la-3:")).join("\n")
  survey = Survey("core: spine-*\n{uplinks}", report)
  expect survey.doubts() == List.filled_by(40, slot => "srv-3-{slot}").sorted()
  expect Survey("core: spine-*\n{uplinks}", cables.join("\n")).doubts().is_empty()
}

// The planned cables of each difference, and then those that are unchecked.
fn standing(report: Str) -> List<Text> {
  survey = Survey(small_plan, pasted(report))
  expect survey.is_complete()
  survey.findings.flat_map(it => it.planned().map(cable => "{it.kind.name} {cable.label()}"))
    + survey.unchecked.map(cable => "unchecked {cable.label()}")
}

test "a cable is unchecked if neither of its devices has a table" {
  expect standing(spines_only) == [
    "misplaced lb:Eth49 s1:Eth2",
    "unchecked la:Eth1 srv1:eno1",
    "unchecked lb:Eth1 srv1:eno2",
    "unchecked la:Eth2 srv2:eno1",
  ]
  expect Survey(small_plan, spines_only).count_as_planned() == 3
}

test "a prompt with no rows is an empty table, however it spells its switch" {
  expect standing("{spines_only} / {each("la#", "LA.dc.example(config)# sh lldp nei")}")[1..]
    == ["missing la:Eth1 srv1:eno1", "missing la:Eth2 srv2:eno1", "unchecked lb:Eth1 srv1:eno2"]
  expect standing("srv2#").map(it => Text(it.cut(' ').0))
    == ["missing"] + List.filled(6, Text("unchecked"))
}

test "a cable isn't unchecked if the report has something in one of its ports" {
  expect standing("la:Eth1 srv1:eno1 / {spines_only} / Et9 la Et2 120").sorted()
    == ["misplaced la:Eth2 srv2:eno1", "misplaced lb:Eth49 s1:Eth2", "unchecked lb:Eth1 srv1:eno2"]
}

test "nothing is unchecked in a report with no tables" {
  links = "s1:Eth1 la:Eth49 / s1:Eth3 lb:Eth49 / s2:Eth1 la:Eth50 / s2:Eth2 lb:Eth50"
  expect standing(links)[1..]
    == ["missing la:Eth1 srv1:eno1", "missing la:Eth2 srv2:eno1", "missing lb:Eth1 srv1:eno2"]
}

test "a device is asked about if it may be a leaf's only way to an unchecked uplink" {
  plan = pasted("core: c1 / host: / c1:Eth1 s1:Eth49 / s1:Eth1 la:Eth49")
  report = pasted("tmp# / Et1 s1 Et7 120 / Et2 la Et1 120 / la:Eth49 pc:eno1")
  survey = Survey(plan, report)
  expect survey.doubts() == ["tmp"] and survey.checklist_for(survey.findings).repairs.is_empty()
  expect Survey("rack T: tmp\n{plan}", report).doubts().is_empty()
}

test "a survey says why its checklist is withheld, with nothing marked too" {
  (report, reason) = each(
    ("s:e1 a:e1", none),
    ("s:e1 x:e1 / x:e2 a:e1", some(Withheld.doubtful(["x"]))),
    ("b# / e1 s e1 120", some(Withheld.unaccounted)),
  )

  survey = Survey(pasted("core: s / s:e1 a:e1 / s:e2 b:e1"), pasted(report))
  expect survey.is_complete() and survey.withheld() == reason
  expect survey.checklist_for([]).is_withheld == (reason is not none)
}

test "528 cables that are as planned have no differences, from all the tables or one rack's" {
  whole = Survey(twelve_racks(), List.filled_by(12, at => rack_tables(at + 1)).join(""))
  expect whole.findings.is_empty() and whole.count_as_planned() == 528 and whole.assumed.size == 480
  part = Survey(twelve_racks(), rack_tables(5))
  expect part.findings.is_empty() and part.count_as_planned() == 44 and part.unchecked.size == 484
}

test "with 400 servers that are not known, what needed downtime waits, and is found in seconds" {
  set_time_limit(120s)
  habit = each(Habit.crossed_cards, Habit.crossed_console, Habit.shifted, Habit.crossed_neighbors)
  notes = "host: srv-*\nspare: spine-*:Eth90 l*:Eth60"
  top = "core: c\nc:Eth1 spine-0:Eth99\nc:Eth2 spine-1:Eth99"
  prompts = List.filled_by(10, rack => "la-{rack}#\nlb-{rack}#\noob-{rack}#\n").join("")
  survey = Survey("{top}\n{notes}\n{served_row(:none_at_all, 2)}", served_row(habit, 2) + prompts)
  list = survey.checklist_for(survey.findings)
  expect survey.unchecked.size == 2 and list.downtime.is_empty()
  expect list.waiting.size == repair_habit(habit, 2, notes).downtime.size
}

const two_leaves = pasted("core: s1 s2 / host: / s1:Eth1 leaf1:Eth49 / s2:Eth1 leaf2:Eth49")

const row_a =
  pasted("s1# / Et7 leaf1.row-a.example.com Et49 120 / s2# / Et1 leaf2.row-a.example.com Et49 120")

test "two names for one planned device are a problem, until the plan tells them apart" {
  report = "{row_a}\nEt9 leaf1.row-b.example.com Et50 120"
  survey = Survey(two_leaves, report)
  expect survey.findings.is_empty()
  expect survey.report_problems.map(it => "{it.line}: {it.message}") == [
    "5: leaf1.row-b.example.com and leaf1.row-a.example.com, on line 2, both pass for the plan's "
      + "leaf1. If they're two devices, use the planned one's full name in the plan. If they're "
      + "one, give it one name here.",
  ]

  mended = Survey(two_leaves.replace("leaf1", "leaf1.row-a.example.com"), report)
  list = mended.checklist_for(mended.findings)
  expect list.work.chores.is_empty() and list.downtime.size == 2
}

test "a name that begins with another is the same device" {
  survey = Survey(two_leaves, pasted("{row_a} / leaf1.row-a# / Et49 s1 Et7 120"))
  list = survey.checklist_for(survey.findings)
  expect survey.is_complete() and list.work.chores.is_empty()
  expect list.downtime.map(it => it.alone.interrupted.join(" ")) == ["leaf1"]
}

import ./job { Job }
import ./large_row { served_row }

test "the example has one of everything" {
  survey = Survey(Job.example().plan_text, Job.example().report_text)
  expect survey.findings.map(finding => finding.kind.name).join(" ")
    == "shifted crossed misplaced misplaced missing unplanned equivalent"
  expect survey.count_as_planned() == 5
}

test "nothing is compared while a line can't be read, or a side is empty" {
  expect Survey("a:1 b:1", "a:1 b:2").findings.size == 1
  expect Survey("a:1 b:1", "a:1 b:2\nwhat").findings.is_empty()
  expect Survey("a:1 b:1\nwhat", "a:1 b:2").findings.is_empty()
  expect Survey("a:1 b:1", "").findings.is_empty()
}

test "nothing is compared while a host is unknown, or is in the core" {
  cables = "s2:Eth1 lb:Eth49\nla:Eth1 srv:eno1\nlb:Eth1 srv:eno2\nla:Eth49 "
  for (hosts, lines) in [("srv", List<Size>()), ("srv s1", [2]), ("srv web-*", [2])] {
    survey = Survey("core: s1 s2\nhost: {hosts}\n{cables}s1:Eth1", "{cables}s1:Eth3")
    expect survey.plan_problems.map(problem => problem.line) == lines
    expect survey.findings.size == if lines.is_empty() { 1 } else { 0 }
  }
}

test "400 servers with their two cables crossed get their list of downtime in seconds" {
  set_time_limit(60s)
  notes = "core: spine-*\nhost: srv-*\nspare: spine-*:Eth90 l*:Eth60\n"
  survey = Survey(notes + served_row(:none_at_all), served_row(:crossed_cards))
  list = survey.checklist_for(survey.findings)
  expect list.work.chores.is_empty() and list.downtime.size == 400
}

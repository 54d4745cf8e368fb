import ../repair/checklist { make_checklist }

// The only uplink of a is in the wrong port, and the cable to b is unplanned.
fn job_after(ticks: Size) -> (Job, Checklist) {
  var job = Job(plan_text: "core: s\nspare: s:9 a:9\ns:1 a:1", report_text: "s:2 a:1\ns:5 b:1")
  survey = Survey(job.plan_text, job.report_text)
  job.decide(survey.findings[0].id(), :repair)
  job.decide(survey.findings[1].id(), :accept)
  for step in 0..ticks { job.set_ticked(step, true) }
  (job, make_checklist(survey.plan, survey.seen, job.marked(:repair, survey.findings)))
}

fn decisions_after(ticks: Size) -> List<Text>? {
  (job, list) = job_after(ticks)
  next = try carry_on(job, list)
  expect not next.is_under_way()
  Survey(next.plan_text, next.report_text).findings.map(finding => {
    "{next.decision_on(finding)?.name else "undecided"} {finding.id()}"
  })
}

test "a temporary link that's still in is marked for repair" {
  expect decisions_after(1)
    == some(["repair a:1 s:1 => a:1 s:2", "repair  => a:9 s:9", "accept  => b:1 s:5"])
  expect decisions_after(3) == some(["repair  => a:9 s:9", "accept  => b:1 s:5"])
  expect decisions_after(4) == some(["accept  => b:1 s:5"])
}

test "a job can't be restarted while an end is hanging" { expect decisions_after(2) is none }

// Jobs that are decided, and ready to be ticked, for the tests that need no page.
import ../compare/findings { Finding }
import ../repair/checklist { Checklist }
import ../repair/outcomes { commands_in }
import ../rules/helpers { pasted }
import ../rules/random_rows { racked_row }
import ./job { Decision, Job }
import ./skipping { checklist_of, with_skip }
import ./survey { Survey }

// A job with every difference marked for repair.
pub type Visit { pub job: Job, pub readonly survey: Survey }

pub fn Visit.new(plan: Str, report: Str) -> Visit {
  var job = Job(plan_text: pasted(plan), report_text: pasted(report))
  survey = Survey(job.plan_text, job.report_text)
  for finding in survey.findings { job.decide(finding.id(), :repair) }
  Visit { job, survey }
}

pub fn Visit.list(self) -> Checklist { checklist_of(@job, @survey) }

pub fn Visit.tick(edit self, count: Int) {
  for _ in 0..count { @job.set_ticked(@job.steps_done, true) }
}

pub fn Visit.untick_last(edit self) { @job.set_ticked(@job.steps_done - 1, false) }

pub fn Visit.try_skip(edit self, finding: Finding, is_skipped: Bool) -> Bool {
  @job = with_skip(@job, @survey, @list(), finding, is_skipped) else return false
  true
}

// `label` is a port that just one repair has.
pub fn Visit.skip(edit self, label: Str, is_skipped: Bool = true) -> Bool {
  [finding] = @survey.findings.filter(it => it.id().contains(label)) else panic("which repair?")
  @try_skip(finding, is_skipped)
}

pub fn Visit.commands(self) -> List<Text> { commands_in(@survey.plan, @list()) }

// A random row, with most of its differences marked for repair, and some accepted or left alone.
pub fn decided_job(number: Int) -> Job {
  row = racked_row(number)
  var job = Job(plan_text: row.plan_text(), report_text: row.report_text())
  choices: List<Decision?> = [:repair, :repair, :repair, :accept, none]
  for at, finding in Survey(job.plan_text, job.report_text).findings {
    job.decide(finding.id(), choices[(at + number / 2).floor_mod(choices.size)])
  }

  job
}

// The saved job, what follows from it, and the ways to change it.
import storage
import widgets/dialog
import ./compare/findings { Finding }
import ./job/job { Decision, Job }
import ./job/survey { Survey }

live saved = storage.slot("cables-job", Job.example())

pub live current = @saved.value
pub live is_locked = @current.is_under_way()

// These stand between the job and the survey, so that a decision doesn't make the texts be reread.
live plan_text = @current.plan_text
live report_text = @current.report_text
pub live surveyed = Survey(@plan_text, @report_text)

pub live accepted = @current.marked(:accept, @surveyed.findings)
pub live repairs = @current.marked(:repair, @surveyed.findings)
pub live undecided = @current.marked(none, @surveyed.findings)

pub fn set_plan(text: Str) { @saved.change(it => it.set_plan(text)) }

pub fn set_report(text: Str) { @saved.change(it => it.set_report(text)) }

pub fn decide(finding: Finding, decision: Decision?) {
  @saved.change(it => it.decide(finding.id(), decision))
}

pub fn decide_the_rest() {
  open = copy @undecided
  @saved.change(it => {
    for finding in open {
      it.decide(finding.id(), if finding.kind == :equivalent { :accept } else { :repair })
    }
  })
}

// Asks first, if there's work to lose. Returns whether the job was replaced.
pub fn start_over(next: Job) -> Bool {
  has_work = @current != Job() and not @current.is_example()
  if has_work {
    detail = "Its plan, report, decisions and ticks will be gone from this browser."
    question = "Replace the current job?"
    if not await dialog.confirm(question, detail, accept: "Replace", is_destructive: true) {
      return false
    }
  }

  @saved.set(next)
  true
}

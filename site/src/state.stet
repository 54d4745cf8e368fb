// The saved job, what follows from it, and the ways to change it.
import storage
import widgets/dialog
import widgets/toasts
import ./compare/findings { Finding }
import ./job/job { Decision, Job }
import ./job/keeping { keep_work }
import ./job/skipping { end_skips_of_gone, with_skip }
import ./job/stale_ticks { has_stale_ticks }
import ./job/survey { Survey }
import ./reading/lines { as_pasted }

live saved = storage.slot("cables-job", Job.example())

pub live current = @saved.value
pub live is_locked = @current.is_under_way()

// The example stands in for a job that can't be read, until the next save.
pub live is_job_lost = @saved.is_unreadable

// These stand between the job and the survey, so that a decision doesn't make the texts be reread.
pub live plan_text = as_pasted(@current.plan_text)
pub live report_text = as_pasted(@current.report_text)
pub live surveyed = Survey(@plan_text, @report_text)

pub live accepted = @current.marked(:accept, @surveyed.findings)
pub live repairs = @current.marked(:repair, @surveyed.findings)
pub live undecided = @current.marked(none, @surveyed.findings)

pub live roles = @surveyed.plan.roles(@surveyed.seen)
pub live withheld = @surveyed.withheld()
pub live doubts = @surveyed.doubts()

// These stand between the job and the checklist, so that a tick doesn't make it be made again.
live skipped = @current.skipped_among(@repairs)
live kept_steps = @current.kept_steps
pub live checklist = @surveyed.checklist_for(@repairs, @skipped, @kept_steps)
pub live step_count = @checklist.work.chores.size
pub live steps_done = min(@current.steps_done, @step_count)
pub live keeping = keep_work(@current, @checklist)

// This stands between the job and the check, so that a tick doesn't make it be done again.
live unticked = @current.restarted()

pub live is_stale = @is_locked
  and (has_stale_ticks(@unticked, @surveyed, @checklist)
    or not @checklist.work.chores.starts_with(@kept_steps))

pub fn set_plan(text: Str) {
  @saved.change(it => {
    it.set_plan(text)
    end_skips_of_gone(edit it)
  })
}

pub fn set_report(text: Str) {
  @saved.change(it => {
    it.set_report(text)
    end_skips_of_gone(edit it)
  })
}

pub fn decide(finding: Finding, decision: Decision?) {
  @saved.change(it => it.decide(finding.id(), decision))
}

pub fn decide_the_rest() {
  open = copy @undecided
  @saved.change(it => {
    for finding in open {
      it.decide(finding.id(), if finding.kind == :equivalent { :accept } else { :repair })
    }
  })
}

pub fn set_ticked(step: Size, is_ticked: Bool) {
  @saved.change(it => it.set_ticked(step, is_ticked))
}

pub fn skip(finding: Finding) { set_skipped(finding, true) }

pub fn put_back(finding: Finding) {
  if not @checklist.downtime.is_empty() {
    has_made_none = await dialog.confirm(
      "Have you made a downtime repair?",
      "If you've made one since this report, the page can't tell which steps are still safe.",
      accept: "No, put it back",
      decline: "Yes, I've made one",
      is_destructive: true,
    )

    if not has_made_none {
      advice = "After a downtime repair, paste a fresh report before you put it back."
      toasts.show("The repair is still skipped. {advice}", kind: :warning, duration: 15s)
      return
    }
  }

  // Another tab may have changed the job while the question was open.
  if @checklist.skipped.has(finding) { set_skipped(finding, false) }
}

fn set_skipped(finding: Finding, is_skipped: Bool) {
  before = copy @current
  next = with_skip(before, @surveyed, @checklist, finding, is_skipped) else {
    why = "No safe way was found to finish the repair that you've begun without this one."
    toasts.show("{why} It can't be skipped now.", kind: :error, duration: 0s)
    return
  }

  // Another tab may have ticked a step meanwhile.
  @saved.change(it => if it == before { it = next })
}

pub fn untick_all() {
  detail = "Do this only if the cables are still as the report has them."
  if await dialog.confirm("Untick every step?", detail, accept: "Untick", is_destructive: true) {
    @saved.change(it => it.untick_all())
  }
}

pub fn drop_stale_ticks() { @saved.change(it => it = it.restarted()) }

// Returns whether the job was unlocked.
pub fn offer_to_keep_work() -> Bool {
  detail = "The report will be replaced by the cables as the ticked steps left them."
  if not await dialog.confirm("Carry on from here?", detail, accept: "Carry on") { return false }
  :kept(next) = copy @keeping else return false
  @saved.set(next)
  true
}

// Asks first, if there's work to lose. Returns whether the job was replaced.
pub fn start_over(next: Job) -> Bool {
  has_work = @is_locked or (@current != Job() and not @current.is_example())
  if has_work {
    detail = "Its plan, report, decisions and ticks will be gone from this browser."
    question = "Replace the current job?"
    if not await dialog.confirm(question, detail, accept: "Replace", is_destructive: true) {
      return false
    }
  }

  @saved.set(next)
  true
}

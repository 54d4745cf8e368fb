// Changes which repairs are skipped, and leaves the ticked steps as they are.
import ../compare/findings { Finding }
import ../repair/agenda { Chore }
import ../repair/checklist { Checklist }
import ../repair/finishing { finish_begun }
import ../repair/work { Work }
import ./job { Job }
import ./progress { ticked }
import ./survey { Survey }

pub fn checklist_of(job: Job, survey: Survey) -> Checklist {
  marked = job.marked(:repair, survey.findings)
  survey.checklist_for(marked, job.skipped_among(marked), job.kept_steps)
}

// The repairs that have numbered steps, none of them ticked, by where their first step is.
pub fn skippable(list: Checklist, steps_done: Int) -> Map<Size, Finding> {
  var met = Set<Size>(), found = Map<Size, Finding>()
  for at, chore in list.work.chores {
    if met.add(chore.repair) and at >= steps_done { found[at] = list.repairs[chore.repair] }
  }

  found
}

// The job with a repair skipped or put back. `list` is its checklist now. Returns none if the
// ticked steps can't be kept.
pub fn with_skip(
  job: Job,
  survey: Survey,
  list: Checklist,
  finding: Finding,
  is_skipped: Bool,
) -> Job? {
  claim if result is some(next) {
    next.plan_text == job.plan_text
      and next.report_text == job.report_text
      and identical(next.decisions, job.decisions)
      and next.steps_done == job.steps_done
  }

  claim if result is some(next) {
    every id: Text {
      next.skipped.has(id) == if id == finding.id() { is_skipped } else { job.skipped.has(id) }
    }
  }

  // Each tick is still for the step that was done.
  claim if result is some(next) { begins_with(checklist_of(next, survey), ticked(job, list)) }
  claim job.is_under_way() or result is not none

  var next = copy job
  next.set_skipped(finding.id(), is_skipped)
  if not job.is_under_way() { return next }

  // If the ticks fit the checklist that these skips get from the start, no steps need keeping.
  fresh = checklist_of(next, survey)
  done = try renumbered(ticked(job, list), list, fresh)
  if fresh.work.chores.starts_with(done) { return next }

  kept = try renumbered(try steps_to_keep(job, survey, list, finding), list, fresh)
  next.set_skipped(finding.id(), is_skipped, kept)
  if checklist_of(next, survey).work.chores.starts_with(done) { next } else { none }
}

spec fn begins_with(list: Checklist, done: [Chore]) -> Bool {
  every at, chore in done { list.work.chores.get(at)?.step == chore.step }
}

// A skip ends with its difference. While the texts can't be compared, none is known to be gone.
pub fn end_skips_of_gone(edit job: Job) {
  if job.skipped.is_empty() or job.is_under_way() { return }
  survey = Survey(job.plan_text, job.report_text)
  if not survey.is_complete() { return }

  ids = Set.of(survey.findings.map(finding => finding.id()))
  for id in job.skipped.difference(ids) { job.set_skipped(id, false) }
}

// The ticked steps, and those that finish their repairs without the `avoided` one.
fn steps_to_keep(job: Job, survey: Survey, list: Checklist, avoided: Finding) -> List<Chore>? {
  (done, left_out) = (ticked(job, list), list.repairs.find(avoided))
  as_listed = up_to_a_break(list.work.chores, done.size)
  if as_listed.all(chore => chore.repair != left_out) { return as_listed }

  helpers = Set.of(list.work.chores.map(chore => chore.repair).filter(it => it != left_out))
  start = Work(list.work.sequence.roles, survey.seen, survey.unchecked)
  finish_begun(start, list.repairs, done, helpers, survey.plan.usable_spares())
}

// The first `count` steps, and as many more as it takes to leave no repair partly made.
fn up_to_a_break(chores: [Chore], count: Size) -> [Chore] {
  var last_steps = Map<Size, Size>(), end = count
  for at, chore in chores { last_steps[chore.repair] = at }
  for at, chore in chores {
    if at < end { end = max(end, last_steps[chore.repair] + 1) }
  }

  chores[..end]
}

// The same steps, as another checklist counts its repairs. Returns none if it lacks one of them.
fn renumbered(chores: [Chore], from: Checklist, to: Checklist) -> List<Chore>? {
  claim if result is some(same) {
    same.size == chores.size and every at, chore in chores { same[at].step == chore.step }
  }

  var found = List<Chore>()
  for chore in chores {
    found.push(Chore { ..chore, repair: try to.repairs.find(from.repairs[chore.repair]) })
  }

  found
}

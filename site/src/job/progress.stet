// The row as it stands partway through a checklist.
import ../compare/findings { Finding }
import ../reading/report { write_report }
import ../repair/agenda { Chore }
import ../repair/checklist { Checklist }
import ../rules/cables { Cable, Port }
import ../rules/sequence { apply }
import ../rules/steps { Step }
import ./job { Job }
import ./survey { Survey }

pub data Stage {
  links: List<Cable>,
  // The ports that hold a cable whose other end is out.
  loose: List<Port> = [],
}

pub fn stage_after(start: [Cable], done: [Step]) -> Stage {
  var stage = Stage { links: start }
  for step in done {
    stage.links = apply(stage.links, step)
    if step.ends == :both { continue }
    if step.verb == :unplug {
      stage.loose.push(step.far())
    } else {
      stage.loose.retain(it => it != step.far())
    }
  }

  stage
}

pub fn ticked(job: Job, list: Checklist) -> [Chore] {
  list.work.chores[..min(job.steps_done, list.work.chores.size)]
}

pub fn stage_now(job: Job, list: Checklist) -> Stage {
  stage_after(list.work.sequence.start, ticked(job, list).map(chore => chore.step))
}

pub fn has_temporary_link(job: Job, list: Checklist) -> Bool {
  temporary = ticked(job, list).filter(chore => chore.is_temporary)
  temporary.count(it => it.step.verb == :plug) > temporary.count(it => it.step.verb == :unplug)
}

// A new job that starts from where the ticked steps left the row, so that it can be changed again.
// Returns none while an end is hanging, since a report has no way to say that its port is taken.
// Nor can it say that a link is temporary, so there's none if that would be lost from the
// checklist.
pub fn carry_on(job: Job, list: Checklist) -> Job? {
  (done, stage) = (ticked(job, list), stage_now(job, list))
  if not stage.loose.is_empty() { return none }

  // A temporary link into a power strip's data port would make it no strip in the new report.
  roles = list.work.sequence.roles
  ends = stage.links.flat_map(link => [link.a, link.b])
  if ends.any(end => roles.management_only.has(end.switch) and not roles.is_management(end)) {
    return none
  }

  heading = "# Worked out from the ticked steps. Paste a fresh report to confirm it."
  survey = Survey(job.plan_text, job.report_text)
  links = write_report(stage.links, survey.assumed, survey.tabled)
  var next = Job(plan_text: job.plan_text, report_text: "{heading}\n{links}")

  // Partway through a repair, a cable that's known to be missing may have nothing left in its
  // ports, or in one of them.
  resurveyed = Survey(next.plan_text, next.report_text)
  if resurveyed.unchecked != survey.unchecked or resurveyed.unaccounted != survey.unaccounted {
    return none
  }

  // Decisions go by cable, since a repair can leave its neighbors grouped another way. What's left
  // of a repair is still to be repaired, and so is a temporary link.
  accepted = cables_in(job.marked(:accept, survey.findings))
  skipped = cables_in(list.skipped)
  var in_repair = cables_in(list.repairs).union(skipped)
  in_repair.extend(done.map(chore => chore.step.cable))
  temporary = Set.of(done.filter(chore => chore.is_temporary).map(chore => chore.step.cable))
  for finding in resurveyed.findings {
    involved = cables_in([finding])
    is_skipped = skipped.has_any(involved)
    is_temporary = finding.seen().any(cable => temporary.has(cable))
    if is_temporary and (is_skipped or not in_repair.has_all(involved)) { return none }
    if in_repair.has_all(involved) {
      next.decide(finding.id(), :repair)
      next.set_skipped(finding.id(), is_skipped)
    } else if accepted.has_all(involved) {
      next.decide(finding.id(), :accept)
    }
  }

  next
}

fn cables_in(found: [Finding]) -> Set<Cable> {
  Set.of(found.flat_map(finding => finding.planned() + finding.seen()))
}

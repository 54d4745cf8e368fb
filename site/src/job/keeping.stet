// Keeping the work makes a new job that starts from where the ticked steps left the row, so that it
// can be changed again.
import ../compare/findings { Finding }
import ../reading/written_report { write_report }
import ../repair/agenda { Chore }
import ../repair/checklist { Checklist }
import ../rules/cables { Cable, ports_of }
import ../rules/roles { Roles }
import ./job { Job }
import ./progress { stage_now, ticked }
import ./survey { Survey }

// What more steps have to clear away before the work can be kept.
pub type Obstacle = loose_end | temporary_link | unfinished_repair

pub type Keeping = kept(Job) | refused(Obstacle)

pub fn keep_work(job: Job, list: Checklist) -> Keeping {
  (done, stage) = (ticked(job, list), stage_now(job, list))

  // A report has no way to say that a port is taken by a cable whose other end is hanging.
  if not stage.loose.is_empty() { return :refused(:loose_end) }
  if hides_power_strip(stage.links, list.work.sequence.roles) { return :refused(:temporary_link) }

  before = Survey(job.plan_text, job.report_text)
  report_text = report_of(stage.links, before)
  after = Survey(job.plan_text, report_text)

  // Partway through a repair, a cable that's known to be missing may have nothing left in its
  // ports, or in one of them. A temporary link that's in is the plainer thing to ask about.
  if after.unchecked != before.unchecked or after.unaccounted != before.unaccounted {
    return :refused(if has_temporary_link(done) { :temporary_link } else { :unfinished_repair })
  }

  marks = Marks(job.marked(:accept, before.findings), list, done)
  if after.findings.any(finding => marks.would_leave_link_in(finding)) {
    return :refused(:temporary_link)
  }

  var next = Job(plan_text: job.plan_text, report_text: report_text)
  for finding in after.findings { marks.pass_to(edit next, finding) }
  :kept(next)
}

// A temporary link into a power strip's data port would make it no strip in the new report.
fn hides_power_strip(links: [Cable], roles: Roles) -> Bool {
  ports_of(links).any(end => {
    roles.power_strips.has(end.device) and not end.is_management(roles.management_ports)
  })
}

fn has_temporary_link(done: [Chore]) -> Bool {
  temporary = done.filter(chore => chore.is_temporary)
  temporary.count(it => it.step.verb == :plug) > temporary.count(it => it.step.verb == :unplug)
}

fn report_of(links: [Cable], survey: Survey) -> Text {
  "# Worked out from the ticked steps. Paste a fresh report to confirm it.\n"
    + write_report(links, survey.assumed, survey.tabled)
}

// What was decided. It goes by cable, since a repair can leave its neighbors grouped another way.
data Marks {
  accepted: Set<Cable>,
  // What's left of a repair is still to be repaired, and so is a temporary link.
  in_repair: Set<Cable>,
  skipped: Set<Cable>,
  temporary: Set<Cable>,
}

fn Marks.new(accepted: [Finding], list: Checklist, done: [Chore]) -> Marks {
  skipped = cables_in(list.skipped)
  var in_repair = cables_in(list.repairs).union(skipped)
  in_repair.extend(done.map(chore => chore.step.cable))
  temporary = Set.of(done.filter(chore => chore.is_temporary).map(chore => chore.step.cable))
  Marks { accepted: cables_in(accepted), in_repair, skipped, temporary }
}

// A report can't say that a link is temporary. So it would be lost from the checklist as part of a
// difference that's skipped, or isn't being repaired.
fn Marks.would_leave_link_in(self, finding: Finding) -> Bool {
  if not finding.seen().any(cable => @temporary.has(cable)) { return false }
  involved = cables_in([finding])
  @skipped.has_any(involved) or not @in_repair.has_all(involved)
}

// A difference whose cables weren't all decided alike is left undecided.
fn Marks.pass_to(self, edit job: Job, finding: Finding) {
  involved = cables_in([finding])
  if @in_repair.has_all(involved) {
    job.decide(finding.id(), :repair)
    job.set_skipped(finding.id(), @skipped.has_any(involved))
  } else if @accepted.has_all(involved) {
    job.decide(finding.id(), :accept)
  }
}

fn cables_in(found: [Finding]) -> Set<Cable> {
  Set.of(found.flat_map(finding => finding.planned() + finding.seen()))
}

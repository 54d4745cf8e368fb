// A job saves only how many steps are ticked. If an earlier edition of the page made other steps
// from the same texts, the ticks would pass to steps that nobody has done.
import ../reading/lines { is_headings, meaningful_lines }
import ../reading/lldp { switch_in_prompt }
import ../rules/cables { Port }
import ./job { Job }
import ./survey { Survey }

pub fn has_stale_ticks(job: Job, survey: Survey) -> Bool {
  if not job.is_under_way() { return false }

  // The texts could be read when the first step was ticked, and have been locked since.
  if not survey.is_complete() { return true }
  if job.edition() >= 3 { return false }
  if has_newer_management_port(survey) { return true }
  if job.edition() < 1 and has_management_port(survey) { return true }
  if job.edition() >= 2 { return false }
  has_unplanned_role(survey)
    or has_unusual_prompt(job.report_text)
    or has_respelled_port(survey)
    or has_tangle_put_off(job, survey)
}

fn ports_in(survey: Survey) -> List<Port> {
  ends = (survey.plan.wiring.cables + survey.seen.cables).flat_map(cable => [cable.a, cable.b])
  ends + survey.plan.spares.keys()
}

// In edition 0, a management cable counted as a path.
fn has_management_port(survey: Survey) -> Bool {
  ports_in(survey).any(end => end.has_management_name())
}

// Before edition 3, only a port that's spelled Mgmt was a management port. A plan that listed
// others couldn't be read, so it has no ticks.
fn has_newer_management_port(survey: Survey) -> Bool {
  ports_in(survey).any(end => end.has_management_name() and not end.name.starts_with("Mgmt"))
}

// Before edition 2, a device that only the report had was never core or a host.
fn has_unplanned_role(survey: Survey) -> Bool {
  not survey.plan.switches().has_all(survey.plan.hosts.union(Set.of(survey.plan.core)))
}

// Before edition 2, a prompt could pass for headings, and its mode or user for part of a name.
fn has_unusual_prompt(report_text: Str) -> Bool {
  meaningful_lines(report_text).any(line => {
    switch_in_prompt(line.text) is not none
      and (is_headings(line.text) or line.text.has('(') or line.text.has('@'))
  })
}

// Before edition 2, some spellings of these kinds of port passed for different ports.
fn has_respelled_port(survey: Survey) -> Bool {
  kinds: List<Text> = ["Te", "Twe", "fa", "tw", "fi", "th", "fh"]
  ports_in(survey).any(end => kinds.any(kind => end.name.starts_with(kind)))
}

// Before edition 2, a dead end was tried with the other repairs, and could change how two were
// made.
fn has_tangle_put_off(job: Job, survey: Survey) -> Bool {
  list = survey.checklist_for(job.marked(:repair, survey.findings))
  list.repairs.size > 2 and list.downtime.any(it => list.repairs[it.repair].changes.size > 1)
}

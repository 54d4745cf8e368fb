// A job saves only how many steps are ticked. If an earlier edition of the page made other steps
// from the same texts, the ticks would pass to steps that nobody has done.
import ../compare/findings { Finding }
import ../reading/lines { is_headings, meaningful_lines }
import ../reading/lldp { switch_in_prompt }
import ../repair/checklist { Checklist }
import ../repair/planner { make_repairs }
import ../repair/work { Work }
import ../rules/cables { Port, Wiring }
import ../rules/plan { Plan }
import ../rules/steps { Step }
import ./survey { Survey }

// `edition` is the one that a job's ticks were made in, and `list` is that job's checklist today.
pub fn has_stale_ticks(edition: Size, report_text: Str, survey: Survey, list: Checklist) -> Bool {
  // The texts could be read when the first step was ticked, and have been locked since.
  if not survey.is_complete() { return true }
  if edition >= 3 { return false }
  if has_newer_management_port(survey) or had_other_steps(survey, list) { return true }
  if edition < 1 and has_management_port(survey) { return true }
  if edition >= 2 { return false }
  has_unplanned_role(survey)
    or has_unusual_prompt(report_text)
    or has_respelled_port(survey)
    or has_tangle_put_off(list)
}

fn ports_in(survey: Survey) -> List<Port> {
  ends = (survey.plan.wiring.cables + survey.seen.cables).flat_map(cable => [cable.a, cable.b])
  ends + survey.plan.spares.keys()
}

// In edition 0, a management cable counted as a path.
fn has_management_port(survey: Survey) -> Bool {
  ports_in(survey).any(end => end.has_management_name())
}

// Before edition 3, only a port that's spelled Mgmt was a management port. A plan that listed
// others couldn't be read, so it has no ticks.
fn has_newer_management_port(survey: Survey) -> Bool {
  ports_in(survey).any(end => end.has_management_name() and not end.name.starts_with("Mgmt"))
}

// Before edition 3, the report had no say in the devices' roles. That seldom changes the steps, so
// they're made again as they were then.
fn had_other_steps(survey: Survey, list: Checklist) -> Bool {
  // There's no checklist now, so the ticks are for no steps at all.
  if not survey.doubts().is_empty() { return true }

  today = list.work.sequence
  survey.plan.roles(Wiring()) != today.roles
    and steps_in_edition_2(survey.plan, survey.seen, list.repairs) != today.steps
}

fn steps_in_edition_2(plan: Plan, seen: Wiring, repairs: [Finding]) -> List<Step> {
  var work = Work(plan.roles(Wiring()), seen)
  _ = make_repairs(edit work, repairs, plan.usable_spares())
  work.sequence.steps
}

// Before edition 2, a device that only the report had was never core or a host.
fn has_unplanned_role(survey: Survey) -> Bool {
  not survey.plan.switches().has_all(survey.plan.hosts.union(Set.of(survey.plan.core)))
}

// Before edition 2, a prompt could pass for headings, and its mode or user for part of a name.
fn has_unusual_prompt(report_text: Str) -> Bool {
  meaningful_lines(report_text).any(line => {
    switch_in_prompt(line.text) is not none
      and (is_headings(line.text) or line.text.has('(') or line.text.has('@'))
  })
}

// Before edition 2, some spellings of these kinds of port passed for different ports.
fn has_respelled_port(survey: Survey) -> Bool {
  kinds: List<Text> = ["Te", "Twe", "fa", "tw", "fi", "th", "fh"]
  ports_in(survey).any(end => kinds.any(kind => end.name.starts_with(kind)))
}

// Before edition 2, a dead end was tried with the other repairs, and could change how two were
// made.
fn has_tangle_put_off(list: Checklist) -> Bool {
  list.repairs.size > 2 and list.downtime.any(it => list.repairs[it.repair].changes.size > 1)
}

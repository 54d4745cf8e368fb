// A job saves only how many steps are ticked. If an earlier edition of the page made other steps
// from the same texts, the ticks would pass to steps that nobody has done. editions.stet lists the
// editions, and says how to add one.
import ../compare/findings { Finding }
import ../reading/lines { as_pasted, is_headings, meaningful_lines }
import ../reading/lldp { is_junos_row }
import ../reading/names { without_zeros }
import ../reading/report { read_draft, report_from }
import ../reading/tables { device_in_prompt }
import ../reading/written_report { write_report }
import ../repair/checklist { Checklist }
import ../repair/planner { make_repairs }
import ../repair/work { Work }
import ../rules/cables { Port, Wiring, ports_of }
import ../rules/plan { Plan }
import ../rules/steps { Step }
import ./editions { Edition, editions_after }
import ./job { Job }
import ./survey { Survey }

// `survey` and `list` are what the job comes to today.
pub fn has_stale_ticks(job: Job, survey: Survey, list: Checklist) -> Bool {
  // The texts could be read when the first step was ticked, and have been locked since.
  not survey.is_complete() or is_stale_across(editions_after(job.edition()), job, survey, list)
}

// Goes back through some editions, from the last. `survey` and `list` are what it made of the job.
fn is_stale_across(editions: [Edition], job: Job, survey: Survey, list: Checklist) -> Bool {
  for at, edition in reverse editions {
    if may_have_changed_steps(edition, job, survey, list) { return true }

    // Edition 4 read tables in a new way. So the steps are made again as edition 3 made them, and
    // the editions before that are judged by what it read.
    if edition == :partial_tables and not survey.tabled.is_empty() {
      earlier = survey_in_edition_3(job, survey.plan)
      earlier_list = earlier.checklist_for(job.marked(:repair, earlier.findings))
      return earlier_list.work.sequence.steps != list.work.sequence.steps
        or is_stale_across(editions[..at], job, earlier, earlier_list)
    }
  }

  false
}

// Whether a job's steps in an edition may differ from its steps in the one before.
fn may_have_changed_steps(edition: Edition, job: Job, survey: Survey, list: Checklist) -> Bool {
  match edition {
    :first => false
    :management_cables => ports_named_in(survey).any(end => end.has_management_name())
    :wider_patterns => has_unplanned_role(survey)
      or has_unusual_prompt(job.report_text)
      or has_respelled_port(survey)
      or has_tangle_put_off(list)
    :roles_from_report =>
      has_newer_management_port(survey) or had_steps_for_other_roles(survey, list)
    :partial_tables => has_tables_beyond_comparing(job.report_text, survey, list)
    :unaccounted_cables => not survey.unaccounted.is_empty()
      or had_other_lines(job, survey)
      or has_respelled_address(survey)
  }
}

fn ports_named_in(survey: Survey) -> List<Port> {
  ports_of(survey.plan.wiring.cables + survey.seen.cables) + survey.plan.spares.keys()
}

// Before edition 2, a device that only the report had was never core or a host.
fn has_unplanned_role(survey: Survey) -> Bool {
  not survey.plan.devices().has_all(survey.plan.hosts.union(Set.of(survey.plan.core)))
}

// Before edition 2, a prompt could pass for headings, and its mode or user for part of a name.
fn has_unusual_prompt(report_text: Str) -> Bool {
  meaningful_lines(report_text).any(line => {
    device_in_prompt(line.text) is not none
      and (is_headings(line.text) or line.text.has('(') or line.text.has('@'))
  })
}

// Before edition 2, some spellings of these kinds of port passed for different ports.
fn has_respelled_port(survey: Survey) -> Bool {
  kinds: List<Text> = ["Te", "Twe", "fa", "tw", "fi", "th", "fh"]
  ports_named_in(survey).any(end => kinds.any(kind => end.name.starts_with(kind)))
}

// Before edition 2, a dead end was tried with the other repairs, and could change how two were
// made.
fn has_tangle_put_off(list: Checklist) -> Bool {
  list.repairs.size > 2 and list.downtime.any(it => list.repairs[it.repair].changes.size > 1)
}

// Before edition 3, only a port that's spelled Mgmt was a management port. A plan that listed
// others couldn't be read, so it has no ticks.
fn has_newer_management_port(survey: Survey) -> Bool {
  ports_named_in(survey).any(end => end.has_management_name() and not end.name.starts_with("Mgmt"))
}

// Before edition 3, the report had no say in the devices' roles. That seldom changes the steps, so
// they're made again as they were then.
fn had_steps_for_other_roles(survey: Survey, list: Checklist) -> Bool {
  // There's no checklist now, so the ticks are for no steps at all.
  if list.is_withheld { return true }

  today = list.work.sequence
  survey.plan.roles(Wiring()) != today.roles
    and steps_in_edition_2(survey.plan, survey.seen, list.repairs) != today.steps
}

fn steps_in_edition_2(plan: Plan, seen: Wiring, repairs: [Finding]) -> List<Step> {
  var work = Work(plan.roles(Wiring()), seen)
  _ = make_repairs(edit work, repairs, plan.usable_spares())
  work.sequence.steps
}

// Before edition 4, a row of Junos's was taken for another maker's, if it was read at all. And if
// the tables now give no steps, the ticks are for none.
fn has_tables_beyond_comparing(report_text: Str, survey: Survey, list: Checklist) -> Bool {
  if survey.tabled.is_empty() { return false }
  list.work.chores.is_empty() or meaningful_lines(report_text).any(line => is_junos_row(line.text))
}

// Before edition 4, an address was a port's name, and tables were only a way to list links. A plain
// list of those links is still read as it was then.
fn survey_in_edition_3(job: Job, plan: Plan) -> Survey {
  links = report_from(read_draft(job.report_text, plan), Map()).wiring.cables
  Survey(job.plan_text, write_report(links, Set(), Set()))
}

// Before edition 5, a lone carriage return was read as a space.
fn had_other_lines(job: Job, survey: Survey) -> Bool {
  [job.plan_text, job.report_text].any(text => as_pasted(text) != text)
    and Survey(job.plan_text.replace("\r", " "), job.report_text.replace("\r", " ")) != survey
}

// Before edition 5, an address lost its zeros, so two could pass for one.
fn has_respelled_address(survey: Survey) -> Bool {
  listed = survey.plan.management_ports.keys() + survey.plan.equivalents.flat_map(it => it.keys())
  (ports_named_in(survey) + listed).any(end => without_zeros(end) != end)
}

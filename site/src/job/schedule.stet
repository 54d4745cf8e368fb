// Every cable in the job, and where it stands.
import fields
import ../compare/findings { Finding }
import ../compare/wording { kind_label, kind_of_change }
import ../repair/checklist { Checklist }
import ./job { Job }
import ./survey { Survey }

pub data Entry { planned: Text, seen: Text, difference: Text, status: Text }
pub Entry is fields.Fields

const nothing = "None"

pub fn schedule_of(job: Job, survey: Survey, list: Checklist) -> List<Entry> {
  var entries = List<Entry>()
  for finding in survey.findings {
    status = status_of(finding, job, list)
    for change in finding.changes {
      entries.push(Entry {
        planned: change.planned()?.label() else nothing,
        seen: change.seen()?.label() else nothing,
        difference: kind_label(kind_of_change(finding, change)),
        status,
      })
    }
  }

  for cable in survey.plan.wiring.cables.filter(cable => survey.seen.has(cable)) {
    label = cable.label()
    entries.push(Entry { planned: label, seen: label, difference: nothing, status: "As planned" })
  }

  entries
}

fn status_of(finding: Finding, job: Job, list: Checklist) -> Str {
  decision = job.decision_on(finding) else return "Undecided"
  if decision == :accept { return "Accepted" }

  // While a device is in doubt, the checklist has none of the repairs.
  repair = list.repairs.find(finding) else return "To repair"
  last_step =
    list.work.chores.find_last_where(chore => chore.repair == repair) else return "Needs downtime"
  if last_step < job.steps_done { "Repaired" } else { "To repair" }
}

// Every cable in the job, and where it stands.
import fields
import ../compare/findings { Finding }
import ../compare/wording { kind_label, kind_of_change }
import ../reading/lines { assumed_mark }
import ../repair/checklist { Checklist }
import ../rules/cables { Cable }
import ./job { Job }
import ./survey { Survey }

pub data Entry { planned: Text, seen: Text, difference: Text, status: Text }
pub Entry is fields.Fields

const nothing = "None"

pub fn schedule_of(job: Job, survey: Survey, list: Checklist) -> List<Entry> {
  var entries = List<Entry>()
  for finding in survey.findings {
    status = status_of(finding, job, list)
    for change in finding.changes {
      entries.push(Entry {
        planned: change.planned()?.label() else nothing,
        seen: change.seen().map(cable => as_reported(cable, survey)) else nothing,
        difference: kind_label(kind_of_change(finding, change)),
        status,
      })
    }
  }

  for cable in survey.plan.wiring.cables.filter(cable => survey.seen.has(cable)) {
    (planned, seen) = (cable.label(), as_reported(cable, survey))
    entries.push(Entry { planned, seen, difference: nothing, status: "As planned" })
  }

  for cable in survey.unchecked {
    planned = cable.label()
    entries.push(Entry { planned, seen: nothing, difference: nothing, status: "Not checked" })
  }

  entries
}

fn as_reported(cable: Cable, survey: Survey) -> Text {
  [cable.a, cable.b]
    .map(end => if survey.assumed.has(end) { end.label() + assumed_mark } else { end.label() })
    .join(" ")
}

fn status_of(finding: Finding, job: Job, list: Checklist) -> Str {
  decision = job.decision_on(finding) else return "Undecided"
  if decision == :accept { return "Accepted" }
  if job.skipped.has(finding.id()) { return "Skipped" }
  if list.is_withheld { return "To repair" }

  repair = list.repairs.find(finding) else panic("a checklist has each repair that isn't skipped")
  if list.waiting.any(wait => wait.repair == repair) { return "Waiting" }
  last_step =
    list.work.chores.find_last_where(chore => chore.repair == repair) else return "Needs downtime"
  if last_step < job.steps_done { "Repaired" } else { "To repair" }
}

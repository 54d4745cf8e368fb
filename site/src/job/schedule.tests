import ../repair/floor { Floor }
import ../rules/cables { Cable }
import ./decided_jobs { decided_job }

test "at every tick, each cable's status is true of the room" {
  set_time_limit(120s)
  var job = decided_job(each(0..1000))
  survey = Survey(job.plan_text, job.report_text)
  list = survey.checklist_for(job.marked(:repair, survey.findings))
  var floor = Floor(survey.seen.cables)
  for done in 0..=list.work.chores.size {
    entries = schedule_of(job, survey, list)
    expect cells(entries.map(it => it.planned)) == labels(survey.plan.wiring.cables)
    expect cells(entries.map(it => it.seen)) == labels(survey.seen.cables)

    links = floor.layout().map(cord => cord.map(end => end.label()).join(" "))
    for entry in entries {
      is_as_seen = entry.seen == "None" or links.has(entry.seen)
      is_as_planned = entry.planned == "None" or links.has(entry.planned)
      match entry.status {
        "As planned" => expect is_as_planned and entry.seen == entry.planned
        "Repaired" => expect is_as_planned and not links.has(entry.seen)
        "To repair" => expect done < list.work.chores.size
        else => expect is_as_seen and not links.has(entry.planned)
      }
    }

    chore = list.work.chores.get(done) else break
    job.set_ticked(Size(done), true)
    floor.act(chore.step)
  }
}

fn cells(column: [Text]) -> List<Text> { column.filter(cell => cell != "None").sorted() }

fn labels(cables: [Cable]) -> List<Text> { cables.map(cable => cable.label()).sorted() }

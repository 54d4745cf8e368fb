// The row as it stands partway through a checklist.
import ../repair/agenda { Chore }
import ../repair/checklist { Checklist }
import ../rules/cables { Cable, Port }
import ../rules/sequence { apply }
import ../rules/steps { Step }
import ./job { Job }

pub data Stage {
  links: List<Cable>,
  // The ports that hold a cable whose other end is out.
  loose: List<Port> = [],
}

pub fn stage_after(start: [Cable], done: [Step]) -> Stage {
  var stage = Stage { links: start }
  for step in done {
    stage.links = apply(stage.links, step)
    if step.ends == :both { continue }
    if step.verb == :unplug {
      stage.loose.push(step.far())
    } else {
      stage.loose.retain(it => it != step.far())
    }
  }

  stage
}

pub fn ticked(job: Job, list: Checklist) -> [Chore] {
  list.work.chores[..min(job.steps_done, list.work.chores.size)]
}

pub fn stage_now(job: Job, list: Checklist) -> Stage {
  stage_after(list.work.sequence.start, ticked(job, list).map(chore => chore.step))
}

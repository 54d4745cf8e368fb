// Puts the repairs in a safe order, and sets aside those for which it finds none.
import ../compare/findings { Finding }
import ../rules/cables { Wiring }
import ../rules/plan { Plan }
import ../rules/reach { connected_switches }
import ../rules/sequence { Sequence, apply }
import ../rules/steps { Step }
import ./agenda { Agenda, steps_for_downtime }
import ./work { Work }

// A repair to make after the checklist, while its racks are allowed to be down.
pub data Downtime {
  repair: Size,
  steps: List<Step>,
  // The switches that go down during those steps, and those of them that don't come back.
  interrupted: List<Text>,
  stranded: List<Text>,
}

pub data Checklist { repairs: List<Finding>, work: Work, downtime: List<Downtime> }

pub fn make_checklist(plan: Plan, seen: Wiring, repairs: [Finding]) -> Checklist {
  // The sequence's rules are about this report and this core.
  claim result.work.sequence.start == seen.cables and result.work.sequence.core == plan.core

  var work = Work(plan.core, seen)
  var waiting = first_order(repairs, work.sequence)

  // One repair can give a rack the second uplink that another needs, so those that fail are tried
  // again for as long as any succeed.
  loop {
    count = waiting.size
    waiting.retain(repair => attempt(edit work, repairs, [repair]).has(repair))
    if waiting.size == count { break }
  }

  downtime = waiting.sorted().map(repair => downtime_for(repair, repairs[repair], work.sequence))
  Checklist { repairs, work, downtime }
}

// Repairs among switches that are cut off go first, before another repair connects them.
fn first_order(repairs: [Finding], start: Sequence) -> List<Size> {
  List.filled_by(repairs.size, repair => Size(repair)).sorted_by(repair => {
    repairs[repair].seen().all(cable => start.connected.has(cable.a.switch))
  })
}

// Makes all of the chosen repairs, or else none of them. Returns those that it couldn't finish.
fn attempt(edit work: Work, repairs: [Finding], chosen: [Size]) -> Set<Size> {
  var agenda = Agenda {}, trial = work
  for repair in chosen { agenda.add_repair(repair, repairs[repair]) }
  trial.carry_out(edit agenda)
  if agenda.is_empty() { work = trial }
  Set.of((agenda.plugs + agenda.unplugs).map(chore => chore.repair))
}

fn downtime_for(repair: Size, finding: Finding, end: Sequence) -> Downtime {
  order = steps_for_downtime(finding)
  var links = copy end.links, interrupted = Set<Text>(), down = Set<Text>()
  for step in order {
    links = apply(links, step)
    down = end.connected.difference(connected_switches(end.core, links))
    interrupted.add_all(down)
  }

  Downtime {
    repair,
    steps: order,
    interrupted: interrupted.keys().sorted(),
    stranded: down.keys().sorted(),
  }
}

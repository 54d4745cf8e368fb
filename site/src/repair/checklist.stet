// Puts the repairs in a safe order, and sets aside those for which it finds none.
import ../compare/findings { Finding }
import ../rules/cables { Wiring }
import ../rules/plan { Plan }
import ../rules/sequence { Sequence }
import ./agenda { Agenda }
import ./detours { Means }
import ./downtime { Downtime, list_downtime }
import ./work { Work }

const most_openings = 4

pub data Checklist { repairs: List<Finding>, work: Work, downtime: List<Downtime> }

pub fn make_checklist(plan: Plan, seen: Wiring, repairs: [Finding]) -> Checklist {
  // The sequence's rules are about this report, and this plan's core and hosts.
  claim result.work.sequence.start == seen.cables
  claim identical(result.work.sequence.roles, plan.roles())

  var work = Work(plan.roles(), seen)
  var waiting = first_order(repairs, work.sequence)
  spares = plan.usable_spares()
  by_extra_cable = Means { spares }

  // Parking is less work than an extra cable, but a parked cable may become one that can't be
  // unplugged in its turn.
  simplest_first = [Means {}, Means { spares, may_park: true }, by_extra_cable]

  // One repair can give a rack the second uplink that another needs. So after any success, the
  // simplest way is tried again first.
  while simplest_first.any(means => one_by_one(edit work, repairs, edit waiting, means))
    or together(edit work, repairs, edit waiting, by_extra_cable) {}

  downtime = list_downtime(repairs, waiting.sorted(), work.sequence)
  Checklist { repairs, work, downtime }
}

// Repairs at switches that are cut off go first, before another repair connects them.
fn first_order(repairs: [Finding], start: Sequence) -> List<Size> {
  List.filled_by(repairs.size, repair => Size(repair)).sorted_by(repair => {
    repairs[repair].seen().all(cable => start.connected_ends(cable) == 2)
  })
}

// Makes each waiting repair that can be made by itself, and says whether there were any.
fn one_by_one(edit work: Work, repairs: [Finding], edit waiting: List<Size>, means: Means) -> Bool {
  count = waiting.size
  waiting.retain(repair => attempt(edit work, repairs, [repair], means).has(repair))
  waiting.size < count
}

// Two repairs may each need the other, as when each takes out the path that the other puts back.
fn together(edit work: Work, repairs: [Finding], edit waiting: List<Size>, means: Means) -> Bool {
  var group = copy waiting
  while group.size > 1 {
    unfinished = attempt(edit work, repairs, group, means)
    if unfinished.is_empty() {
      waiting.retain(repair => not group.has(repair))
      return true
    }

    group.retain(repair => not unfinished.has(repair))
  }

  false
}

// Makes all of the chosen repairs, or else none of them. Returns those that it couldn't finish.
fn attempt(edit work: Work, repairs: [Finding], chosen: [Size], means: Means) -> Set<Size> {
  claim work.begins_like(old work)

  var whole = Agenda {}
  for repair in chosen { whole.add_repair(repair, repairs[repair]) }

  // A tangle may come undone only if it's begun at the right cable.
  openings = whole.unplugs[..min(whole.unplugs.size, most_openings)].map(chore => some(chore))
  var unfinished = Set.of(chosen)
  for opening in [none] + openings {
    var agenda = copy whole, trial = work
    if opening is some(chore) and not trial.take_chore(chore, edit agenda) { continue }
    trial.carry_out(edit agenda, means)
    if opening is none { unfinished = agenda.repairs() }
    if agenda.is_empty() {
      work = trial
      return Set()
    }
  }

  unfinished
}

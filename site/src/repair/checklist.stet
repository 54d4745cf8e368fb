// The safe steps and the downtime for some repairs, and what the two come to.
import ../compare/changes { uses_port }
import ../compare/findings { Finding, are_independent }
import ../rules/cables { Cable, Port, Wiring }
import ../rules/plan { Plan }
import ../rules/spots { Spot, held_by, net_effect, socket_holds_its_plugs }
import ../rules/steps { Step, keeps_to_one_plug, plugs_in }
import ./agenda { Chore }
import ./downtime { Downtime, has_true_losses, is_in_bounds, list_downtime, makes_repair, steps_in }
import ./planner { effect_of_all, is_on_track, make_repairs, serves }
import ./waiting { Wait, find_risks }
import ./work { Work }

part proofs/checklist

pub data Checklist {
  repairs: List<Finding>,
  work: Work,
  downtime: List<Downtime>,
  waiting: List<Wait>,
  // These are marked for repair too, but aren't among the `repairs`.
  skipped: List<Finding> = [],
  // One that's withheld has none of the repairs, whatever was marked.
  is_withheld: Bool = false,
}

pub fn make_checklist(
  plan: Plan,
  seen: Wiring,
  repairs: [Finding],
  unchecked: [Cable] = [],
  kept: [Chore] = [],
) -> Checklist {
  proved require are_independent(repairs, seen.cables)
  spec row = result.work.sequence
  claim result.repairs == repairs and not result.is_withheld

  // Each repair is finished, or else is listed as waiting or as needing downtime, and nothing else
  // has changed. So every temporary link has come out again.
  claim every cable: Cable {
    row.links.has(cable)
      == (result.puts_in(cable) or (seen.cables.has(cable) and not result.takes_out(cable)))
  }

  claim every end: Port { not row.is_loose(end) }

  // A repair that needs downtime is listed once, and has no steps in the checklist.
  claim every window in result.downtime {
    window.repair < repairs.size
      and result.downtime.count(other => other.repair == window.repair) == 1
      and result.work.chores.all(chore => chore.repair != window.repair)
  }

  // So is one that waits, which has a device at risk, and isn't listed as needing downtime.
  claim every wait in result.waiting {
    wait.repair < repairs.size
      and result.waiting.count(other => other.repair == wait.repair) == 1
      and result.work.chores.all(chore => chore.repair != wait.repair)
      and result.downtime.all(window => window.repair != wait.repair)
      and not wait.at_risk.is_empty()
  }

  claim if unchecked.is_empty() { result.waiting.is_empty() }

  // No port ever holds two cables during downtime either, whichever repairs are made, in any order.
  claim every window in result.downtime { makes_repair(window.steps, repairs[window.repair]) }
  claim keeps_to_one_plug(seen.cables, row.steps + steps_in(result.downtime))
  claim every chosen: List<Downtime> {
    if result.lists(chosen) { keeps_to_one_plug(seen.cables, row.steps + steps_in(chosen)) }
  }

  // Nor does one that an unchecked cable may be in, since no step handles such a port.
  claim every end: Port {
    if plan.wiring.cables.any(cable => cable.has(end))
        and not repairs.any(it => uses_port(it.changes, end)) {
      result.leaves_alone(end)
    }
  }

  // What each is said to take down is just what it does, whether it's made first or in its turn.
  claim has_true_losses(result.downtime, row)

  // A step is one that its repair calls for, or else is marked temporary and handles only spares.
  claim every chore in result.work.chores { serves(chore, repairs, plan.usable_spares()) }

  // The sequence's rules are about this report, and this plan's core and hosts.
  claim result.work.sequence.start == seen.cables and row.unchecked == unchecked
  claim identical(result.work.sequence.roles, plan.roles(seen))

  var work = Work(plan.roles(seen), seen, unchecked)
  spares = plan.usable_spares()
  put_off = make_repairs(edit work, repairs, spares, kept)
  proof every_spot_is_settled(work, repairs, put_off, spares)
  risks = find_risks(repairs, put_off, work.sequence, spares)
  waiting = put_off
    .filter(repair => risks.has(repair))
    .map(repair => Wait { repair, at_risk: risks[repair] })
  outages = put_off.filter(repair => not risks.has(repair))
  list = Checklist {
    repairs,
    work,
    downtime: list_downtime(repairs, outages, work.sequence),
    waiting,
  }

  prove every at in 0..repairs.size { list.is_put_off(at) == put_off.has(Size(at)) }
  prove list.is_settled()
  proof leaves_the_right_cables(list)

  // No repair is put off twice.
  prove every at, window in list.downtime { window.repair == outages[at] }
  prove every later in 0..outages.size {
    every at in 0..later { outages[at] != outages[later] }
  }

  prove list.lists(list.downtime)
  proof downtime_keeps_to_one_plug(list, list.downtime)
  prove every chosen: List<Downtime> {
    if list.lists(chosen) {
      keeps_to_one_plug(seen.cables, list.work.sequence.steps + steps_in(chosen))
    }
  } by {
    downtime_keeps_to_one_plug(list, chosen)
  }

  prove every end: Port {
    if not spares.has(end) and not repairs.any(it => uses_port(it.changes, end)) {
      list.leaves_alone(end)
    }
  } by {
    keeps_to_its_own_ports(list, spares, end)
  }

  list
}

pub spec fn Checklist.is_put_off(self, repair: Int) -> Bool {
  @downtime.any(window => window.repair == repair) or @waiting.any(wait => wait.repair == repair)
}

pub spec fn Checklist.leaves_alone(self, end: Port) -> Bool {
  every chore in @work.chores { not chore.step.handles(end) }
    and every window in @downtime { window.steps.all(step => not step.handles(end)) }
}

// Whether these are some of the repairs that need downtime, with none of them twice.
pub spec fn Checklist.lists(self, chosen: [Downtime]) -> Bool {
  every at, window in chosen {
    @downtime.has(window) and every earlier in 0..at { chosen[earlier].repair != window.repair }
  }
}

// These two are about the repairs that aren't put off.
pub spec fn Checklist.puts_in(self, cable: Cable) -> Bool {
  any at, repair in @repairs {
    not @is_put_off(at) and repair.changes.any(change => change.planned() == cable)
  }
}

pub spec fn Checklist.takes_out(self, cable: Cable) -> Bool {
  any at, repair in @repairs {
    not @is_put_off(at) and repair.changes.any(change => change.seen() == cable)
  }
}

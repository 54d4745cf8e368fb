// The steps that some repairs still need, in no order yet.
import json { Json }
import ../compare/changes { Change }
import ../compare/findings { Finding }
import ../rules/cables { Cable, Port }
import ../rules/spots { Spot, effect_of, touches }
import ../rules/steps { Step }

// `repair` is a position in the list of repairs.
pub data Chore { repair: Size, step: Step, is_temporary: Bool = false }
pub Chore is Json

pub fn Chore.undone(self) -> Chore { Chore { ..self, step: Step { ..@step, verb: :unplug } } }

// Whether a step is one that a repair needs: to plug in a planned cable, or unplug a seen one.
pub spec fn calls_for(finding: Finding, step: Step) -> Bool {
  finding.changes.any(
    change => step.cable == if step.verb == :plug { change.planned() } else { change.seen() }
  )
}

pub spec fn handles_only(step: Step, spares: [Port]) -> Bool {
  every end: Port {
    if step.handles(end) { spares.has(end) }
  }
}

pub type Agenda { pub readonly plugs: List<Chore>, pub readonly unplugs: List<Chore> }
  claim every chore in @plugs { chore.step.verb == :plug }
  claim every chore in @unplugs { chore.step.verb == :unplug }

pub fn Agenda.new() -> Agenda { Agenda { plugs: [], unplugs: [] } }

pub spec fn touching(chores: [Chore], spot: Spot) -> Int {
  chores.count(chore => touches(chore.step, spot))
}

// How many chores have a cable in this port, and leave that end alone.
pub spec fn leaving(chores: [Chore], end: Port) -> Int {
  chores.count(chore => chore.step.cable.has(end) and not chore.step.handles(end))
}

// A cable that's moved by one end keeps the other in its port, both for its unplug and its plug.
pub spec fn Agenda.adds_like(self, earlier: Agenda, end: Port, planned: Int) -> Bool {
  leaving(@plugs, end) - leaving(@unplugs, end)
      == leaving(earlier.plugs, end) - leaving(earlier.unplugs, end)
    and leaving(@plugs, end) + touching(@plugs, :socket(end))
      == leaving(earlier.plugs, end) + touching(earlier.plugs, :socket(end)) + planned
}

// What doing all of the agenda would add at a spot.
pub spec fn Agenda.owed(self, spot: Spot) -> Int {
  touching(@plugs, spot) - touching(@unplugs, spot)
}

pub fn Agenda.has(self, chore: Chore) -> Bool { @plugs.has(chore) or @unplugs.has(chore) }

// A temporary link comes with the chore that undoes it.
pub fn Agenda.add_temporary_link(edit self, link: Chore) {
  proved require link.step.verb == :plug
  claim every spot: Spot { @owed(spot) == (old self).owed(spot) }
  claim every chore: Chore {
    if @has(chore) {
      (old self).has(chore) or chore == link or chore == link.undone()
    }
  }

  @plugs.push(link)
  @unplugs.push(link.undone())
}

pub fn Agenda.add_repair(edit self, repair: Size, finding: Finding) {
  claim every end: Port { @adds_like(old self, end, finding.after(:socket(end))) }
  claim every spot: Spot { @owed(spot) == (old self).owed(spot) + finding.effect(spot) }
  claim every spot: Spot {
    touching(@plugs, spot) <= touching(old @plugs, spot) + finding.after(spot)
  }

  claim every chore: Chore {
    if @has(chore) {
      (old self).has(chore)
        or (chore.repair == repair and not chore.is_temporary and calls_for(finding, chore.step))
    }
  }

  for at, change in finding.changes {
    invariant every end: Port {
      @adds_like(old self, end, finding.changes[..at].sum(it => it.after(:socket(end))))
    }

    invariant every spot: Spot {
      @owed(spot)
        == (old self).owed(spot)
          + finding.changes[..at].sum(it => it.after(spot))
          - finding.changes[..at].sum(it => it.before(spot))
    }

    @add_change(repair, change)
  }
}

fn Agenda.add_change(edit self, repair: Size, change: Change) {
  claim every end: Port { @adds_like(old self, end, change.after(:socket(end))) }
  claim every spot: Spot {
    @owed(spot) == (old self).owed(spot) + change.after(spot) - change.before(spot)
  }

  claim every spot: Spot {
    touching(@plugs, spot) <= touching(old @plugs, spot) + change.after(spot)
  }

  stays = change.as_move()?.stays
  if change.seen() is some(cable) {
    @unplugs.push(Chore { repair, step: step_leaving(:unplug, cable, stays) })
  }

  if change.planned() is some(cable) {
    @plugs.push(Chore { repair, step: step_leaving(:plug, cable, stays) })
  }
}

// An end that's already right is left alone.
fn step_leaving(verb: steps.Verb, cable: Cable, stays: Port?) -> Step {
  right_end = stays else return Step.whole(verb, cable)
  Step.one_end(verb, cable, cable.other_end(right_end))
}

pub fn Agenda.is_empty(self) -> Bool { @plugs.is_empty() and @unplugs.is_empty() }

pub fn Agenda.repairs(self) -> Set<Size> { Set.of((@plugs + @unplugs).map(chore => chore.repair)) }

pub fn Agenda.cross_off(edit self, chore: Chore) {
  proved require @has(chore)
  claim every spot: Spot {
    @owed(spot) == (old self).owed(spot) - effect_of(chore.step, spot)
  }

  claim every other: Chore {
    if @has(other) { (old self).has(other) }
  }

  claim if chore.step.verb == :plug { @unplugs == old @unplugs } else { @plugs == old @plugs }
  claim every end: Port {
    leaving(@plugs, end) + leaving(@unplugs, end) + leaving([chore], end)
      == leaving(old @plugs, end) + leaving(old @unplugs, end)
  }

  edit chores = if chore.step.verb == :plug { @plugs } else { @unplugs }
  if chores.find(chore) is some(at) { _ = chores.remove(at) }
}

pub spec fn shares_port(one: Chore, other: Chore) -> Bool {
  other.step.cable.has(one.step.cable.a) or other.step.cable.has(one.step.cable.b)
}

// For each plug, the cables that have to be unplugged before it.
fn Agenda.blockers(self) -> List<Set<Cable>> {
  claim result.size == @plugs.size
  claim every at, chore in @plugs {
    if result[at].is_empty() { @unplugs.all(other => not shares_port(chore, other)) }
  }

  var in_port = Map<Port, Cable>()
  for chore in @unplugs {
    in_port[chore.step.cable.a] = chore.step.cable
    in_port[chore.step.cable.b] = chore.step.cable
  }

  @plugs.map(chore => {
    Set.of([chore.step.cable.a, chore.step.cable.b].filter_map(end => copy in_port.get(end)))
  })
}

pub fn Agenda.ready_plug(self) -> Chore? {
  claim if result is some(chore) {
    @plugs.has(chore) and @unplugs.all(other => not shares_port(chore, other))
  }

  @plugs[try @blockers().find_where(cables => cables.is_empty())]
}

// The unplugs in two ranks. Those in the first lead straight to a plug, or need none. Those in the
// second leave an end hanging, which is the only way into a crossed pair.
pub fn Agenda.ranked_unplugs(self) -> List<List<Chore>> {
  claim every rank in result {
    every chore in rank { @unplugs.has(chore) }
  }

  last_blockers = Set.of(@blockers().filter(it => it.size == 1).flat_map(it => it.keys()))
  var first = List<Chore>(), second = List<Chore>()
  for chore in @unplugs {
    is_tidy = chore.step.ends == :both or last_blockers.has(chore.step.cable)
    if is_tidy { first.push(chore) } else { second.push(chore) }
  }

  // Temporary links go as soon as they can, so that their spare ports can be used again.
  [first.sorted_by(chore => not chore.is_temporary), second]
}

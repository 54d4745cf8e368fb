// The steps that some repairs still need, in no order yet.
import ../compare/findings { Finding }
import ../rules/cables { Cable, Port }
import ../rules/steps { Step }

// `repair` is a position in the list of repairs.
pub data Chore { repair: Size, step: Step, is_temporary: Bool = false }

pub data Agenda { plugs: List<Chore> = [], unplugs: List<Chore> = [] }

pub fn Agenda.add_repair(edit self, repair: Size, finding: Finding) {
  for change in finding.changes {
    stays = change.as_move()?.stays
    if change.seen() is some(cable) {
      @unplugs.push(Chore { repair, step: step_leaving(:unplug, cable, stays) })
    }

    if change.planned() is some(cable) {
      @plugs.push(Chore { repair, step: step_leaving(:plug, cable, stays) })
    }
  }
}

// An end that's already right is left alone.
fn step_leaving(verb: steps.Verb, cable: Cable, stays: Port?) -> Step {
  right_end = stays else return Step.whole(verb, cable)
  Step.one_end(verb, cable, cable.other_end(right_end))
}

pub fn Agenda.is_empty(self) -> Bool { @plugs.is_empty() and @unplugs.is_empty() }

pub fn Agenda.repairs(self) -> Set<Size> { Set.of((@plugs + @unplugs).map(chore => chore.repair)) }

pub fn Agenda.cross_off(edit self, chore: Chore) {
  @plugs.retain(other => other != chore)
  @unplugs.retain(other => other != chore)
}

// For each plug, the cables that have to be unplugged before it.
fn Agenda.blockers(self) -> List<Set<Cable>> {
  var in_port = Map<Port, Cable>()
  for chore in @unplugs {
    in_port[chore.step.cable.a] = chore.step.cable
    in_port[chore.step.cable.b] = chore.step.cable
  }

  @plugs.map(chore => {
    Set.of([chore.step.cable.a, chore.step.cable.b].filter_map(end => copy in_port.get(end)))
  })
}

pub fn Agenda.ready_plug(self) -> Chore? {
  @plugs[try @blockers().find_where(cables => cables.is_empty())]
}

// The unplugs in two ranks. Those in the first lead straight to a plug, or need none. Those in the
// second leave an end hanging, which is the only way into a crossed pair.
pub fn Agenda.ranked_unplugs(self) -> List<List<Chore>> {
  last_blockers = Set.of(@blockers().filter(it => it.size == 1).flat_map(it => it.keys()))
  var first = List<Chore>(), second = List<Chore>()
  for chore in @unplugs {
    is_tidy = chore.step.ends == :both or last_blockers.has(chore.step.cable)
    if is_tidy { first.push(chore) } else { second.push(chore) }
  }

  // Temporary links go as soon as they can, so that their spare ports can be used again.
  [first.sorted_by(chore => not chore.is_temporary), second]
}

// An order that respects the ports, but takes no care to keep racks connected.
pub fn steps_for_downtime(finding: Finding) -> List<Step> {
  var agenda = Agenda {}, order = List<Step>()
  agenda.add_repair(0, finding)
  while not agenda.is_empty() {
    chore = agenda.ready_plug() else agenda.ranked_unplugs().flat_map(rank => rank)[0]
    order.push(chore.step)
    agenda.cross_off(chore)
  }

  order
}

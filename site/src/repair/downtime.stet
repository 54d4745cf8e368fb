// The repairs that are put off until racks are allowed to be down, and what each takes down.
import ../compare/findings { Finding }
import ../rules/cables { Cable }
import ../rules/reach { connected_switches }
import ../rules/roles { Roles }
import ../rules/sequence { Sequence, apply }
import ../rules/spots { Spot, net_effect }
import ../rules/steps { Step }
import ./agenda { Agenda, touching }

// The switches that go down during some steps, and those of them that don't come back.
pub data Loss { interrupted: List<Text>, stranded: List<Text> }

// One repair may take away the path that spared a switch during another. So there's a loss for
// making this one straight after the checklist, and one for making it after those listed above it.
pub data Downtime { repair: Size, steps: List<Step>, alone: Loss, in_turn: Loss }

pub spec fn steps_in(windows: [Downtime]) -> [Step] { windows.flat_map(window => window.steps) }

data Room { links: List<Cable>, connected: Set<Text> }

pub fn list_downtime(repairs: [Finding], put_off: [Size], end: Sequence) -> List<Downtime> {
  proved require every repair in put_off {
    repair < repairs.size and repairs[repair].fits(end.start)
  }

  claim result.map(window => window.repair) == put_off
  claim every window in result {
    window.repair < repairs.size and makes_repair(window.steps, repairs[window.repair])
  }

  var windows = List<Downtime>(), room = Room { links: end.links, connected: end.connected }
  for repair in put_off {
    order = steps_for_downtime(repairs[repair])
    var untouched = Room { links: end.links, connected: end.connected }
    alone = untouched.undergo(end.roles, order)
    in_turn = room.undergo(end.roles, order)
    windows.push(Downtime { repair, steps: order, alone, in_turn })
  }

  windows
}

// Whether steps make just this repair, and keep to its own links and ports, with never more than
// one plug in a port, and nothing taken out that isn't there.
pub spec fn makes_repair(order: [Step], finding: Finding) -> Bool {
  every spot: Spot { net_effect(order, spot) == finding.effect(spot) }
    and every done in 0..=order.size { is_in_bounds(order[..done], finding) }
}

pub spec fn is_in_bounds(done: [Step], finding: Finding) -> Bool {
  every spot: Spot {
    0 <= finding.before(spot) + net_effect(done, spot) <= if finding.touches(spot) { 1 } else { 0 }
  }
}

// An order that respects the ports, but takes no care to keep racks connected.
fn steps_for_downtime(finding: Finding) -> List<Step> {
  proved require every spot: Spot { finding.before(spot) <= 1 and finding.after(spot) <= 1 }
  claim makes_repair(result, finding)

  var agenda = Agenda(), order = List<Step>()
  agenda.add_repair(0, finding)
  while not agenda.is_empty() {
    invariant every spot: Spot {
      net_effect(order, spot) + agenda.owed(spot) == finding.effect(spot)
    }

    invariant every spot: Spot { touching(agenda.plugs, spot) <= finding.after(spot) }
    invariant every done in 0..=order.size { is_in_bounds(order[..done], finding) }

    chore = agenda.ready_plug() else agenda.ranked_unplugs().flat_map(rank => rank)[0]
    order.push(chore.step)
    agenda.cross_off(chore)
    prove is_in_bounds(order, finding)
  }

  order
}

fn Room.undergo(edit self, roles: Roles, order: [Step]) -> Loss {
  before = copy @connected
  var interrupted = Set<Text>(), down = Set<Text>()
  for step in order {
    @links = apply(@links, step)
    @connected = connected_switches(roles, @links)
    down = before.difference(@connected)
    interrupted.add_all(down)
  }

  Loss { interrupted: interrupted.keys().sorted(), stranded: down.keys().sorted() }
}

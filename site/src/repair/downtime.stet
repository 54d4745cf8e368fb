// The repairs that are put off until racks are allowed to be down, and what each takes down.
import ../compare/findings { Finding }
import ../rules/cables { Cable, Port }
import ../rules/reach { connected_devices, is_cut_off }
import ../rules/risks { at_risk, not_known }
import ../rules/roles { Roles }
import ../rules/sequence { Sequence, apply }
import ../rules/spots { Spot, net_effect }
import ../rules/steps {
  Step, has_end_in_hand, have_ends_in_hand, links_after, one_after_another, pulled_from,
}
import ./agenda { Agenda, leaving, touching }

// The devices that go down during some steps, and those of them that don't come back. The
// `endangered` ones are not known, and could go down too.
pub data Loss { interrupted: List<Text>, stranded: List<Text>, endangered: List<Text> }

pub spec fn goes_down(device: Text, roles: Roles, links: [Cable], steps: [Step]) -> Bool {
  any done in 1..=steps.size { is_cut_off(device, roles, links_after(links, steps[..done])) }
}

// Whether a loss has just the devices that these steps cut off, in a row that has these links.
pub spec fn Loss.is_from(self, roles: Roles, links: [Cable], steps: [Step]) -> Bool {
  every device: Text {
    was_connected = not is_cut_off(device, roles, links)
    stays_down = is_cut_off(device, roles, links_after(links, steps))
    @interrupted.has(device) == (was_connected and goes_down(device, roles, links, steps))
      and @stranded.has(device) == (was_connected and stays_down)
  }
}

// One repair may take away the path that spared a device during another. So there's a loss for
// making this one straight after the checklist, and one for making it after those listed above it.
pub type Downtime {
  pub readonly repair: Size,
  pub readonly steps: List<Step>,
  pub readonly alone: Loss,
  pub readonly in_turn: Loss,
}
  claim have_ends_in_hand(@steps)

pub spec fn steps_in(windows: [Downtime]) -> [Step] { windows.flat_map(window => window.steps) }

pub spec fn has_true_losses(windows: [Downtime], end: Sequence) -> Bool {
  every at, window in windows {
    window.alone.is_from(end.roles, end.links, window.steps)
      and window.in_turn.is_from(
        end.roles,
        links_after(end.links, steps_in(windows[..at])),
        window.steps,
      )
  }
}

data Room { links: List<Cable>, connected: Set<Text> }

spec fn Room.is_known(self, roles: Roles) -> Bool {
  every device: Text {
    @connected.has(device) == not is_cut_off(device, roles, @links)
  }
}

pub fn list_downtime(repairs: [Finding], put_off: [Size], end: Sequence) -> List<Downtime> {
  proved require every repair in put_off {
    repair < repairs.size and repairs[repair].fits(end.start)
  }

  claim result.map(window => window.repair) == put_off
  claim every window in result {
    window.repair < repairs.size and makes_repair(window.steps, repairs[window.repair])
  }

  claim has_true_losses(result, end)

  var windows = List<Downtime>(), room = Room { links: end.links, connected: end.connected }
  for repair in put_off {
    invariant has_true_losses(windows, end)
    invariant room.is_known(end.roles) and room.links == links_after(end.links, steps_in(windows))

    steps = steps_for_downtime(repairs[repair])
    var untouched = Room { links: end.links, connected: end.connected }
    alone = untouched.undergo(end.roles, end.unchecked, steps)
    in_turn = room.undergo(end.roles, end.unchecked, steps)
    proof one_after_another(end.links, steps_in(windows), steps)
    windows.push(Downtime { repair, steps, alone, in_turn })
  }

  windows
}

// Whether steps make just this repair, and keep to its own links and ports, with never more than
// one plug in a port, and nothing taken out that isn't there.
pub spec fn makes_repair(steps: [Step], finding: Finding) -> Bool {
  every spot: Spot { net_effect(steps, spot) == finding.effect(spot) }
    and every done in 0..=steps.size { is_in_bounds(steps[..done], finding) }
}

pub spec fn is_in_bounds(done: [Step], finding: Finding) -> Bool {
  every spot: Spot {
    0 <= finding.before(spot) + net_effect(done, spot) <= if finding.touches(spot) { 1 } else { 0 }
  }
}

// If a plug needs the loose end of the cable in a port, that end is out, or is still to come out.
spec fn will_have_end(agenda: Agenda, done: [Step], end: Port) -> Bool {
  if leaving(agenda.plugs, end) == 0 { return true }
  leaving(agenda.plugs, end) == 1
    and touching(agenda.plugs, :socket(end)) == 0
    and touching(agenda.unplugs, :socket(end)) == 0
    and (leaving(agenda.unplugs, end) > 0 or pulled_from(end, done) is not none)
}

// These respect the ports, but take no care to keep racks connected.
fn steps_for_downtime(finding: Finding) -> List<Step> {
  proved require every spot: Spot { finding.before(spot) <= 1 and finding.after(spot) <= 1 }
  claim makes_repair(result, finding)
  claim have_ends_in_hand(result)

  var agenda = Agenda(), steps = List<Step>()
  agenda.add_repair(0, finding)
  while not agenda.is_empty() {
    invariant every spot: Spot {
      net_effect(steps, spot) + agenda.owed(spot) == finding.effect(spot)
    }

    invariant every spot: Spot { touching(agenda.plugs, spot) <= finding.after(spot) }
    invariant every done in 0..=steps.size { is_in_bounds(steps[..done], finding) }
    invariant every end: Port { will_have_end(agenda, steps, end) }

    chore = agenda.ready_plug() else agenda.ranked_unplugs().flat_map(rank => rank)[0]
    prove has_end_in_hand(chore.step, steps)
    steps.push(chore.step)
    agenda.cross_off(chore)
    prove is_in_bounds(steps, finding)
  }

  steps
}

fn Room.undergo(edit self, roles: Roles, unchecked: [Cable], steps: [Step]) -> Loss {
  proved require @is_known(roles)
  claim result.is_from(roles, old @links, steps)
  claim @is_known(roles) and @links == links_after(old @links, steps)

  before = copy @connected
  endangered = endangered_by(steps, roles, @links, unchecked)
  var interrupted = Set<Text>(), down = Set<Text>()
  for at, step in steps {
    invariant @is_known(roles) and @links == links_after(old @links, steps[..at])
    invariant every device: Text {
      down.has(device) == (before.has(device) and not @connected.has(device))
    }

    invariant every device: Text {
      interrupted.has(device)
        == (before.has(device) and goes_down(device, roles, old @links, steps[..at]))
    }

    @links = apply(@links, step)
    @connected = connected_devices(roles, @links)
    down = before.difference(@connected)
    interrupted.add_all(down)
    prove @links == links_after(old @links, steps[..at + 1])
    proof goes_down_by_one_more(roles, old @links, steps, at)
  }

  Loss { interrupted: interrupted.keys().sorted(), stranded: down.keys().sorted(), endangered }
}

fn endangered_by(steps: [Step], roles: Roles, start: [Cable], unchecked: [Cable]) -> List<Text> {
  unsure = not_known(roles, start, unchecked)
  if unsure.is_empty() { return [] }

  var links: List<Cable> = start, found = Set<Text>()
  for step in steps {
    links = apply(links, step)
    if step.verb == :unplug { found.add_all(at_risk(roles, start, links, unchecked)) }
  }

  found.intersection(unsure).keys().sorted()
}

proof fn goes_down_by_one_more(roles: Roles, links: [Cable], steps: [Step], at: Int) {
  require 0 <= at < steps.size
  claim every device: Text {
    goes_down(device, roles, links, steps[..at + 1])
      == (goes_down(device, roles, links, steps[..at])
        or is_cut_off(device, roles, links_after(links, steps[..at + 1])))
  }
}

// Which switches can reach the core.
import ./cables { Cable, Port }
import ./roles { Roles }

spec fn is_for_data(roles: Roles, end: Port) -> Bool {
  not end.has_management_name() and not roles.management_ports.has(end)
}

// Whether a path from the core can go on by a cable from one port to another.
spec fn leads(roles: Roles, from: Port, to: Port) -> Bool {
  if roles.hosts.has(from.switch) or not is_for_data(roles, from) { return false }
  if roles.management_only.has(to.switch) { return true }
  is_for_data(roles, to)
    and (roles.management_switches.has(to.switch) or not roles.management_switches.has(from.switch))
}

spec fn leads_out(side: SpecSet<Text>, roles: Roles, from: Port, to: Port) -> Bool {
  side.has(from.switch) and not side.has(to.switch) and leads(roles, from, to)
}

pub spec fn side_of(devices: Set<Text>) -> SpecSet<Text> {
  claim every device: Text { result.has(device) == devices.has(device) }

  SpecSet.of(devices.keys())
}

// Whether `side` has all of the core, and no cable leads out of it.
pub spec fn fences_in(side: SpecSet<Text>, roles: Roles, cables: [Cable]) -> Bool {
  roles.core.all(name => side.has(name)) and cables.all(cable => {
    not leads_out(side, roles, cable.a, cable.b) and not leads_out(side, roles, cable.b, cable.a)
  })
}

// This is what "cut off" means in every claim: a line can be drawn between the switch and the core
// that no cable leads across.
pub spec fn is_cut_off(switch: Text, roles: Roles, cables: [Cable]) -> Bool {
  any side: SpecSet<Text> { fences_in(side, roles, cables) and not side.has(switch) }
}

pub spec fn cuts_nothing_off(roles: Roles, before: [Cable], after: [Cable]) -> Bool {
  every switch: Text {
    if is_cut_off(switch, roles, after) { is_cut_off(switch, roles, before) }
  }
}

spec fn is_uplink(cable: Cable, switch: Text, roles: Roles) -> Bool {
  neighbor = if cable.a.switch == switch { cable.b.switch } else { cable.a.switch }
  (cable.a.switch == switch) != (cable.b.switch == switch)
    and is_for_data(roles, cable.a)
    and is_for_data(roles, cable.b)
    and not roles.hosts.has(neighbor)
    and (roles.management_switches.has(switch) or not roles.management_switches.has(neighbor))
}

pub fn connected_switches(roles: Roles, cables: [Cable]) -> Set<Text> {
  claim every switch: Text { result.has(switch) == not is_cut_off(switch, roles, cables) }

  // A leaf that's left with only management cables, management switches and servers never counts as
  // connected.
  claim every switch in result {
    roles.core.has(switch)
      or roles.management_only.has(switch)
      or cables.any(cable => is_uplink(cable, switch, roles))
  }

  var reached = Set.of(roles.core)
  loop {
    invariant roles.core.all(name => reached.has(name))
    invariant every switch in reached { not is_cut_off(switch, roles, cables) }

    var has_grown = false
    for at, cable in cables {
      invariant roles.core.all(name => reached.has(name))
      invariant every switch in reached { not is_cut_off(switch, roles, cables) }
      invariant has_grown or fences_in(side_of(reached), roles, cables[..at])

      has_a = reached.has(cable.a.switch)
      if has_a == reached.has(cable.b.switch) { continue }

      (from, to) = if has_a { (cable.a, cable.b) } else { (cable.b, cable.a) }
      if roles.can_link(from, to) {
        reached.add(to.switch)
        has_grown = true
      }
    }

    if not has_grown { return reached }
  }
}

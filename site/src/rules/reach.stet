// Which devices can reach the core.
import ./cables { Cable, Port }
import ./roles { Roles }

spec fn is_for_data(roles: Roles, end: Port) -> Bool {
  not end.has_management_name() and not roles.management_ports.has(end)
}

// Whether a path from the core can go on by a cable from one port to another.
spec fn leads(roles: Roles, from: Port, to: Port) -> Bool {
  if roles.hosts.has(from.device) or not is_for_data(roles, from) { return false }
  if roles.power_strips.has(to.device) { return true }
  is_for_data(roles, to)
    and (roles.management_switches.has(to.device) or not roles.management_switches.has(from.device))
}

spec fn leads_out(side: SpecSet<Text>, roles: Roles, from: Port, to: Port) -> Bool {
  side.has(from.device) and not side.has(to.device) and leads(roles, from, to)
}

pub spec fn side_of(devices: Set<Text>) -> SpecSet<Text> {
  claim every device: Text { result.has(device) == devices.has(device) }

  SpecSet.of(devices.keys())
}

// Whether `side` has all of the core, and no cable leads out of it.
pub spec fn fences_in(side: SpecSet<Text>, roles: Roles, cables: [Cable]) -> Bool {
  roles.core.all(name => side.has(name)) and cables.all(cable => {
    not leads_out(side, roles, cable.a, cable.b) and not leads_out(side, roles, cable.b, cable.a)
  })
}

// This is what "cut off" means in every claim: a line can be drawn between the device and the core
// that no cable leads across.
pub spec fn is_cut_off(device: Text, roles: Roles, cables: [Cable]) -> Bool {
  any side: SpecSet<Text> { fences_in(side, roles, cables) and not side.has(device) }
}

pub spec fn cuts_nothing_off(roles: Roles, before: [Cable], after: [Cable]) -> Bool {
  every device: Text {
    if is_cut_off(device, roles, after) { is_cut_off(device, roles, before) }
  }
}

spec fn is_uplink(cable: Cable, device: Text, roles: Roles) -> Bool {
  neighbor = if cable.a.device == device { cable.b.device } else { cable.a.device }
  (cable.a.device == device) != (cable.b.device == device)
    and is_for_data(roles, cable.a)
    and is_for_data(roles, cable.b)
    and not roles.hosts.has(neighbor)
    and (roles.management_switches.has(device) or not roles.management_switches.has(neighbor))
}

pub fn connected_devices(roles: Roles, cables: [Cable]) -> Set<Text> {
  claim every device: Text { result.has(device) == not is_cut_off(device, roles, cables) }

  // A leaf that's left with only management cables, management switches and servers never counts as
  // connected.
  claim every device in result {
    roles.core.has(device)
      or roles.power_strips.has(device)
      or cables.any(cable => is_uplink(cable, device, roles))
  }

  var reached = Set.of(roles.core)
  loop {
    invariant roles.core.all(name => reached.has(name))
    invariant every device in reached { not is_cut_off(device, roles, cables) }

    var has_grown = false
    for at, cable in cables {
      invariant roles.core.all(name => reached.has(name))
      invariant every device in reached { not is_cut_off(device, roles, cables) }
      invariant has_grown or fences_in(side_of(reached), roles, cables[..at])

      has_a = reached.has(cable.a.device)
      if has_a == reached.has(cable.b.device) { continue }

      (from, to) = if has_a { (cable.a, cable.b) } else { (cable.b, cable.a) }
      if roles.can_link(from, to) {
        reached.add(to.device)
        has_grown = true
      }
    }

    if not has_grown { return reached }
  }
}

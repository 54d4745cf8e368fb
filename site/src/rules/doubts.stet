// A device that the plan says nothing of is taken for a host. If it's really a switch, those behind
// it are working, though they count as cut off, and no step would protect them.
import ./cables { Cable, Port }
import ./reach { connected_devices, fences_in, is_cut_off, side_of }
import ./risks { are_among, are_parted, could_part }
import ./roles { Roles }

// Whether a device is cut off, but would be connected if the doubtful ones passed traffic.
pub spec fn is_in_doubt(roles: Roles, cables: [Cable]) -> Bool {
  any device: Text {
    is_cut_off(device, roles, cables)
      and not is_cut_off(device, roles.trusting(roles.doubtful), cables)
  }
}

pub spec fn could_be_in_doubt(roles: Roles, cables: [Cable], unchecked: [Cable]) -> Bool {
  claim if is_in_doubt(roles, cables) { result }

  prove are_among([], unchecked) and cables + [] == cables

  any there: List<Cable> {
    are_among(there, unchecked) and is_in_doubt(roles, cables + there)
  }
}

// Going out from the core, the doubtful devices that lead to one that hasn't been reached yet.
pub fn doubts_that_matter(roles: Roles, cables: [Cable]) -> List<Text> {
  claim result.is_empty() == not is_in_doubt(roles, cables)
  claim every device in result { roles.doubtful.has(device) }

  var found = Set<Text>()
  loop {
    // Only doubtful devices are trusted, so no more is reached than if all of them were.
    invariant roles.doubtful.has_all(found)
    invariant found.is_empty() or is_in_doubt(roles, cables)

    gates = next_gates(roles, found, cables)
    if gates.is_empty() {
      proof trust_connects_more(roles, found, cables)
      return found.keys().sorted()
    }

    found.extend(gates)
  }
}

// The doubtful devices that would be another's only way to the core, if some of the unchecked
// cables were there.
pub fn doubts_behind(unchecked: [Cable], roles: Roles, cables: [Cable]) -> List<Text> {
  proved require avoid_doubtful(unchecked, roles)
  claim every device in result { roles.doubtful.has(device) }

  // If the report has no doubt of its own, there are some just if there could be one.
  claim (result.is_empty() and not is_in_doubt(roles, cables))
    == not could_be_in_doubt(roles, cables, unchecked)

  if unchecked.is_empty() {
    prove every there: List<Cable> { not are_among(there, unchecked) or cables + there == cables }

    return []
  }

  var gates = Set<Text>()
  for at, cable in cables {
    invariant every device in gates {
      roles.doubtful.has(device) and could_be_in_doubt(roles, cables, unchecked)
    }

    invariant not gates.is_empty() or every there: List<Cable> {
      if are_among(there, unchecked) { have_no_gate(cables[..at], roles, cables + there) }
    }

    if could_be_gate(cable, cable.a, roles, cables, unchecked) { gates.add(cable.a.device) }
    if could_be_gate(cable, cable.b, roles, cables, unchecked) { gates.add(cable.b.device) }
  }

  prove every there: List<Cable> {
    if gates.is_empty() and are_among(there, unchecked) { not is_in_doubt(roles, cables + there) }
  } by {
    doubt_needs_gate(roles, cables, there)
  }

  gates.keys().sorted()
}

fn could_be_gate(
  cable: Cable,
  from: Port,
  roles: Roles,
  cables: [Cable],
  unchecked: [Cable],
) -> Bool {
  proved require cables.has(cable) and cable.has(from)
  claim result == any there: List<Cable> {
    are_among(there, unchecked) and is_gate(from, cable.other_end(from), roles, cables + there)
  }

  claim if result {
    roles.doubtful.has(from.device) and could_be_in_doubt(roles, cables, unchecked)
  }

  if not roles.doubtful.has(from.device) { return false }
  (hopeful, to) = (roles.trusting(roles.doubtful), cable.other_end(from))
  if not hopeful.can_link(from, to) { return false }
  prove every there: List<Cable> {
    if are_parted(roles, cables + there, from.device, [to.device]) {
      is_in_doubt(roles, cables + there)
    }
  } by {
    trust_connects_more(roles, roles.doubtful, cables + there)
    path_goes_on(hopeful, cables + there, cable, from, to)
  }

  could_part(roles, cables, unchecked, from.device, [to.device])
}

// This is so of unchecked cables, since they're in the plan, and no doubtful device is.
pub spec fn avoid_doubtful(cables: [Cable], roles: Roles) -> Bool {
  cables.all(it => not roles.doubtful.has(it.a.device) and not roles.doubtful.has(it.b.device))
}

// Whether a path stops at this port only because its device is doubtful, and a device is cut off
// on the other side.
spec fn is_gate(from: Port, to: Port, roles: Roles, cables: [Cable]) -> Bool {
  roles.doubtful.has(from.device)
    and roles.trusting(roles.doubtful).can_link(from, to)
    and are_parted(roles, cables, from.device, [to.device])
}

spec fn have_no_gate(tried: [Cable], roles: Roles, cables: [Cable]) -> Bool {
  tried.all(it => not is_gate(it.a, it.b, roles, cables) and not is_gate(it.b, it.a, roles, cables))
}

// With no gate, the fence round the connected devices would hold if the doubtful ones were trusted.
proof fn doubt_needs_gate(roles: Roles, cables: [Cable], there: [Cable]) {
  require avoid_doubtful(there, roles) and have_no_gate(cables, roles, cables + there)
  claim not is_in_doubt(roles, cables + there)

  row = cables + there
  prove every device: Text {
    every side: SpecSet<Text> {
      if fences_in(side, roles, row) and not side.has(device) {
        is_cut_off(device, roles.trusting(roles.doubtful), row)
      }
    }
  } by {
    // Any fence holds all that's connected, so this is the tightest one.
    connected = side.filter(it => not is_cut_off(it, roles, row))
    prove fences_in(connected, roles, row)
    prove fences_in(connected, roles.trusting(roles.doubtful), row)
  }
}

// The doubtful devices that paths stop at, though they go through the trusted ones.
fn next_gates(roles: Roles, trusted: Set<Text>, cables: [Cable]) -> List<Text> {
  proved require roles.doubtful.has_all(trusted)
  claim every device in result { roles.doubtful.has(device) and is_in_doubt(roles, cables) }
  claim if result.is_empty() {
    cuts_off_all_of(roles.trusting(roles.doubtful), roles.trusting(trusted), cables)
  }

  hopeful = roles.trusting(roles.doubtful)
  connected = connected_devices(roles.trusting(trusted), cables)
  proof trust_connects_more(roles, trusted, cables)
  var gates = List<Text>()
  for at, cable in cables {
    invariant every device in gates { roles.doubtful.has(device) and is_in_doubt(roles, cables) }
    invariant not gates.is_empty() or fences_in(side_of(connected), hopeful, cables[..at])

    has_a = connected.has(cable.a.device)
    if has_a == connected.has(cable.b.device) { continue }

    (from, to) = if has_a { (cable.a, cable.b) } else { (cable.b, cable.a) }
    if hopeful.can_link(from, to) {
      proof path_goes_on(hopeful, cables, cable, from, to)
      proof path_goes_on(roles.trusting(trusted), cables, cable, from, to)
      prove is_cut_off(to.device, roles, cables) and not is_cut_off(to.device, hopeful, cables)
      gates.push(from.device)
    }
  }

  gates
}

// Whether `roles` leaves cut off every device that `other` does.
spec fn cuts_off_all_of(roles: Roles, other: Roles, cables: [Cable]) -> Bool {
  every device: Text {
    if is_cut_off(device, other, cables) { is_cut_off(device, roles, cables) }
  }
}

proof fn trust_connects_more(roles: Roles, trusted: Set<Text>, cables: [Cable]) {
  require roles.doubtful.has_all(trusted)
  claim cuts_off_all_of(roles, roles.trusting(trusted), cables)
  claim cuts_off_all_of(roles.trusting(trusted), roles.trusting(roles.doubtful), cables)
  claim if trusted.is_empty() { cuts_off_all_of(roles.trusting(trusted), roles, cables) }
}

proof fn path_goes_on(roles: Roles, cables: [Cable], cable: Cable, from: Port, to: Port) {
  require cables.has(cable) and cable.has(from) and to == cable.other_end(from)
  claim if roles.can_link(from, to) and is_cut_off(to.device, roles, cables) {
    is_cut_off(from.device, roles, cables)
  }
}

// What could be cut off, given that any of the unchecked cables may be there. There are too many
// choices of them to try, so the one that's worst for a device is worked out.
import ./cables { Cable, Port }
import ./reach { connected_devices, cuts_nothing_off, fences_in, is_cut_off, side_of }
import ./roles { Roles }

part proofs/risks

pub spec fn are_among(there: [Cable], unchecked: [Cable]) -> Bool {
  every cable in there { unchecked.has(cable) }
}

// Whether nothing is cut off, whichever of the unchecked cables are there.
pub spec fn risks_nothing(
  roles: Roles,
  before: [Cable],
  after: [Cable],
  unchecked: [Cable],
) -> Bool {
  opaque
  every there: List<Cable> {
    if are_among(there, unchecked) { cuts_nothing_off(roles, before + there, after + there) }
  }
}

// Whether `fed` is connected, and the `starved` devices are all cut off.
pub spec fn are_parted(roles: Roles, cables: [Cable], fed: Text, starved: [Text]) -> Bool {
  not is_cut_off(fed, roles, cables) and any side: SpecSet<Text> {
    fences_in(side, roles, cables) and every device in starved { not side.has(device) }
  }
}

// Whether some of the unchecked cables could connect `fed`, and leave the `starved` devices cut
// off.
pub fn could_part(
  roles: Roles,
  links: [Cable],
  unchecked: [Cable],
  fed: Text,
  starved: [Text],
) -> Bool {
  claim result == any there: List<Cable> {
    are_among(there, unchecked) and are_parted(roles, links + there, fed, starved)
  }

  // If any of these were connected, a starved device would be too. So the best hope is to have
  // every unchecked cable but theirs.
  avoided = upstream_of(starved, roles, links)
  hoped_for = unchecked.filter(it => not avoided.has(it.a.device) and not avoided.has(it.b.device))
  spec best = hoped_for
  connected = connected_devices(roles, links + hoped_for)
  prove fences_in(side_of(connected), roles, links + best) and are_among(best, unchecked)
  prove every there: List<Cable> {
    every side: SpecSet<Text> {
      if are_among(there, unchecked)
          and fences_in(side, roles, links + there)
          and every device in starved { not side.has(device) } {
        not connected.has_any(avoided)
          and (connected.has(fed) or is_cut_off(fed, roles, links + there))
      }
    }
  } by {
    best_keeps_out(roles, links, best, avoided, connected)
    best_reaches_most(roles, links, best, connected, there, side, fed)
  }

  connected.has(fed) and not starved.any(device => connected.has(device))
}

// The devices that have a path to any of these, by the links alone.
fn upstream_of(devices: [Text], roles: Roles, links: [Cable]) -> Set<Text> {
  claim every device in devices { result.has(device) }
  claim has_no_way_in(result, roles, links) and are_upstream(result, devices, roles, links)

  var found = Set.of(devices)
  loop {
    invariant every device in devices { found.has(device) }
    invariant are_upstream(found, devices, roles, links)

    var has_grown = false
    for at, cable in links {
      invariant every device in devices { found.has(device) }
      invariant are_upstream(found, devices, roles, links)
      invariant has_grown or has_no_way_in(found, roles, links[..at])

      has_a = found.has(cable.a.device)
      if has_a == found.has(cable.b.device) { continue }

      (from, to) = if has_a { (cable.b, cable.a) } else { (cable.a, cable.b) }
      if roles.can_link(from, to) {
        found.add(from.device)
        has_grown = true
      }
    }

    if not has_grown { return found }
  }
}

// Whether a device could need the cable that's been `pulled`. `links` are those that are left, and
// they alone connect the `connected` devices.
pub fn could_be_needed(
  pulled: Cable,
  roles: Roles,
  links: [Cable],
  unchecked: [Cable],
  connected: Set<Text>,
) -> Bool {
  proved require every device in connected { not is_cut_off(device, roles, links) }
  claim result == any there: List<Cable> {
    are_among(there, unchecked) and is_needed(pulled, roles, links + there)
  }

  could_lead_out(pulled.a, pulled.b, roles, links, unchecked, connected)
    or could_lead_out(pulled.b, pulled.a, roles, links, unchecked, connected)
}

fn could_lead_out(
  from: Port,
  to: Port,
  roles: Roles,
  links: [Cable],
  unchecked: [Cable],
  connected: Set<Text>,
) -> Bool {
  proved require every device in connected { not is_cut_off(device, roles, links) }
  claim result == any there: List<Cable> {
    are_among(there, unchecked) and would_lead_out(from, to, roles, links + there)
  }

  not connected.has(to.device)
    and roles.can_link(from, to)
    and could_part(roles, links, unchecked, from.device, [to.device])
}

// The devices that are cut off without the unchecked cables, but connected with them.
pub fn not_known(roles: Roles, links: [Cable], unchecked: [Cable]) -> Set<Text> {
  claim every device: Text {
    result.has(device)
      == (is_cut_off(device, roles, links) and not is_cut_off(device, roles, links + unchecked))
  }

  if unchecked.is_empty() { return Set() }
  connected_devices(roles, links + unchecked).difference(connected_devices(roles, links))
}

// The devices that some of the unchecked cables could connect `before`, and not `after`.
pub fn at_risk(roles: Roles, before: [Cable], after: [Cable], unchecked: [Cable]) -> Set<Text> {
  (kept, connected) = (Set.of(after), connected_devices(roles, after))
  var found = Set<Text>()
  for pulled in before.filter(cable => not kept.has(cable)) {
    for (from, to) in [(pulled.a, pulled.b), (pulled.b, pulled.a)] {
      if connected.has(to.device) or not roles.can_link(from, to) { continue }
      is_surely_fed = connected.has(from.device)
      if not is_surely_fed and not could_part(roles, after, unchecked, from.device, [to.device]) {
        continue
      }

      // The loss spreads to any device that can be down while the near side of the break is up.
      // Most are hosts with only unchecked cables, which needs no search.
      found.add_all(spread(to.device, roles, before + unchecked, device => {
        if connected.has(device) { return false }
        is_surely_fed
          or (roles.hosts.has(device)
            and not after.any(it => it.a.device == device or it.b.device == device))
          or could_part(roles, after, unchecked, from.device, [to.device, device])
      }))
    }
  }

  found
}

// The devices that paths from `start` lead to, if they keep to those that `may_enter` allows.
fn spread(start: Text, roles: Roles, cables: [Cable], may_enter: fn(Text) -> Bool) -> Set<Text> {
  var entered = Set.of([start]), tried = Set.of([start])
  loop {
    count = entered.size
    for cable in cables {
      has_a = entered.has(cable.a.device)
      if has_a == entered.has(cable.b.device) { continue }

      (from, to) = if has_a { (cable.a, cable.b) } else { (cable.b, cable.a) }
      if roles.can_link(from, to) and tried.add(to.device) and may_enter(to.device) {
        entered.add(to.device)
      }
    }

    if entered.size == count { return entered }
  }
}

part of risks

spec fn has_no_way_in(devices: Set<Text>, roles: Roles, links: [Cable]) -> Bool {
  links.all(
    it => not leads_in(devices, roles, it.a, it.b) and not leads_in(devices, roles, it.b, it.a)
  )
}

spec fn leads_in(devices: Set<Text>, roles: Roles, from: Port, to: Port) -> Bool {
  not devices.has(from.device) and devices.has(to.device) and roles.can_link(from, to)
}

// Whether a fence that keeps out the devices has to keep out all that were found.
spec fn are_upstream(found: Set<Text>, devices: [Text], roles: Roles, links: [Cable]) -> Bool {
  every side: SpecSet<Text> {
    if fences_in(side, roles, links) and every device in devices { not side.has(device) } {
      every device in found { not side.has(device) }
    }
  }
}

// No link leads into the avoided devices, and none of the best cables touches them.
proof fn best_keeps_out(
  roles: Roles,
  links: [Cable],
  best: [Cable],
  avoided: Set<Text>,
  connected: Set<Text>,
) {
  require has_no_way_in(avoided, roles, links) and roles.core.all(name => not avoided.has(name))
  require best.all(it => not avoided.has(it.a.device) and not avoided.has(it.b.device))
  require fences_in(side_of(connected), roles, links + best)
  require every device in connected { not is_cut_off(device, roles, links + best) }
  claim not connected.has_any(avoided)

  prove fences_in(side_of(connected).difference(side_of(avoided)), roles, links + best)
}

// Any other choice of cables is of use only within its own fence, where the best has them all.
proof fn best_reaches_most(
  roles: Roles,
  links: [Cable],
  best: [Cable],
  connected: Set<Text>,
  there: [Cable],
  side: SpecSet<Text>,
  fed: Text,
) {
  require fences_in(side_of(connected), roles, links + best)
    and fences_in(side, roles, links + there)
  require every cable in there {
    if side.has(cable.a.device) and side.has(cable.b.device) { best.has(cable) }
  }

  claim connected.has(fed) or is_cut_off(fed, roles, links + there)

  prove fences_in(side_of(connected).intersection(side), roles, links + there)
}

pub spec fn would_lead_out(from: Port, to: Port, roles: Roles, cables: [Cable]) -> Bool {
  roles.can_link(from, to)
    and not is_cut_off(from.device, roles, cables)
    and is_cut_off(to.device, roles, cables)
}

pub spec fn is_needed(pulled: Cable, roles: Roles, cables: [Cable]) -> Bool {
  would_lead_out(pulled.a, pulled.b, roles, cables)
    or would_lead_out(pulled.b, pulled.a, roles, cables)
}

// Pulling a cable cuts something off just if it cuts off one of its own ends, and not the other.
proof fn pulling_is_safe_unless_needed(
  pulled: Cable,
  roles: Roles,
  before: [Cable],
  after: [Cable],
) {
  require every cable: Cable { before.has(cable) == (cable == pulled or after.has(cable)) }
  claim cuts_nothing_off(roles, before, after) == not is_needed(pulled, roles, after)

  prove every device: Text {
    every side: SpecSet<Text> {
      every other: SpecSet<Text> {
        if fences_in(side, roles, after)
            and fences_in(other, roles, after)
            and not side.has(device)
            and [pulled.a, pulled.b].all(
              end => not side.has(end.device) or not other.has(end.device)
            ) {
          is_cut_off(device, roles, before)
        }
      }
    }
  } by {
    prove fences_in(side.intersection(other), roles, before)
  }
}

pub proof fn pulling_risks_nothing_unless_needed(
  pulled: Cable,
  roles: Roles,
  before: [Cable],
  after: [Cable],
  unchecked: [Cable],
) {
  require every cable: Cable { before.has(cable) == (cable == pulled or after.has(cable)) }
  claim risks_nothing(roles, before, after, unchecked) == every there: List<Cable> {
    if are_among(there, unchecked) { not is_needed(pulled, roles, after + there) }
  }

  prove every there: List<Cable> {
    cuts_nothing_off(roles, before + there, after + there)
      == not is_needed(pulled, roles, after + there)
  } by {
    pulling_is_safe_unless_needed(pulled, roles, before + there, after + there)
  }
}

// A step that's safe by the seen cables needs no more checking if it takes none away, or if there
// are no others.
pub proof fn has_no_risk(roles: Roles, before: [Cable], after: [Cable], unchecked: [Cable]) {
  require cuts_nothing_off(roles, before, after)
  require unchecked.is_empty() or are_among(before, after)
  claim risks_nothing(roles, before, after, unchecked)
}

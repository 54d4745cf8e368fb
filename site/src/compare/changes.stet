// Works out which seen cable was meant to be which planned one.
import ../rules/cables { Cable, Port, Wiring }
import ../rules/plan { Plan }
import ../rules/spots { Spot, takes_up }

// A cable that has one end right, at `stays`, and the other in `seen` where `planned` was meant.
pub data Move { stays: Port, planned: Port, seen: Port }

pub type Change = moved(planned: Cable, seen: Cable) | missing(Cable) | unplanned(Cable)

pub fn Change.planned(self) -> Cable? {
  match self {
    :moved(cable, _) | :missing(cable) => cable
    :unplanned(_) => none
  }
}

pub fn Change.seen(self) -> Cable? {
  match self {
    :moved(_, cable) | :unplanned(cable) => cable
    :missing(_) => none
  }
}

pub fn Change.cables(self) -> List<Cable> { [@planned(), @seen()].filter_map(cable => cable) }

pub fn Change.ports(self) -> List<Port> {
  claim every end: Port { result.has(end) == @uses(end) }

  match self {
    :moved(planned, seen) => [planned.a, planned.b, seen.a, seen.b]
    :missing(cable) | :unplanned(cable) => [cable.a, cable.b]
  }
}

pub spec fn Change.uses(self, end: Port) -> Bool {
  match self {
    :moved(planned, seen) => planned.has(end) or seen.has(end)
    :missing(cable) | :unplanned(cable) => cable.has(end)
  }
}

pub spec fn uses_port(changes: [Change], end: Port) -> Bool {
  changes.any(change => change.uses(end))
}

// What a change has at a spot as it's seen, and once it's repaired.
pub spec fn Change.before(self, spot: Spot) -> Int {
  if @seen() is some(cable) and takes_up(cable, spot) { 1 } else { 0 }
}

pub spec fn Change.after(self, spot: Spot) -> Int {
  if @planned() is some(cable) and takes_up(cable, spot) { 1 } else { 0 }
}

// Returns none unless exactly one end of the cable is wrong.
pub fn Change.as_move(self) -> Move? {
  :moved(planned, seen) = self else return none
  stays = try [planned.a, planned.b].first_where(end => seen.has(end))
  Move { stays, planned: planned.other_end(stays), seen: seen.other_end(stays) }
}

// A change is harmless if each end is in its planned port, or in an equivalent one.
pub fn Change.is_harmless(self, plan: Plan) -> Bool {
  :moved(planned, seen) = self else return false
  (plan.are_equivalent(planned.a, seen.a) and plan.are_equivalent(planned.b, seen.b))
    or (plan.are_equivalent(planned.a, seen.b) and plan.are_equivalent(planned.b, seen.a))
}

// The ways in which two cables can be alike, with the most convincing first.
type Likeness = harmless_move | harmless | move_on_device | move | same_devices

fn are_alike(likeness: Likeness, plan: Plan, planned: Cable, seen: Cable) -> Bool {
  shares_port = seen.has(planned.a) or seen.has(planned.b)
  shares_devices = planned.a.device == seen.a.device and planned.b.device == seen.b.device
  match likeness {
    :harmless_move => shares_port and Change.moved(planned, seen).is_harmless(plan)
    :harmless => shares_devices and Change.moved(planned, seen).is_harmless(plan)
    :move_on_device => shares_port and shares_devices
    :move => shares_port
    :same_devices => shares_devices
  }
}

// How many changes a cable should be in, on the side of `one`: 1 if only that wiring has it.
pub spec fn only_in(one: Wiring, other: Wiring, cable: Cable) -> Int {
  if one.cables.has(cable) and not other.cables.has(cable) { 1 } else { 0 }
}

pub spec fn times_planned(changes: [Change], cable: Cable) -> Int {
  changes.count(change => change.planned() == cable)
}

pub spec fn times_seen(changes: [Change], cable: Cable) -> Int {
  changes.count(change => change.seen() == cable)
}

pub fn find_changes(plan: Plan, seen: Wiring) -> List<Change> {
  // Each cable that's only in the plan, or only seen, is in exactly one change.
  claim every cable: Cable {
    times_planned(result, cable) == only_in(plan.wiring, seen, cable)
  }

  claim every cable: Cable {
    times_seen(result, cable) == only_in(seen, plan.wiring, cable)
  }

  var missing = plan.wiring.cables.filter(cable => not seen.has(cable))
  var unplanned = seen.cables.filter(cable => not plan.wiring.has(cable))
  var changes = List<Change>()
  for likeness in Likeness.all {
    invariant every cable: Cable {
      times_planned(changes, cable) + missing.count_of(cable) == only_in(plan.wiring, seen, cable)
    }

    invariant every cable: Cable {
      times_seen(changes, cable) + unplanned.count_of(cable) == only_in(seen, plan.wiring, cable)
    }

    options = candidates(missing, unplanned)
      .filter(((wanted, found)) => { are_alike(likeness, plan, wanted, found) })
    pairs = choose_pairs(options)
    moves = pairs.map(((wanted, found)) => Change.moved(wanted, found))
    prove every cable: Cable {
      times_planned(moves, cable) == pairs.map(pair => pair.0).count_of(cable)
    }

    prove every cable: Cable {
      times_seen(moves, cable) == pairs.map(pair => pair.1).count_of(cable)
    }

    changes.append(moves)
    prove every cable: Cable { missing.count_of(cable) <= 1 }
    prove every cable: Cable { unplanned.count_of(cable) <= 1 }
    prove every pair in pairs { missing.has(pair.0) and unplanned.has(pair.1) }
    strike_off(edit missing, pairs.map(pair => pair.0))
    strike_off(edit unplanned, pairs.map(pair => pair.1))
  }

  absent = missing.map(cable => Change.missing(cable))
  extra = unplanned.map(cable => Change.unplanned(cable))
  prove every cable: Cable {
    times_planned(absent, cable) == missing.count_of(cable) and times_seen(absent, cable) == 0
  }

  prove every cable: Cable {
    times_seen(extra, cable) == unplanned.count_of(cable) and times_planned(extra, cable) == 0
  }

  changes + absent + extra
}

fn strike_off(edit cables: List<Cable>, paired: [Cable]) {
  proved require every cable in paired { cables.has(cable) }
  proved require every cable: Cable { paired.count_of(cable) <= 1 and cables.count_of(cable) <= 1 }
  claim every cable: Cable {
    cables.count_of(cable) + paired.count_of(cable) == (old cables).count_of(cable)
  }

  gone = Set.of(paired)
  cables.retain(cable => not gone.has(cable))
}

// Pairs that share a port or join the same two devices, found without trying every pair.
fn candidates(missing: [Cable], unplanned: [Cable]) -> List<(Cable, Cable)> {
  claim every pair in result { missing.has(pair.0) and unplanned.has(pair.1) }

  by_port = Map.of(unplanned.flat_map(it => [(it.a, it), (it.b, it)]), entry => entry)
  by_devices = unplanned.group_by(cable => (cable.a.device, cable.b.device))
  var pairs = Set<(Cable, Cable)>()
  for wanted in missing {
    for end in [wanted.a, wanted.b] {
      if by_port.get(end) is some(found) { pairs.add((wanted, found)) }
    }

    parallel = by_devices.get((wanted.a.device, wanted.b.device)) else continue
    for found in parallel { pairs.add((wanted, found)) }
  }

  pairs.into_list()
}

// In a shifted bundle, each cable shares a port with two others, and only those at its edges have
// a single partner. Starting from them pairs the whole bundle the same way.
fn choose_pairs(take options: List<(Cable, Cable)>) -> List<(Cable, Cable)> {
  claim every pair in result { (old options).has(pair) }
  claim every cable: Cable { result.map(pair => pair.0).count_of(cable) <= 1 }
  claim every cable: Cable { result.map(pair => pair.1).count_of(cable) <= 1 }

  var chosen = List<(Cable, Cable)>()
  var partners = Map<Cable, Int>()
  for (wanted, found) in options {
    partners.get_or_insert(wanted, 0) += 1
    partners.get_or_insert(found, 0) += 1
  }

  while not options.is_empty() {
    invariant every open in options { chosen.all(pair => pair.0 != open.0 and pair.1 != open.1) }

    forced = options.find_where(((wanted, found)) => partners[wanted] == 1 or partners[found] == 1)
    pair = copy options[forced else 0]
    options.retain(((wanted, found)) => {
      is_open = wanted != pair.0 and found != pair.1
      if not is_open {
        partners[wanted] -= 1
        partners[found] -= 1
      }

      is_open
    })

    chosen.push(pair)
  }

  chosen
}

// Works out which seen cable was meant to be which planned one.
import ../rules/cables { Cable, Port, Wiring }
import ../rules/plan { Plan }

// A cable that has one end right, at `stays`, and the other in `seen` where `planned` was meant.
pub data Move { stays: Port, planned: Port, seen: Port }

pub type Change = moved(planned: Cable, seen: Cable) | missing(Cable) | unplanned(Cable)

pub fn Change.planned(self) -> Cable? {
  match self {
    :moved(cable, _) | :missing(cable) => cable
    :unplanned(_) => none
  }
}

pub fn Change.seen(self) -> Cable? {
  match self {
    :moved(_, cable) | :unplanned(cable) => cable
    :missing(_) => none
  }
}

pub fn Change.cables(self) -> List<Cable> { [@planned(), @seen()].filter_map(cable => cable) }

// Returns none unless exactly one end of the cable is wrong.
pub fn Change.as_move(self) -> Move? {
  :moved(planned, seen) = self else return none
  stays = try [planned.a, planned.b].first_where(end => seen.has(end))
  Move { stays, planned: planned.other_end(stays), seen: seen.other_end(stays) }
}

// A change is harmless if each end is in its planned port, or in an equivalent one.
pub fn Change.is_harmless(self, plan: Plan) -> Bool {
  :moved(planned, seen) = self else return false
  (plan.are_equivalent(planned.a, seen.a) and plan.are_equivalent(planned.b, seen.b))
    or (plan.are_equivalent(planned.a, seen.b) and plan.are_equivalent(planned.b, seen.a))
}

// The ways in which two cables can be alike, with the most convincing first.
type Likeness = harmless_move | harmless | move_on_switch | move | same_switches

fn are_alike(likeness: Likeness, plan: Plan, planned: Cable, seen: Cable) -> Bool {
  shares_port = seen.has(planned.a) or seen.has(planned.b)
  shares_switches = planned.a.switch == seen.a.switch and planned.b.switch == seen.b.switch
  match likeness {
    :harmless_move => shares_port and Change.moved(planned, seen).is_harmless(plan)
    :harmless => shares_switches and Change.moved(planned, seen).is_harmless(plan)
    :move_on_switch => shares_port and shares_switches
    :move => shares_port
    :same_switches => shares_switches
  }
}

// Each cable that's only in the plan, or only seen, is in exactly one change.
pub fn find_changes(plan: Plan, seen: Wiring) -> List<Change> {
  var missing = plan.wiring.cables.filter(cable => not seen.has(cable))
  var unplanned = seen.cables.filter(cable => not plan.wiring.has(cable))
  var changes = List<Change>()
  for likeness in Likeness.all {
    options = candidates(missing, unplanned)
      .filter(((wanted, found)) => { are_alike(likeness, plan, wanted, found) })
    pairs = choose_pairs(options)
    paired = Set.of(pairs.flat_map(((wanted, found)) => [wanted, found]))
    changes.append(pairs.map(((wanted, found)) => Change.moved(wanted, found)))
    missing.retain(cable => not paired.has(cable))
    unplanned.retain(cable => not paired.has(cable))
  }

  changes
    + missing.map(cable => Change.missing(cable))
    + unplanned.map(cable => Change.unplanned(cable))
}

// Pairs that share a port or join the same two switches, found without trying every pair.
fn candidates(missing: [Cable], unplanned: [Cable]) -> List<(Cable, Cable)> {
  by_port = Map.of(unplanned.flat_map(it => [(it.a, it), (it.b, it)]), entry => entry)
  by_switches = unplanned.group_by(cable => (cable.a.switch, cable.b.switch))
  var pairs = Set<(Cable, Cable)>()
  for wanted in missing {
    for end in [wanted.a, wanted.b] {
      if by_port.get(end) is some(found) { pairs.add((wanted, found)) }
    }

    parallel = by_switches.get((wanted.a.switch, wanted.b.switch)) else continue
    for found in parallel { pairs.add((wanted, found)) }
  }

  pairs.into_list()
}

// In a shifted bundle, each cable shares a port with two others, and only those at its edges have
// a single partner. Starting from them pairs the whole bundle the same way.
fn choose_pairs(take options: List<(Cable, Cable)>) -> List<(Cable, Cable)> {
  var chosen = List<(Cable, Cable)>()
  var partners = Map<Cable, Int>()
  for (wanted, found) in options {
    partners.get_or_insert(wanted, 0) += 1
    partners.get_or_insert(found, 0) += 1
  }

  while not options.is_empty() {
    forced = options.find_where(((wanted, found)) => partners[wanted] == 1 or partners[found] == 1)
    pair = copy options[forced else 0]
    options.retain(((wanted, found)) => {
      is_open = wanted != pair.0 and found != pair.1
      if not is_open {
        partners[wanted] -= 1
        partners[found] -= 1
      }

      is_open
    })

    chosen.push(pair)
  }

  chosen
}

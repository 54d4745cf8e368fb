// Which switches can reach the core.
import ./cables { Cable }

// Whether `side` has all of the core, and no cable leads out of it.
pub spec fn fences_in(side: Set<Text>, core: [Text], cables: [Cable]) -> Bool {
  core.all(name => side.has(name))
    and cables.all(cable => side.has(cable.a.switch) == side.has(cable.b.switch))
}

// This is what "cut off" means in every claim: a line can be drawn between the switch and the core
// that no cable crosses.
pub spec fn is_cut_off(switch: Text, core: [Text], cables: [Cable]) -> Bool {
  any side: Set<Text> { fences_in(side, core, cables) and not side.has(switch) }
}

pub fn connected_switches(core: [Text], cables: [Cable]) -> Set<Text> {
  claim every switch: Text { result.has(switch) == not is_cut_off(switch, core, cables) }

  var reached = Set.of(core)
  loop {
    invariant core.all(name => reached.has(name))
    invariant every switch in reached { not is_cut_off(switch, core, cables) }

    var has_grown = false
    for at, cable in cables {
      invariant core.all(name => reached.has(name))
      invariant every switch in reached { not is_cut_off(switch, core, cables) }
      invariant has_grown or fences_in(reached, core, cables[..at])

      if reached.has(cable.a.switch) != reached.has(cable.b.switch) {
        reached.add(cable.a.switch)
        reached.add(cable.b.switch)
        has_grown = true
      }
    }

    if not has_grown { return reached }
  }
}

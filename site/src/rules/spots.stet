// A way for proofs to count. A step adds or takes away one at each spot that it touches, so steps
// can be added up in any order, and compared with what a repair is meant to do.
import ./cables { Cable, Port }
import ./steps { Step, plugs_in }

// A link holds 1 while it's up, and a socket holds 1 for each plug that's in it.
pub type Spot = link(Cable) | socket(Port)

pub spec fn takes_up(cable: Cable, spot: Spot) -> Bool {
  match spot {
    :link(other) => cable == other
    :socket(end) => cable.has(end)
  }
}

pub spec fn held_by(cables: [Cable], spot: Spot) -> Int {
  cables.count(cable => takes_up(cable, spot))
}

pub spec fn touches(step: Step, spot: Spot) -> Bool {
  match spot {
    :link(cable) => step.cable == cable
    :socket(end) => step.handles(end)
  }
}

pub spec fn effect_of(step: Step, spot: Spot) -> Int {
  if not touches(step, spot) { 0 } else if step.verb == :plug { 1 } else { -1 }
}

pub spec fn net_effect(steps: [Step], spot: Spot) -> Int {
  steps.sum(step => effect_of(step, spot))
}

pub proof fn socket_holds_its_plugs(end: Port, start: [Cable], steps: [Step]) {
  claim plugs_in(end, start, steps)
    == held_by(start, :socket(end)) + net_effect(steps, :socket(end))
}

// A step of a checklist, and what a list of steps does to the row.
import json { Json }
import ./cables { Cable, Port }

pub type Verb = plug | unplug

// To move a cable, a technician handles one end and leaves the other where it is.
pub type Ends = both | only_a | only_b

// Plugging brings the cable's link up, and unplugging takes it down.
pub data Step { verb: Verb, cable: Cable, ends: Ends }
pub Step is Json

pub fn Step.whole(verb: Verb, cable: Cable) -> Step { Step { verb, cable, ends: :both } }

pub fn Step.one_end(verb: Verb, cable: Cable, end: Port) -> Step {
  require cable.has(end)

  Step { verb, cable, ends: if cable.a == end { :only_a } else { :only_b } }
}

pub fn Step.handles(self, end: Port) -> Bool {
  (end == @cable.a and @ends != :only_b) or (end == @cable.b and @ends != :only_a)
}

// The port that's handled, or the first of the two.
pub fn Step.near(self) -> Port {
  if @ends == :only_b { @cable.b } else { @cable.a }
}

pub fn Step.far(self) -> Port {
  // The checklist's words use near and far, and the claims use `handles`, so they have to agree.
  claim @cable.has(result) and result != @near()
  claim @handles(@near()) and @handles(result) == (@ends == :both)

  @cable.other_end(@near())
}

// How many plugs a port holds: those it began with, plus those put in, less those taken out.
pub spec fn plugs_in(end: Port, start: [Cable], steps: [Step]) -> Int {
  put_in = steps.count(step => step.verb == :plug and step.handles(end))
  taken_out = steps.count(step => step.verb == :unplug and step.handles(end))
  start.count(cable => cable.has(end)) + put_in - taken_out
}

// No port ever holds two cables, and nothing is ever taken out of an empty port.
pub spec fn keeps_to_one_plug(start: [Cable], steps: [Step]) -> Bool {
  every done in 0..=steps.size {
    every end: Port { 0 <= plugs_in(end, start, steps[..done]) <= 1 }
  }
}

// The cables that have both ends in, once the steps are done.
pub spec fn links_after(start: [Cable], steps: [Step]) -> [Cable] {
  last = steps.last() else return start
  before = links_after(start, steps[..steps.size - 1])
  if last.verb == :plug { before + [last.cable] } else { before.filter(it => it != last.cable) }
}

// If `held` has a cable whose other end is in the technician's hand, the port that the end left.
pub spec fn pulled_from(held: Port, done: [Step]) -> Port? {
  last = done.last() else return none
  if not last.cable.has(held) { return pulled_from(held, done[..done.size - 1]) }
  if last.verb == :plug or last.handles(held) { return none }
  if last.cable.a == held { last.cable.b } else { last.cable.a }
}

// A step that plugs in one end needs an earlier one to have pulled that end out.
pub spec fn has_end_in_hand(step: Step, earlier: [Step]) -> Bool {
  step.verb == :unplug or step.ends == :both or pulled_from(step.far(), earlier) is not none
}

pub spec fn have_ends_in_hand(steps: [Step]) -> Bool {
  every at, step in steps { has_end_in_hand(step, steps[..at]) }
}

pub proof fn one_after_another(start: [Cable], first: [Step], then: [Step]) {
  claim links_after(links_after(start, first), then) == links_after(start, first + then)

  if not then.is_empty() { one_after_another(start, first, then[..then.size - 1]) }
}

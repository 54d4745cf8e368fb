import ./helpers { cable_of, port_of, wiring_of }
import ./steps { Verb }

fn whole(verb: Verb, cable: Str) -> Step { Step.whole(verb, cable_of(cable)) }

fn one_end(verb: Verb, cable: Str, end: Str) -> Step {
  Step.one_end(verb, cable_of(cable), port_of(end))
}

test "a switch's last uplink stays in until it has another" {
  var sequence = Sequence(Roles { core: ["s"] }, wiring_of(["s:1 a:1"]))
  expect not sequence.take_step(whole(:unplug, "s:1 a:1"))
  expect sequence.take_step(whole(:plug, "s:2 a:2"))
  expect sequence.take_step(whole(:unplug, "s:1 a:1"))
  expect sequence.links == [cable_of("s:2 a:2")] and sequence.steps.size == 2
}

test "a switch that a step connected isn't cut off again" {
  var sequence = Sequence(Roles { core: ["s"] }, wiring_of([]))
  expect sequence.take_step(whole(:plug, "s:1 a:1"))
  expect not sequence.take_step(whole(:unplug, "s:1 a:1"))
}

test "a cable with one end out still fills its other port" {
  var sequence = Sequence(Roles { core: ["s"] }, wiring_of(["s:1 a:1", "s:2 a:2"]))
  expect sequence.take_step(one_end(:unplug, "s:1 a:1", "s:1"))
  expect sequence.is_loose(port_of("a:1"))
  expect not sequence.take_step(whole(:plug, "s:3 a:1"))
  expect not sequence.take_step(one_end(:plug, "s:2 a:1", "s:2"))
  expect sequence.take_step(one_end(:plug, "s:3 a:1", "s:3"))
}

test "only a cable that's there can be unplugged, and only a loose end plugged in" {
  var sequence = Sequence(Roles { core: ["s"] }, wiring_of(["s:1 a:1", "s:2 a:2"]))
  expect not sequence.take_step(whole(:unplug, "s:1 a:2"))
  expect not sequence.take_step(one_end(:plug, "s:3 a:3", "s:3"))
  expect not sequence.take_step(one_end(:plug, "s:3 a:1", "s:3"))
}

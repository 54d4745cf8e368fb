import ../repair/floor { Floor }
import ./helpers { cable_of, port_of, wiring_of }
import ./random_rows { Glimpse, choices_of, glimpse_of }
import ./steps { Verb }

fn whole(verb: Verb, cable: Str) -> Step { Step.whole(verb, cable_of(cable)) }

fn one_end(verb: Verb, cable: Str, end: Str) -> Step {
  Step.one_end(verb, cable_of(cable), port_of(end))
}

test "a switch's last uplink stays in until it has another" {
  var sequence = Sequence(Roles { core: ["s"] }, wiring_of(["s:1 a:1"]))
  expect not sequence.take_step(whole(:unplug, "s:1 a:1"))
  expect sequence.take_step(whole(:plug, "s:2 a:2"))
  expect sequence.take_step(whole(:unplug, "s:1 a:1"))
  expect sequence.links == [cable_of("s:2 a:2")] and sequence.steps.size == 2
}

test "a switch that a step connected isn't cut off again" {
  var sequence = Sequence(Roles { core: ["s"] }, wiring_of([]))
  expect sequence.take_step(whole(:plug, "s:1 a:1"))
  expect not sequence.take_step(whole(:unplug, "s:1 a:1"))
}

test "a cable with one end out still fills its other port" {
  var sequence = Sequence(Roles { core: ["s"] }, wiring_of(["s:1 a:1", "s:2 a:2"]))
  expect sequence.take_step(one_end(:unplug, "s:1 a:1", "s:1"))
  expect sequence.is_loose(port_of("a:1"))
  expect not sequence.take_step(whole(:plug, "s:3 a:1"))
  expect not sequence.take_step(one_end(:plug, "s:2 a:1", "s:2"))
  expect sequence.take_step(one_end(:plug, "s:3 a:1", "s:3"))
}

test "only a cable that's there can be unplugged, and only a loose end plugged in" {
  var sequence = Sequence(Roles { core: ["s"] }, wiring_of(["s:1 a:1", "s:2 a:2"]))
  expect not sequence.take_step(whole(:unplug, "s:1 a:2"))
  expect not sequence.take_step(one_end(:plug, "s:3 a:3", "s:3"))
  expect not sequence.take_step(one_end(:plug, "s:3 a:1", "s:3"))
}

test "an unchecked cable is no way round" {
  var sequence = Sequence(Roles { core: ["s"] }, wiring_of(["s:1 a:1"]), [cable_of("s:2 a:2")])
  expect not sequence.take_step(whole(:unplug, "s:1 a:1"))
}

test "a step is refused if it's safe with all of the unchecked cables or none, but not with one" {
  unchecked = ["s:1 a:1", "s:2 b:1"].map(cable_of)
  var sequence = Sequence(Roles { core: ["s"] }, wiring_of(["a:2 b:2"]), unchecked)
  expect not sequence.take_step(whole(:unplug, "a:2 b:2"))
  expect sequence.take_step(whole(:plug, "a:3 b:3"))
  expect sequence.take_step(whole(:unplug, "a:2 b:2"))
}

test "a cable can be unplugged just if that's safe with every choice of the unchecked cables" {
  set_time_limit(120s)
  Glimpse { row, unchecked, .. } = glimpse_of(each(-500..1000))
  for cable in row.seen.cables {
    left = row.seen.cables.filter(it => it != cable)
    is_safe = choices_of(unchecked).all(there => {
      Floor(left + there).connected(row) == Floor(row.seen.cables + there).connected(row)
    })

    var sequence = Sequence(row.plan.roles(row.seen), row.seen, unchecked)
    expect sequence.take_step(Step.whole(:unplug, cable)) == is_safe
  }
}

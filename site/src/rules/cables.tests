import ./helpers { cable_of, port_of, wiring_of }

test "a cable is the same from either end, and can't join a port to itself" {
  expect cable_of("s:1 a:9") == cable_of("a:9 s:1")
  expect Cable.between(port_of("s:1"), port_of("s:1")) is none
}

test "a wiring refuses a second cable in a port" {
  var wiring = wiring_of(["s:1 a:9"])
  expect not wiring.add(cable_of("s:1 b:9"))
  expect not wiring.add(cable_of("a:1 a:9"))
  expect wiring.add(cable_of("s:2 b:9"))
  expect wiring.cables == [cable_of("s:1 a:9"), cable_of("s:2 b:9")]
  expect wiring.cable_in(port_of("b:9")) == cable_of("s:2 b:9")
}

import ./helpers { wiring_of }

fn connected(core: [Text], lines: [Str]) -> List<Text> {
  connected_devices(Roles { core }, wiring_of(lines).cables).keys().sorted()
}

test "a switch is connected through others, in whatever order the cables are listed" {
  expect connected(["s"], ["c:1 b:2", "b:1 a:2", "a:1 s:1"]) == ["a", "b", "c", "s"]
}

test "switches that reach only each other are cut off" {
  expect connected(["s"], ["a:1 s:1", "b:1 c:1"]) == ["a", "s"]
}

test "a path may end at a host, but doesn't pass through it" {
  roles = Roles { core: ["s"], hosts: Set.of(["h"]) }
  reached = connected_devices(roles, wiring_of(["s:1 a:1", "a:2 h:1", "h:2 b:1"]).cables)
  expect reached.keys().sorted() == ["a", "h", "s"]
}

test "a management cable is no path, whichever end is in the management port" {
  expect connected(["s"], ["s:1 a:Mgmt1", "s:Mgmt1 b:1", "s:Mgmt2 c:Mgmt1"]) == ["s"]
}

test "a power strip's own management port connects it, but not its neighbor's" {
  strips = Set.of<Text>(["p", "q"])
  roles = Roles { core: ["s"], hosts: strips, power_strips: strips }
  reached = connected_devices(roles, wiring_of(["s:1 p:Mgmt0", "s:Mgmt1 q:Mgmt0"]).cables)
  expect reached.keys().sorted() == ["p", "s"]
}

test "a path goes on from a management switch only to a power strip or another of its kind" {
  roles = Roles {
    core: ["o"],
    hosts: Set.of(["h", "p", "r"]),
    power_strips: Set.of(["p"]),
    management_switches: Set.of(["o", "q", "r", "t"]),
  }

  cables = wiring_of(["o:1 q:1", "q:2 p:Mgmt0", "q:3 a:1", "q:4 h:1", "q:5 r:1", "r:2 t:1"]).cables
  expect connected_devices(roles, cables).keys().sorted() == ["o", "p", "q", "r"]
}

test "any core switch will do" {
  expect connected(["s", "t"], ["a:1 s:1", "b:1 t:1"]) == ["a", "b", "s", "t"]
  expect connected([], ["a:1 s:1"]).is_empty()
}

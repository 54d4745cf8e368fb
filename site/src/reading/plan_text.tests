import ../rules/helpers { port_of }

const uplinks = "spine:1 leaf-1:49\nspine:2 leaf-2:49\n"

fn plan_with(notes: Str) -> Plan {
  reading = read_plan(notes + "\n" + uplinks)
  expect reading.problems.is_empty()
  reading.plan
}

fn problems_in(notes: Str) -> List<Text> {
  read_plan(notes + "\n" + uplinks).problems.map(it => "{it.line}: {it.message}")
}

test "the core and the racks may be named before their switches" {
  plan = plan_with("Core: Spine, idle spine\nRack Row A1: *-1 idle")
  expect plan.core == ["spine", "idle"]
  expect plan.rack_of("leaf-1") == "Row A1" and plan.rack_of("leaf-2") == "leaf-2"
}

test "a switch may be named core" {
  plan = plan_with("core:1 leaf-1:50\ncore 2 leaf-2 50")
  expect plan.core.is_empty() and plan.wiring.cables.size == 4
}

test "hosts are named as the core is, on any number of lines" {
  plan = plan_with("Host: *-2, NAS\nhost: leaf-2 idle\nrack A: nas idle\nhost:1 leaf-1:50")
  expect plan.hosts.keys() == ["leaf-2", "nas", "idle"] and plan.wiring.cables.size == 3
}

test "an unknown host, or one that's in the core, is a problem on the host line" {
  expect problems_in("core: spine\nhost: leaf-1 web-*")
    == ["2: No cable or rack in the plan has a switch named “web-*”."]
  expect problems_in("core: spine\nhost: leaf-1 spine")
    == ["2: spine is in the core, so it can't be a host."]
  expect problems_in("host: *\ncore: spine") == ["1: spine is in the core, so it can't be a host."]
}

test "the core and host lines cover the report's other devices, and they have to agree" {
  notes = "core: sp*\nhost: *-2\nrack A: *-2\nspare: *-2:9\n{uplinks}"
  plan = read_plan(notes, unplanned: ["spare", "srv-2.dc", "other"]).plan
  expect plan.core == ["spine", "spare"] and plan.hosts.keys() == ["leaf-2", "srv-2.dc"]
  expect plan.racks.keys() == ["leaf-2"] and plan.spares.keys() == [port_of("leaf-2:9")]
  expect read_plan(notes, unplanned: ["spine-2"]).problems
    == [Problem { line: 2, message: "spine-2 is in the core, so it can't be a host." }]
}

test "management ports are listed like spare ports, and a pattern covers unplanned devices too" {
  notes = "Management: leaf-*:em0 spine:EM1-2\nmanagement: leaf-1:Ethernet9\nmanagement:"
  plan = read_plan("{notes}\n{uplinks}", unplanned: ["leaf-3", "other"]).plan
  expect plan.management_ports.map(end => end.label())
    == ["leaf-1:em0", "leaf-2:em0", "leaf-3:em0", "spine:em1", "spine:em2", "leaf-1:Eth9"]
}

test "a management port is checked like a spare port" {
  word = each("lz:em0", "lz*:em0", "spine:em", "spine:em2-1", "spine:", ":em0")
  expect problems_in("\nmanagement: {word}") == problems_in("\nspare: {word}")
  expect problems_in("\nmanagement: {word}").map(it => it[..2]) == ["2:"]
}

test "management switches are named as the core is, and may share a line with ports" {
  notes = "core: spine\nhost: leaf-1\nmanagement: Leaf-* spine:em0, spine"
  reading = read_plan("{notes}\n{uplinks}", unplanned: ["leaf-3", "other"])
  expect reading.problems.is_empty()
  expect reading.plan.management_switches.keys() == ["leaf-1", "leaf-2", "leaf-3", "spine"]
  expect reading.plan.management_ports.keys() == [port_of("spine:em0")]
  expect problems_in("\nmanagement: lz")
    == ["2: No cable or rack in the plan has a switch named “lz”."]
}

test "a port that the plan uses isn't spare" {
  spares = plan_with("spare: spine:2-3 leaf-*:Ethernet52").usable_spares()
  expect spares.map(spare => spare.label()) == ["spine:3", "leaf-1:Eth52", "leaf-2:Eth52"]
}

test "ports are equivalent only on one line and one switch" {
  plan = plan_with("equivalent: leaf-*:49-50 leaf-1:60\nequivalent: leaf-1:50-51")
  expect plan.are_equivalent(port_of("leaf-1:49"), port_of("leaf-1:60"))
  expect plan.are_equivalent(port_of("leaf-1:50"), port_of("leaf-1:51"))
  expect not plan.are_equivalent(port_of("leaf-1:49"), port_of("leaf-1:51"))
  expect not plan.are_equivalent(port_of("leaf-1:49"), port_of("leaf-2:50"))
}

test "a note that can't be right is a problem" {
  notes = "core: spin\nrack A: leaf-1\nrack B: leaf-*\nspare: spine:9-3\nspare: spine\nrack C: x:1"
  expect problems_in(notes) == [
    "1: No cable or rack in the plan has a switch named “spin”.",
    "3: leaf-1 is already in rack A.",
    "4: “9-3” isn't a range of ports, such as Eth49-52.",
    "5: “spine” isn't a switch and a numbered port, such as leaf-a1:Eth49.",
    "6: A rack lists switches, and “x:1” is a port.",
  ]
}

test "a mistyped line of spare ports doesn't make up a port" {
  expect problems_in("spare: spine:11–12\nspare:spine:11 leaf-1:52")
    == ["1: “11–12” isn't a range of ports, such as Eth49-52.", "2: Put a space after “spare:”."]
}

test "a line of ports gives just the ports that were meant, or else is a problem" {
  (topic, space) = (each("spare", "Equivalent", "management"), each(" ", "\t", ""))
  range = each("Eth5-6", "Eth5–6", "Eth5—6", "Eth5..6", "Eth5~6", "Eth[5-6]", "Eth\{5..6}", "Eth5*")
  reading = read_plan("{topic}:{space}spine:{range} leaf-1:Eth7\n{uplinks}")
  if range == "Eth5-6" and space != "" { expect reading.problems.is_empty() }
  if not reading.problems.is_empty() { return }

  groups = [reading.plan.spares, reading.plan.management_ports] + reading.plan.equivalents
  named = groups.flat_map(group => group.keys())
  expect named.map(end => end.label()) == ["spine:Eth5", "spine:Eth6", "leaf-1:Eth7"]
  expect reading.plan.wiring.cables.size == 2
}

test "a plan can't put two cables in a port" {
  expect problems_in("spine:1 leaf-3:49")
    == ["2: spine:1 already has a cable to leaf-3:49, on line 1."]
}

test "no note makes the reader panic" (words: Text) {
  for topic in [
    "", "core: ", "host: ", "rack ", "rack A: ", "spare: *:", "equivalent: ", "management: ",
  ] {
    _ = read_plan(uplinks + topic + words)
  }
}

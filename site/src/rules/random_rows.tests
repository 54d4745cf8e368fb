// Small rows with random mistakes in them. Ports are scarce, so the mistakes run into each other.
import random
import ./cables { Cable, Port, Wiring }
import ./plan { Plan }

pub data Row { plan: Plan, seen: Wiring }

const devices: List<Text> = ["s", "t", "a", "b", "c", "d"]

pub fn random_row(seed: Int) -> Row {
  var rng = random.new(seed)
  names = devices[..3 + rng.below(4)]
  ports = names.flat_map(device => List.filled_by(5, n => Port { device, name: "{n + 1}" }))

  var planned = Wiring()
  for _ in 0..3 + rng.below(12) {
    lay(edit planned, ports[rng.below(ports.size)], ports[rng.below(ports.size)])
  }

  // Each mistake swaps whatever is in two ports, and either of them may be empty.
  var places = copy ports
  for _ in 0..1 + rng.below(5) {
    one = rng.below(ports.size)
    places.swap(
      one,
      if rng.below(3) == 0 { rng.below(ports.size) } else { one / 5 * 5 + rng.below(5) },
    )
  }

  place_of = Map.of(List.filled_by(ports.size, at => (ports[at], places[at])), entry => entry)
  var seen = Wiring()
  for cable in planned.cables {
    if rng.below(8) > 0 { lay(edit seen, place_of[cable.a], place_of[cable.b]) }
  }

  lay(edit seen, ports[rng.below(ports.size)], ports[rng.below(ports.size)])
  scarcity = 1 + rng.below(6)
  plan = Plan {
    wiring: planned,
    core: devices[..1 + rng.below(2)],
    spares: Set.of(ports.filter(_ => rng.below(scarcity) == 0)),
    equivalents: [Set.of(ports.filter(_ => rng.below(3) == 0))],
  }

  Row { plan, seen }
}

// The same row, with some of its devices listed as hosts, and some of its ports made management
// ports. A few devices have little else, as a power strip does.
fn mixed_row(seed: Int, kinds: [Text] = ["Mgmt"]) -> Row {
  Row { plan, seen } = random_row(seed)
  var rng = random.new(-1 - seed)
  hosts = devices.filter(name => not plan.core.has(name) and rng.below(3) == 0)
  var renamed = Map<Port, Port>()
  for at, device in devices {
    eighths = [0, 1, 1, 2, 7][rng.below(5)]
    for number in 1..=5 {
      kind = if rng.below(8) < eighths { kinds[(seed + at + number) % kinds.size] } else { "" }
      renamed[Port { device, name: "{number}" }] = Port { device, name: "{kind}{number}" }
    }
  }

  mixed = Plan {
    wiring: relaid(plan.wiring, renamed),
    core: plan.core,
    hosts: Set.of(hosts),
    spares: Set.of(plan.spares.map(end => renamed[end])),
    equivalents: plan.equivalents.map(group => Set.of(group.map(end => renamed[end]))),
  }

  Row { plan: mixed, seen: relaid(seen, renamed) }
}

const listed_kind = "em"

// The same row, with management ports of every spelling, and some that only look like them. The
// plan lists most of those of one kind. Any device may be listed as a management switch too.
fn managed_row(seed: Int) -> Row {
  kinds: List<Text> = [
    "Mgmt",
    "fxp",
    listed_kind,
    "me",
    "mgmteth",
    "bmc",
    listed_kind,
    "ipmi",
    "ilo",
    "idrac",
    "mem",
  ]

  var row = mixed_row(seed, kinds), rng = random.new(seed + 2_000_000)
  for device in devices {
    for number in 1..=5 {
      if rng.below(4) > 0 {
        row.plan.management_ports.add(Port { device, name: "{listed_kind}{number}" })
      }
    }
  }

  row.plan.management_switches = Set.of(devices.filter(_ => rng.below(3) == 0))
  row
}

fn relaid(wiring: Wiring, renamed: Map<Port, Port>) -> Wiring {
  var next = Wiring()
  for cable in wiring.cables { lay(edit next, renamed[cable.a], renamed[cable.b]) }
  next
}

// Negative numbers give managed rows. Of the rest, even numbers give rows of switches alone, and
// odd numbers give mixed rows.
pub fn any_row(number: Int) -> Row {
  if number < 0 { return managed_row(-number) }
  if number % 2 == 0 { random_row(number / 2) } else { mixed_row(number / 2) }
}

// The same row in racks, ready to be pasted. A plan can name only a device that has a cable or a
// rack, so only some of those with cables are left out of the racks.
pub fn racked_row(number: Int) -> Row {
  var row = any_row(number), rng = random.new(number + 1_000_000)
  for device in devices {
    is_cabled = row.plan.wiring.cables.any(it => it.a.device == device or it.b.device == device)
    if not is_cabled or rng.below(3) > 0 { row.plan.racks[device] = "R{rng.below(2)}" }
  }

  row
}

// The same row, with each device named for its role, so that a pattern can pick out each role.
pub fn row_named_by_role(number: Int) -> Row {
  Row { plan, seen } = any_row(number)
  var renamed = Map<Port, Port>()
  for cable in plan.wiring.cables + seen.cables {
    for end in [cable.a, cable.b] {
      renamed[end] = Port { ..end, device: role_name(plan, end.device) }
    }
  }

  named = Plan {
    wiring: relaid(plan.wiring, renamed),
    core: plan.core.map(name => role_name(plan, name)) + ["spine-z"],
    hosts: Set.of(plan.hosts.map(name => role_name(plan, name)) + ["srv-z"]),
    management_switches: Set.of(
      plan.management_switches.map(name => role_name(plan, name)) + ["z-oob"]
    ),
    management_ports: Set.of(renamed.values().filter(end => end.name.starts_with(listed_kind))),
    racks: Map.of(["spine-z", "srv-z", "z-oob"], name => (Text(name), Text("Z"))),
  }

  Row { plan: named, seen: relaid(seen, renamed) }
}

fn role_name(plan: Plan, name: Str) -> Text {
  ending = if plan.management_switches.has(name) { "{name}-oob" } else { name }
  if plan.core.has(name) { return "spine-{ending}" }
  if plan.hosts.has(name) { "srv-{ending}" } else { "leaf-{ending}" }
}

// The same row, as the tables of a few of its devices show it. A few more links are typed in.
pub data Glimpse {
  row: Row,
  tabled: Set<Text>,
  unchecked: List<Cable> = [],
  unaccounted: List<Cable> = [],
}

pub fn glimpse_of(number: Int) -> Glimpse {
  Row { plan, seen: whole } = racked_row(number)
  var rng = random.new(number + 3_000_000), seen = Wiring()

  // A link to the core leaves little that's not known, so those are rarer.
  var tabled = Set.of([devices[2 + rng.below(2)]])
  if rng.below(3) == 0 { tabled.add(devices[rng.below(devices.size)]) }
  for cable in whole.cables {
    ends = [cable.a.device, cable.b.device]
    is_typed = rng.below(8) < if ends.any(it => plan.core.has(it)) { 1 } else { 5 }
    if is_typed or ends.any(it => tabled.has(it)) { lay(edit seen, cable.a, cable.b) }
  }

  filled = seen.cables.flat_map(cable => [cable.a, cable.b])
  untabled =
    plan.wiring.cables.filter(it => not tabled.has(it.a.device) and not tabled.has(it.b.device))
  unchecked = untabled.filter(it => not filled.has(it.a) and not filled.has(it.b))
  unaccounted = untabled.filter(it => filled.count(end => it.has(end)) == 1)
  Glimpse { row: Row { plan, seen }, tabled, unchecked, unaccounted }
}

pub fn Glimpse.report_text(self) -> Text {
  typed =
    @row.seen.cables.filter(it => not @tabled.has(it.a.device) and not @tabled.has(it.b.device))
  var text = typed.map(cable => "{cable.label()}\n").join("")
  for device in @tabled {
    text.add("admin@{device}> show lldp neighbors\n")
    for (near, far) in @row.seen.cables.flat_map(it => [(it.a, it.b), (it.b, it.a)]) {
      if near.device == device { text.add("{near.name} - 10.0.0.1 {far.name} {far.device}\n") }
    }
  }

  text
}

// Every choice of these cables.
pub fn choices_of(cables: [Cable]) -> List<List<Cable>> {
  first = cables.first() else return [[]]
  choices_of(cables[1..]).flat_map(rest => [rest, rest + [first]])
}

pub fn Row.with_planned(self, planned: Set<Text>) -> Row {
  var row = copy self
  for device in planned { row.plan.racks[device] = "Z" }
  row
}

// A pattern has to match something in the plan, so there's an idle device of each role.
pub fn Row.plan_text_by_patterns(self) -> Text {
  managed = "management: *-oob *:{listed_kind}1-5"
  racked = @plan.racks.keys().join(" ")
  "core: spine-*\nhost: srv-*\n{managed}\nrack Z: {racked}\n{listed(@plan.wiring)}"
}

pub fn Row.plan_text(self) -> Text {
  var text = "core: {@plan.core.join(" ")}\nhost: {@plan.hosts.keys().join(" ")}\n"
  for device, rack in @plan.racks { text.add("rack {rack}: {device}\n") }
  text.add("spare: {spelled(@plan.spares)}\n")
  text.add("management: {@plan.management_switches.keys().join(" ")}\n")
  text.add("management: {spelled(@plan.management_ports)}\n")
  for group in @plan.equivalents { text.add("equivalent: {spelled(group)}\n") }
  text + listed(@plan.wiring)
}

pub fn Row.report_text(self) -> Text { listed(@seen) }

fn spelled(ports: Set<Port>) -> Text { ports.map(end => "{end.device}:{end.name}").join(" ") }

fn listed(wiring: Wiring) -> Text {
  wiring.cables.map(it => "{it.b.device},{it.b.name},{it.a.device},{it.a.name}").join("\n")
}

fn lay(edit wiring: Wiring, one: Port, other: Port) {
  if Cable.between(one, other) is some(cable) { _ = wiring.add(cable) }
}

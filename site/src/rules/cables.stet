// Ports, the cables between them, and a set of cables that could really be plugged in.
import json { Json }

// A device is anything that takes a cable, such as a switch, a server or a power strip.
pub data Port { device: Text, name: Text }
pub Port is Ordered

// The steps that jobs have saved call every device a switch.
pub Port is Json { device as "switch" }

pub fn Port.label(self) -> Text { "{@device}:{@name}" }

// These are as the reader spells them.
pub fn Port.has_management_name(self) -> Bool {
  first_digit = @name.bytes.find_where(byte => byte.is_digit()) else return false
  @name[..first_digit] is "Mgmt" | "fxp" | "me" | "mgmteth" | "bmc" | "ipmi" | "ilo" | "idrac"
}

// `listed` are the ports that the plan calls management ports, whatever their names.
pub fn Port.is_management(self, listed: Set<Port>) -> Bool {
  @has_management_name() or listed.has(self)
}

// A cable has no direction. Its ends are kept in order, so that it has only one spelling.
pub data Cable { a: Port, b: Port } where a < b
pub Cable is Json

// Returns none for a cable from a port to itself.
pub fn Cable.between(one: Port, other: Port) -> Cable? {
  if one < other { return Cable { a: one, b: other } }
  if other < one { return Cable { a: other, b: one } }
  none
}

pub fn Cable.has(self, end: Port) -> Bool { @a == end or @b == end }

pub fn Cable.other_end(self, end: Port) -> Port {
  if @a == end { @b } else { @a }
}

pub fn Cable.label(self) -> Text { "{@a.label()} {@b.label()}" }

pub fn ports_of(cables: [Cable]) -> List<Port> { cables.flat_map(cable => [cable.a, cable.b]) }

pub fn devices_of(cables: [Cable]) -> Set<Text> {
  Set.of(cables.flat_map(cable => [cable.a.device, cable.b.device]))
}

pub type Wiring { pub readonly cables: List<Cable>, by_port: Map<Port, Cable> }
  // No port holds two cables.
  claim every end: Port {
    @cables.count(cable => cable.has(end)) == if @by_port.has(end) { 1 } else { 0 }
  }
  claim every end, cable in @by_port { cable.has(end) and @cables.has(cable) }
  claim every cable: Cable { @cables.count_of(cable) <= 1 }

pub fn Wiring.new() -> Wiring { Wiring { cables: [], by_port: Map() } }

pub fn Wiring.cable_in(self, end: Port) -> read Cable? { @by_port.get(end) }

pub fn Wiring.devices(self) -> Set<Text> { devices_of(@cables) }

pub fn Wiring.has(self, cable: Cable) -> Bool {
  claim result == @cables.has(cable)

  @by_port.get(cable.a) == cable
}

// Returns false, and adds nothing, if either port is taken.
pub fn Wiring.add(edit self, cable: Cable) -> Bool {
  claim result == every other in old @cables { not other.has(cable.a) and not other.has(cable.b) }
  claim @cables == if result { old @cables + [cable] } else { old @cables }

  if @by_port.has(cable.a) or @by_port.has(cable.b) { return false }
  @cables.push(cable)
  @by_port[cable.a] = cable
  @by_port[cable.b] = cable
  true
}

pub fn Wiring.without(self, left_out: [Cable]) -> Wiring {
  claim every cable: Cable {
    result.cables.has(cable) == (@cables.has(cable) and not left_out.has(cable))
  }

  gone = Set.of(left_out)
  var kept = Wiring()
  for at, cable in @cables {
    invariant every other: Cable {
      kept.cables.has(other) == (@cables[..at].has(other) and not gone.has(other))
    }

    prove every other in @cables {
      other == cable or not (other.has(cable.a) or other.has(cable.b))
    }

    if not gone.has(cable) { _ = kept.add(cable) }
  }

  kept
}

// Which cables the picture of the row shows, and how.
import ../compare/findings { Finding, Kind }
import ../compare/wording { kind_of_change }
import ../rules/cables { Cable, Port }
import ../rules/reach { connected_switches }
import ./layout { Rack }

// An `absent` cable is in the plan, but isn't plugged in.
pub type Presence = present | absent | temporary

// A cable that's as it should be has no kind.
pub data Wire { cable: Cable, presence: Presence, kind: Kind? = none, is_lit: Bool = false }

pub data Scene { wires: List<Wire>, connected: Set<Text>, loose: List<Port> = [] }

// Draws `links`, and whatever the open findings still lack. Cables in `lit` stand out.
pub fn Scene.new(core: [Text], links: [Cable], open: [Finding], lit: [Cable]) -> Scene {
  var wires = Map.of(links, cable => (cable, Wire { cable, presence: :present }))
  for finding in open {
    for change in finding.changes {
      kind = kind_of_change(finding, change)
      if change.seen() is some(cable) and wires.has(cable) { wires[cable].kind = kind }
      if change.planned() is some(cable) and not wires.has(cable) {
        wires[cable] = Wire { cable, presence: :absent, kind }
      }
    }
  }

  for cable in lit {
    if edit wires.get(cable) is some(wire) { wire.is_lit = true }
  }

  // What matters most is drawn last, on top.
  Scene {
    wires: wires.values().sorted_by(it => (it.is_lit, it.kind is not none, it.presence != :absent)),
    connected: connected_switches(core, links),
  }
}

pub table Health | label: Str {
  up             | "connected"
  partial        | "partly cut off"
  down           | "cut off"
}

pub fn Scene.health_of(self, rack: Rack) -> Health {
  up = rack.switches.count(switch => @connected.has(switch.name))
  if up == rack.switches.size { :up } else if up > 0 { :partial } else { :down }
}

// The wire that colors each port: the one that's in it, or else the one that should be.
pub fn Scene.by_port(self) -> Map<Port, Wire> {
  ranked = @wires.sorted_by(wire => (wire.presence != :absent))
  Map.of(ranked.flat_map(wire => [(wire.cable.a, wire), (wire.cable.b, wire)]), entry => entry)
}

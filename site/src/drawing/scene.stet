// Which cables the picture of the row shows, and how.
import ../compare/findings { Finding, Kind }
import ../compare/wording { kind_of_change }
import ../job/progress { stage_after }
import ../repair/work { Work }
import ../rules/cables { Cable, Port }
import ../rules/reach { connected_devices }
import ../rules/risks { not_known }
import ../rules/roles { Roles }
import ../rules/steps { Step }
import ./layout { Rack }

// An `absent` cable is in the plan, but isn't plugged in. A `proposed` one is about to be
// `temporary`.
pub type Presence = present | absent | temporary | proposed | unchecked

// A cable that's as it should be has no kind.
pub data Wire { cable: Cable, presence: Presence, kind: Kind? = none, is_lit: Bool = false }

pub data Scene {
  wires: List<Wire>,
  connected: Set<Text>,
  not_known: Set<Text>,
  loose: List<Port> = [],
  next_step: Step? = none,
}

// Draws `links`, and whatever the open findings still lack. Cables in `lit` stand out.
pub fn Scene.new(
  roles: Roles,
  links: [Cable],
  unchecked: [Cable],
  open: [Finding],
  lit: [Cable],
) -> Scene {
  var wires = Map.of(links, cable => (cable, Wire { cable, presence: :present }))
  for cable in unchecked { wires[cable] = Wire { cable, presence: :unchecked } }
  for finding in open {
    for change in finding.changes {
      kind = kind_of_change(finding, change)
      if change.seen() is some(cable) and wires.has(cable) { wires[cable].kind = kind }
      if change.planned() is some(cable) and not wires.has(cable) {
        wires[cable] = Wire { cable, presence: :absent, kind }
      }
    }
  }

  for cable in lit {
    if edit wires.get(cable) is some(wire) { wire.is_lit = true }
  }

  // What matters most is drawn last, on top.
  Scene {
    wires: wires.values()
      .sorted_by(it => (it.is_lit, it.kind is not none, it.presence is not :absent | :unchecked)),
    connected: connected_devices(roles, links),
    not_known: not_known(roles, links, unchecked),
  }
}

// The row after `done` steps, with the next step's cable lit.
pub fn Scene.partway(work: Work, done: Size, open: [Finding]) -> Scene {
  stage = stage_after(work.sequence.start, work.sequence.steps[..done])
  next = work.chores.get(done)
  lit = [next?.step.cable].filter_map(cable => cable)
  var scene = Scene(work.sequence.roles, stage.links, work.sequence.unchecked, open, lit)
  scene.loose = stage.loose
  scene.next_step = next?.step

  temporary = work.chores[..done].filter(it => it.is_temporary).map(it => it.step.cable)
  for edit wire in scene.wires {
    if temporary.has(wire.cable) { wire.presence = :temporary }
  }

  if next is some(chore) and chore.is_temporary and chore.step.verb == :plug {
    scene.wires.retain(wire => wire.cable != chore.step.cable)
    scene.wires.push(Wire { cable: chore.step.cable, presence: :proposed, is_lit: true })
  }

  scene
}

pub table Health | label: Str {
  up             | "connected"
  partial        | "partly cut off"
  down           | "cut off"
  partly_unsure  | "partly not known"
  unsure         | "not known"
}

pub fn Scene.health_of(self, rack: Rack) -> Health {
  up = rack.devices.count(device => @connected.has(device.name))
  unsure = rack.devices.count(device => @not_known.has(device.name))
  if up == rack.devices.size { return :up }
  if up + unsure == 0 { return :down }
  if up + unsure < rack.devices.size { :partial } else if up > 0 { :partly_unsure } else { :unsure }
}

pub fn Scene.health_of_device(self, name: Str) -> Health {
  if @connected.has(name) { :up } else if @not_known.has(name) { :unsure } else { :down }
}

// The wire that colors each port: the one that's in it, or else the one that should be.
pub fn Scene.by_port(self) -> Map<Port, Wire> {
  ranked = @wires.sorted_by(wire => wire.presence != :absent)
  var found = Map.of(ranked.flat_map(it => [(it.cable.a, it), (it.cable.b, it)]), entry => entry)
  for end in @loose {
    if edit found.get(end) is some(wire) { wire.presence = :present }
  }

  found
}

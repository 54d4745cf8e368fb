// Tells from one device's own cables that a repair can't be made safely, without trying it. A
// mistake here could put a repair off, but couldn't make a step unsafe.
import ../compare/findings { Finding }
import ../rules/cables { Cable, Port, devices_of }
import ../rules/reach { connected_devices }
import ../rules/roles { Roles }
import ../rules/sequence { Sequence }
import ../rules/steps { Step }
import ./agenda { Agenda }

// `agenda` has the repair's steps, and those of any that are made with it.
pub fn is_dead_end(finding: Finding, row: Sequence, agenda: Agenda, spares: [Port]) -> Bool {
  taken_out = finding.seen()
  devices_of(taken_out).any(device => {
    feeds = row.links.filter(link => could_feed(link, device, row.roles))
    not row.roles.core.has(device)
      and feeds.all(link => taken_out.has(link))
      and not can_take_extra_cable(device, row.roles, spares)
      and not can_hand_over(device, feeds, row.roles, agenda, spares)
      and could_depend_on_links(device, row)
  })
}

// Whether a device could be connected without any unchecked cable of its own.
fn could_depend_on_links(device: Str, row: Sequence) -> Bool {
  if row.connected.has(device) { return true }
  others = row.unchecked.filter(it => it.a.device != device and it.b.device != device)
  not others.is_empty() and connected_devices(row.roles, row.links + others).has(device)
}

fn can_take_extra_cable(device: Str, roles: Roles, spares: [Port]) -> Bool {
  spares.any(spare => spare.device == device and roles.can_be_fed(spare)) and spares.any(spare => {
    spare.device != device and roles.can_feed(spare) and roles.passes_on(spare.device, device)
  })
}

// Whether another cable could connect a device while one of its `feeds` is still in.
fn can_hand_over(
  device: Str,
  feeds: [Cable],
  roles: Roles,
  agenda: Agenda,
  spares: [Port],
) -> Bool {
  plugs = agenda.plugs
    .filter(chore => chore.step.cable.a.device == device or chore.step.cable.b.device == device)
    .map(chore => chore.step)
  lasting = plugs.filter(plug => could_feed(plug.cable, device, roles))
  is_direct =
    lasting.any(plug => feeds.any(it => not it.has(plug.near()) and not it.has(plug.far())))

  // A parked end has to be moved again, so it's no help unless there's a second cable.
  parked = plugs.filter(plug => can_park(plug, spares) and feeds.any(it => not it.has(plug.far())))
  is_direct or (not parked.is_empty() and Set.of(parked + lasting).size > 1)
}

fn could_feed(cable: Cable, device: Str, roles: Roles) -> Bool {
  (cable.a.device == device and roles.can_link(cable.b, cable.a))
    or (cable.b.device == device and roles.can_link(cable.a, cable.b))
}

fn can_park(plug: Step, spares: [Port]) -> Bool {
  plug.ends != :both and spares.any(spare => spare.device == plug.near().device)
}

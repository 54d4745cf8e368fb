// Finds a temporary link that keeps devices connected while their only path is unplugged.
import ../rules/cables { Cable, Port }
import ../rules/reach { connected_devices }
import ../rules/roles { Roles }
import ../rules/sequence { Sequence, apply }
import ../rules/steps { Step }
import ./agenda { Agenda, Chore, handles_only }

// Whether a repair may have a temporary link, and which kind is tried first.
pub type Way = directly | parking | extra_cable

pub data Means { spares: List<Port>, way: Way }

// What an unplug would cut off. A temporary link has to cross from its inner side to its outer.
data Gap { staying: Set<Text>, cuts_off_switch: Bool, cuts_off_data_switch: Bool }

fn Gap.new(row: Sequence, step: Step) -> Gap {
  staying = connected_devices(row.roles, apply(row.links, step))
  switches = row.connected.filter(name => not staying.has(name) and not row.roles.hosts.has(name))
  Gap {
    staying,
    cuts_off_switch: not switches.is_empty(),
    cuts_off_data_switch: not row.roles.management_switches.has_all(switches),
  }
}

// A link to a host saves that host alone, which isn't enough if its switch would go down too. Nor
// does one to a management switch save the switch that it hangs from.
fn Gap.is_outer(self, roles: Roles, end: Port) -> Bool {
  is_enough = not (@cuts_off_switch and roles.hosts.has(end.device))
    and not (@cuts_off_data_switch and roles.management_switches.has(end.device))
  not @staying.has(end.device) and roles.can_be_fed(end) and is_enough
}

fn Gap.is_bridged(self, roles: Roles, inner: Port, outer: Port) -> Bool {
  @staying.has(inner.device) and @is_outer(roles, outer) and roles.can_link(inner, outer)
}

fn Gap.is_crossed_by(self, roles: Roles, one: Port, other: Port) -> Bool {
  @is_bridged(roles, one, other) or @is_bridged(roles, other, one)
}

// Gives the step that makes the link. It's counted as part of the repair that will undo it.
pub fn find_detour(row: Sequence, agenda: Agenda, blocked: Chore, means: Means) -> Chore? {
  claim if result is some(chore) {
    chore.is_temporary
      and chore.step.verb == :plug
      and handles_only(chore.step, means.spares)
      and (chore.repair == blocked.repair or agenda.plugs.any(it => it.repair == chore.repair))
  }

  if means.way == :directly { return none }
  free = means.spares.filter(spare => not row.filled.has(spare) and row.connected.has(spare.device))
  if free.is_empty() { return none }

  gap = Gap(row, blocked.step)
  if means.way == :parking and parked(row, agenda, free, gap) is some(chore) { return chore }
  extra_cable(row, blocked, free, gap)
}

// An end that's hanging can wait in a spare port of the device that it's going to. That takes one
// spare port, and no extra cable.
fn parked(row: Sequence, agenda: Agenda, free: [Port], gap: Gap) -> Chore? {
  for chore in agenda.plugs {
    (target, far) = (chore.step.near(), chore.step.far())
    if chore.step.ends == :both or not row.connected.has(far.device) { continue }
    spare = free.first_where(
      it => it.device == target.device and gap.is_crossed_by(row.roles, it, far)
    ) else continue
    if not row.is_loose(far) { continue }

    step = Step.one_end(:plug, try Cable.between(spare, far), spare)
    return Chore { repair: chore.repair, step, is_temporary: true }
  }

  none
}

// The best place for an extra cable is beside the one that it stands in for, and then the core.
fn extra_cable(row: Sequence, blocked: Chore, free: [Port], gap: Gap) -> Chore? {
  beside = [blocked.step.cable.a.device, blocked.step.cable.b.device]
  best_first = free.sorted_by(it => (not beside.has(it.device), not row.roles.core.has(it.device)))
  outer = try best_first.first_where(spare => gap.is_outer(row.roles, spare))
  inner = try best_first.first_where(spare => gap.is_bridged(row.roles, spare, outer))
  step = Step.whole(:plug, try Cable.between(inner, outer))
  Chore { repair: blocked.repair, step, is_temporary: true }
}

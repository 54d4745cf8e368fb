// Finds a temporary link that keeps switches connected while their only path is unplugged.
import ../rules/cables { Cable, Port }
import ../rules/reach { connected_switches }
import ../rules/sequence { Sequence, apply }
import ../rules/steps { Step }
import ./agenda { Agenda, Chore }

// What a temporary link may be made with.
pub data Means { spares: List<Port> = [], may_park: Bool = false }

// Gives the step that makes the link. It's counted as part of the repair that will undo it.
pub fn find_detour(row: Sequence, agenda: Agenda, blocked: Chore, means: Means) -> Chore? {
  free = means.spares.filter(spare => not row.filled.has(spare) and row.connected.has(spare.switch))
  if free.is_empty() { return none }

  staying = connected_switches(row.roles, apply(row.links, blocked.step))
  if means.may_park and parked(row, agenda, free, staying) is some(chore) { return chore }
  extra_cable(row, blocked, free, staying)
}

// An end that's hanging can wait in a spare port of the switch that it's going to. That takes one
// spare port, and no extra cable.
fn parked(row: Sequence, agenda: Agenda, free: [Port], staying: Set<Text>) -> Chore? {
  for chore in agenda.plugs {
    (target, far) = (chore.step.near(), chore.step.far())
    if chore.step.ends == :both or not row.connected.has(far.switch) { continue }
    if staying.has(target.switch) == staying.has(far.switch) or not row.is_loose(far) { continue }

    spare = free.first_where(it => it.switch == target.switch) else continue
    step = Step.one_end(:plug, try Cable.between(spare, far), spare)
    return Chore { repair: chore.repair, step, is_temporary: true }
  }

  none
}

// The best place for an extra cable is beside the one that it stands in for, and then the core.
fn extra_cable(row: Sequence, blocked: Chore, free: [Port], staying: Set<Text>) -> Chore? {
  beside = [blocked.step.cable.a.switch, blocked.step.cable.b.switch]
  best_first = free.sorted_by(it => (not beside.has(it.switch), not row.roles.core.has(it.switch)))
  inner = try best_first.first_where(spare => staying.has(spare.switch))
  outer = try best_first.first_where(spare => not staying.has(spare.switch))
  step = Step.whole(:plug, try Cable.between(inner, outer))
  Chore { repair: blocked.repair, step, is_temporary: true }
}

// A checklist in the making. Every step goes through `Sequence.take_step`, so a mistake here could
// miss a safe order, but couldn't produce an unsafe one.
import ../rules/cables { Cable, Port, Wiring }
import ../rules/roles { Roles }
import ../rules/sequence { Sequence }
import ../rules/spots { Spot, net_effect }
import ./agenda { Agenda, Chore, handles_only }
import ./detours { Means, find_detour }

// `chores` says which repair each of the sequence's steps is for.
pub type Work { pub readonly sequence: Sequence, pub readonly chores: List<Chore> }
  claim @chores.map(chore => chore.step) == @sequence.steps

pub fn Work.new(roles: Roles, seen: Wiring, unchecked: [Cable] = []) -> Work {
  Work { sequence: Sequence(roles, seen, unchecked), chores: [] }
}

pub spec fn Work.begins_like(self, other: Work) -> Bool {
  @sequence.start == other.sequence.start
    and identical(@sequence.roles, other.sequence.roles)
    and @sequence.unchecked == other.sequence.unchecked
}

// Whether a chore is on the agenda, or is a temporary link for a repair that is.
pub spec fn is_allowed(chore: Chore, agenda: Agenda, spares: [Port]) -> Bool {
  agenda.has(chore)
    or (chore.is_temporary
      and handles_only(chore.step, spares)
      and any other: Chore { agenda.has(other) and other.repair == chore.repair })
}

// Working through an agenda never changes what's done and what's owed add up to. So once it's
// empty, all of it has been done, and each temporary link has been undone.
pub spec fn Work.follows(
  self,
  left: Agenda,
  earlier: Work,
  agenda: Agenda,
  spares: [Port],
) -> Bool {
  @begins_like(earlier)
    and every spot: Spot {
      net_effect(@sequence.steps, spot) + left.owed(spot)
        == net_effect(earlier.sequence.steps, spot) + agenda.owed(spot)
    }
    and every chore in @chores {
      earlier.chores.has(chore) or is_allowed(chore, agenda, spares)
    }
    and every chore: Chore {
      if left.has(chore) { is_allowed(chore, agenda, spares) }
    }
}

pub fn Work.take_chore(edit self, chore: Chore, edit agenda: Agenda) -> Bool {
  claim if result {
    (old agenda).has(chore) and @chores == old @chores + [chore]
  } else {
    identical(self, old self) and agenda == old agenda
  }

  claim @begins_like(old self)
  claim every spot: Spot {
    net_effect(@sequence.steps, spot) + agenda.owed(spot)
      == net_effect(old @sequence.steps, spot) + (old agenda).owed(spot)
  }

  claim every other: Chore {
    if agenda.has(other) { (old agenda).has(other) }
  }

  if not agenda.has(chore) or not @sequence.take_step(chore.step) { return false }
  @chores.push(chore)
  agenda.cross_off(chore)
  true
}

// Takes the steps of an earlier checklist again. Stops at one that isn't safe, or isn't called for.
pub fn Work.retake(edit self, earlier: [Chore], edit agenda: Agenda, spares: [Port]) -> Bool {
  claim @follows(agenda, old self, old agenda, spares)

  for chore in earlier {
    invariant @follows(agenda, old self, old agenda, spares)

    if chore.is_temporary and chore.step.verb == :plug {
      step = chore.step
      has_spares = spares.has(step.near()) and (step.ends != :both or spares.has(step.far()))
      is_needed = agenda.plugs.any(it => it.repair == chore.repair)
        or agenda.unplugs.any(it => it.repair == chore.repair)
      if not has_spares or not is_needed { return false }
      prove is_allowed(chore, old agenda, spares) and is_allowed(chore.undone(), old agenda, spares)
      agenda.add_temporary_link(chore)
    }

    if not @take_chore(chore, edit agenda) { return false }
  }

  true
}

// Does as much of the agenda as it safely can, and leaves the rest in it.
pub fn Work.carry_out(edit self, edit agenda: Agenda, means: Means) {
  claim @follows(agenda, old self, old agenda, means.spares)

  // A cable between devices that are cut off is free to move, but only until they're connected.
  for chore in copy agenda.unplugs {
    if @sequence.connected_ends(chore.step.cable) == 0 { _ = @take_chore(chore, edit agenda) }
  }

  while @advance(edit agenda, means) {
    invariant @follows(agenda, old self, old agenda, means.spares)
  }
}

fn Work.advance(edit self, edit agenda: Agenda, means: Means) -> Bool {
  claim @follows(agenda, old self, old agenda, means.spares)

  if agenda.ready_plug() is some(chore) { return @take_chore(chore, edit agenda) }
  for rank in agenda.ranked_unplugs() {
    invariant identical(self, old self) and agenda == old agenda

    for chore in rank {
      if @take_chore(chore, edit agenda) { return true }
    }

    // A temporary link never gets another to stand in for it, or this could go on forever.
    for chore in rank.filter(it => not it.is_temporary) {
      detour = find_detour(@sequence, agenda, chore, means) else continue
      agenda.add_temporary_link(detour)
      return @take_chore(detour, edit agenda) and @take_chore(chore, edit agenda)
    }
  }

  false
}

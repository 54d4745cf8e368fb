// A checklist in the making. Every step goes through `Sequence.take_step`, so a mistake here could
// miss a safe order, but couldn't produce an unsafe one.
import ../rules/cables { Wiring }
import ../rules/roles { Roles }
import ../rules/sequence { Sequence }
import ../rules/steps { Step }
import ./agenda { Agenda, Chore }
import ./detours { Means, find_detour }

// `chores` says which repair each of the sequence's steps is for.
pub type Work { pub readonly sequence: Sequence, pub readonly chores: List<Chore> }
  claim @chores.map(chore => chore.step) == @sequence.steps

pub fn Work.new(roles: Roles, seen: Wiring) -> Work {
  Work { sequence: Sequence(roles, seen), chores: [] }
}

pub spec fn Work.begins_like(self, other: Work) -> Bool {
  @sequence.start == other.sequence.start and identical(@sequence.roles, other.sequence.roles)
}

pub fn Work.take_chore(edit self, chore: Chore, edit agenda: Agenda) -> Bool {
  if not @sequence.take_step(chore.step) { return false }
  @chores.push(chore)
  agenda.cross_off(chore)
  true
}

// Does as much of the agenda as it safely can, and leaves the rest in it.
pub fn Work.carry_out(edit self, edit agenda: Agenda, means: Means) {
  claim @begins_like(old self)

  // A cable between switches that are cut off is free to move, but only until they're connected.
  for chore in copy agenda.unplugs {
    if @sequence.connected_ends(chore.step.cable) == 0 { _ = @take_chore(chore, edit agenda) }
  }

  while @advance(edit agenda, means) {}
}

fn Work.advance(edit self, edit agenda: Agenda, means: Means) -> Bool {
  if agenda.ready_plug() is some(chore) { return @take_chore(chore, edit agenda) }
  for rank in agenda.ranked_unplugs() {
    for chore in rank {
      if @take_chore(chore, edit agenda) { return true }
    }

    // A temporary link never gets another to stand in for it, or this could go on forever.
    for chore in rank.filter(it => not it.is_temporary) {
      detour = find_detour(@sequence, agenda, chore, means) else continue
      agenda.unplugs.push(Chore { ..detour, step: Step { ..detour.step, verb: :unplug } })
      return @take_chore(detour, edit agenda) and @take_chore(chore, edit agenda)
    }
  }

  false
}

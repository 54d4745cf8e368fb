// Puts the repairs in a safe order, and sets aside those for which it finds none.
import ../compare/findings { Finding }
import ../rules/cables { Port }
import ../rules/sequence { Sequence }
import ../rules/spots { Spot, net_effect }
import ./agenda { Agenda, Chore, calls_for, handles_only }
import ./dead_ends { is_dead_end }
import ./detours { Means }
import ./work { Work }

const most_openings = 4

pub spec fn are_places(chosen: [Size], repairs: [Finding]) -> Bool {
  every repair in chosen { repair < repairs.size }
}

pub spec fn effect_of_all(chosen: [Size], repairs: [Finding], spot: Spot) -> Int {
  chosen.sum(repair => if repair < repairs.size { repairs[repair].effect(spot) } else { 0 })
}

// Each step is one that its repair needs, or else it handles only spare ports.
pub spec fn serves(chore: Chore, repairs: [Finding], spares: [Port]) -> Bool {
  chore.repair < repairs.size
    and if chore.is_temporary {
      handles_only(chore.step, spares)
    } else {
      calls_for(repairs[chore.repair], chore.step)
    }
}

// The steps so far, and the repairs that are pending, add up to all of the repairs.
pub spec fn is_on_track(work: Work, repairs: [Finding], pending: [Size], spares: [Port]) -> Bool {
  are_places(pending, repairs)
    and every repair: Size { pending.count_of(repair) <= 1 }
    and every spot: Spot {
      net_effect(work.sequence.steps, spot) + effect_of_all(pending, repairs, spot)
        == repairs.sum(it => it.effect(spot))
    }
    and every chore in work.chores {
      serves(chore, repairs, spares) and not pending.has(chore.repair)
    }
}

// Makes the repairs that it can, and returns the positions of the others. It begins with the `kept`
// steps, provided that they're safe and make whole repairs.
pub fn make_repairs(
  edit work: Work,
  repairs: [Finding],
  spares: [Port],
  kept: [Chore] = [],
) -> List<Size> {
  proved require work.chores.is_empty()
  claim is_on_track(work, repairs, result, spares) and work.begins_like(old work)

  var pending = first_order(repairs, work.sequence)
  if not kept.is_empty() { make_kept(edit work, repairs, edit pending, spares, kept) }

  // One repair can give a rack the second uplink that another needs. So after any success, the
  // simplest way is tried again first.
  while make_any(edit work, repairs, edit pending, spares) {
    invariant is_on_track(work, repairs, pending, spares) and work.begins_like(old work)
  }

  pending.sorted()
}

fn make_kept(
  edit work: Work,
  repairs: [Finding],
  edit pending: List<Size>,
  spares: [Port],
  kept: [Chore],
) {
  proved require is_on_track(work, repairs, pending, spares)
  claim is_on_track(work, repairs, pending, spares) and work.begins_like(old work)

  begun = Set.of(kept.map(chore => chore.repair))
  group = pending.filter(repair => begun.has(repair))
  var agenda = agenda_for(repairs, group), trial = copy work
  if trial.retake(kept, edit agenda, spares) and agenda.is_empty() {
    work = trial
    pending.retain(repair => not begun.has(repair))
  }
}

// Makes some of the pending repairs, in the simplest way that works for any.
fn make_any(edit work: Work, repairs: [Finding], edit pending: List<Size>, spares: [Port]) -> Bool {
  proved require is_on_track(work, repairs, pending, spares)
  claim is_on_track(work, repairs, pending, spares) and work.begins_like(old work)

  // Parking is less work than an extra cable, but a parked cable may become one that can't be
  // unplugged in its turn.
  by_extra_cable = Means { spares, way: :extra_cable }
  one_by_one(edit work, repairs, edit pending, Means { spares, way: :directly })
    or one_by_one(edit work, repairs, edit pending, Means { spares, way: :parking })
    or one_by_one(edit work, repairs, edit pending, by_extra_cable)
    or together(edit work, repairs, edit pending, by_extra_cable)
}

// Repairs at devices that are cut off go first, before another repair connects them.
fn first_order(repairs: [Finding], start: Sequence) -> List<Size> {
  claim are_places(result, repairs)
  claim every repair: Size { result.count_of(repair) <= 1 }
  claim every spot: Spot {
    effect_of_all(result, repairs, spot) == repairs.sum(it => it.effect(spot))
  }

  List.filled_by(repairs.size, repair => Size(repair)).sorted_by(repair => {
    repairs[repair].seen().all(cable => start.connected_ends(cable) == 2)
  })
}

// Makes each pending repair that can be made by itself, and says whether there were any.
fn one_by_one(edit work: Work, repairs: [Finding], edit pending: List<Size>, means: Means) -> Bool {
  proved require is_on_track(work, repairs, pending, means.spares)
  claim is_on_track(work, repairs, pending, means.spares) and work.begins_like(old work)

  count = pending.size
  var at = 0
  while at < pending.size {
    invariant is_on_track(work, repairs, pending, means.spares) and work.begins_like(old work)

    if attempt(edit work, repairs, [pending[at]], means).is_empty() {
      _ = pending.remove(at)
    } else {
      at += 1
    }
  }

  pending.size < count
}

// Two repairs may each need the other, as when each takes out the path that the other puts back.
fn together(edit work: Work, repairs: [Finding], edit pending: List<Size>, means: Means) -> Bool {
  proved require is_on_track(work, repairs, pending, means.spares)
  claim is_on_track(work, repairs, pending, means.spares) and work.begins_like(old work)

  var group = copy pending
  while group.size > 1 {
    invariant identical(work, old work) and pending == old pending

    // The group only shrinks, so each of its repairs is still pending, and is made just once.
    invariant every repair in group { pending.has(repair) }
    invariant every repair: Size { group.count_of(repair) <= 1 }

    unfinished = attempt(edit work, repairs, group, means)
    if unfinished.is_empty() {
      prove is_permutation(pending.filter(repair => not group.has(repair)) + group, pending)
      pending.retain(repair => not group.has(repair))
      return true
    }

    group.retain(repair => not unfinished.has(repair))
  }

  false
}

// Makes all of the chosen repairs, or else none of them. Returns those that it couldn't finish.
fn attempt(edit work: Work, repairs: [Finding], chosen: [Size], means: Means) -> Set<Size> {
  proved require are_places(chosen, repairs) and not chosen.is_empty()
  claim work.begins_like(old work)
  claim if not result.is_empty() { identical(work, old work) }
  claim if result.is_empty() {
    every spot: Spot {
      net_effect(work.sequence.steps, spot)
        == net_effect(old work.sequence.steps, spot) + effect_of_all(chosen, repairs, spot)
    }
  }

  claim every chore in work.chores {
    (old work).chores.has(chore)
      or (chosen.has(chore.repair) and serves(chore, repairs, means.spares))
  }

  whole = agenda_for(repairs, chosen)

  // A tangle gets stuck only halfway, and trying hundreds of those together would take minutes.
  hopeless = chosen.filter(repair => {
    finding = repairs[repair]
    finding.changes.size > 1 and is_dead_end(finding, work.sequence, whole, means.spares)
  })

  if not hopeless.is_empty() { return Set.of(hopeless) }

  // A tangle may come undone only if it's begun at the right cable. One cable is no tangle.
  opening_count = if whole.unplugs.size == 1 { 0 } else { min(whole.unplugs.size, most_openings) }
  openings = whole.unplugs[..opening_count].map(chore => some(chore))
  var unfinished = Set.of(chosen)
  for opening in [none] + openings {
    invariant identical(work, old work) and not unfinished.is_empty()

    var agenda = copy whole, trial = work
    if opening is some(chore) and not trial.take_chore(chore, edit agenda) { continue }
    trial.carry_out(edit agenda, means)
    if opening is none { unfinished = agenda.repairs() }
    if agenda.is_empty() {
      work = trial
      return Set()
    }
  }

  unfinished
}

pub fn agenda_for(repairs: [Finding], chosen: [Size]) -> Agenda {
  proved require are_places(chosen, repairs)
  claim every spot: Spot { result.owed(spot) == effect_of_all(chosen, repairs, spot) }
  claim every chore: Chore {
    if result.has(chore) {
      chosen.has(chore.repair)
        and not chore.is_temporary
        and calls_for(repairs[chore.repair], chore.step)
    }
  }

  var agenda = Agenda()
  for repair in chosen { agenda.add_repair(repair, repairs[repair]) }

  agenda
}

part of checklist

// No two repairs touch one spot, so the steps do there just what its own repair does, or nothing.
spec fn Checklist.is_settled(self) -> Bool {
  every spot: Spot {
    net = net_effect(@work.sequence.steps, spot)
    (@repairs.any(repair => repair.touches(spot)) or net == 0) and every at, repair in @repairs {
      if repair.touches(spot) {
        net == if @is_put_off(at) { 0 } else { repair.effect(spot) }
      }
    }
  }
}

proof fn every_spot_is_settled(work: Work, repairs: [Finding], put_off: [Size], spares: [Port]) {
  require is_on_track(work, repairs, put_off, spares)
    and are_independent(repairs, work.sequence.start)
  claim every spot: Spot {
    repairs.any(repair => repair.touches(spot)) or net_effect(work.sequence.steps, spot) == 0
  }

  claim every spot: Spot {
    every at, repair in repairs {
      if repair.touches(spot) {
        net_effect(work.sequence.steps, spot)
          == if put_off.has(Size(at)) { 0 } else { repair.effect(spot) }
      }
    }
  }

  prove every spot: Spot {
    if not repairs.any(repair => repair.touches(spot)) {
      net_effect(work.sequence.steps, spot) == 0
    }
  } by {
    prove every at in 0..repairs.size { repairs[at].effect(spot) == 0 }
  }

  prove every spot: Spot {
    every at, repair in repairs {
      if repair.touches(spot) {
        effect_of_all(put_off, repairs, spot) == put_off.count_of(Size(at)) * repair.effect(spot)
          and repairs.sum(it => it.effect(spot)) == repair.effect(spot)
      }
    }
  } by {
    only_one_counts(repairs, put_off, Size(at), spot)
  }
}

proof fn only_one_counts(repairs: [Finding], chosen: [Size], at: Size, spot: Spot) {
  require at < repairs.size
    and repairs[at].touches(spot)
    and repairs.count(it => it.touches(spot)) <= 1
  claim effect_of_all(chosen, repairs, spot) == chosen.count_of(at) * repairs[at].effect(spot)
  claim repairs.sum(it => it.effect(spot)) == repairs[at].effect(spot)

  prove every other in 0..repairs.size { other == at or repairs[other].effect(spot) == 0 }
}

proof fn leaves_the_right_cables(list: Checklist) {
  spec row = list.work.sequence

  require list.is_settled() and are_independent(list.repairs, list.work.sequence.start)

  claim every cable: Cable {
    row.links.has(cable)
      == (list.puts_in(cable) or (row.start.has(cable) and not list.takes_out(cable)))
  }

  claim every end: Port { not row.is_loose(end) }

  prove every cable: Cable { row.links.has(cable) == list.should_have(cable) } by {
    link_is_right(list, cable)
  }

  prove every end: Port { not row.is_loose(end) } by { end_is_in(list, end) }
}

spec fn Checklist.should_have(self, cable: Cable) -> Bool {
  @puts_in(cable) or (@work.sequence.start.has(cable) and not @takes_out(cable))
}

proof fn link_is_right(list: Checklist, cable: Cable) {
  require list.is_settled() and are_independent(list.repairs, list.work.sequence.start)
  claim list.work.sequence.links.has(cable) == list.should_have(cable)

  row = list.work.sequence
  spot = Spot.link(cable)
  prove every repair in list.repairs {
    (repair.after(spot) > 0) == repair.changes.any(change => change.planned() == cable)
  }

  prove every repair in list.repairs {
    (repair.before(spot) > 0) == repair.changes.any(change => change.seen() == cable)
  }

  prove row.start.has(cable) == (held_by(row.start, spot) > 0)
  if list.repairs.find_where(repair => repair.touches(spot)) is some(at) {
    prove every other in 0..list.repairs.size {
      other == at or not list.repairs[other].touches(spot)
    }
  }
}

proof fn end_is_in(list: Checklist, end: Port) {
  require list.is_settled() and are_independent(list.repairs, list.work.sequence.start)
  claim not list.work.sequence.is_loose(end)

  row = list.work.sequence
  spot = Spot.socket(end)
  socket_holds_its_plugs(end, row.start, row.steps)
  if not row.filled.has(end) { return }
  prove held_by(row.start, spot) + net_effect(row.steps, spot) == 1
  if range_list(0, list.repairs.size)
        .first_where(at => list.repairs[at].touches(spot) and not list.is_put_off(at))
      is some(at) {
    repair = list.repairs[at]
    prove repair.before(spot) == held_by(row.start, spot)
    prove repair.after(spot) == 1
    if repair.changes.first_where(change => change.after(spot) > 0) is some(change)
        and change.planned() is some(cable) {
      prove list.puts_in(cable)
      link_is_right(list, cable)
      prove row.links.has(cable) and cable.has(end)
    }
  } else {
    prove every at in 0..list.repairs.size {
      list.is_put_off(at) or not list.repairs[at].touches(spot)
    }

    prove net_effect(row.steps, spot) == 0
    if row.start.first_where(cable => cable.has(end)) is some(cable) {
      prove every repair in list.repairs {
        if repair.changes.any(change => change.seen() == cable) { repair.touches(spot) }
      }

      prove not list.takes_out(cable)
      link_is_right(list, cable)
      prove row.links.has(cable) and cable.has(end)
    }
  }
}

spec fn Checklist.has_sound_downtime(self) -> Bool {
  @is_settled() and are_independent(@repairs, @work.sequence.start) and every window in @downtime {
    window.repair < @repairs.size and makes_repair(window.steps, @repairs[window.repair])
  }
}

// Nothing before a repair's downtime has changed its ports, so it finds them as the report has
// them.
proof fn downtime_keeps_to_one_plug(list: Checklist, chosen: [Downtime]) {
  require list.has_sound_downtime() and list.lists(chosen)
  claim keeps_to_one_plug(list.work.sequence.start, list.work.sequence.steps + steps_in(chosen))

  last = chosen.last() else return
  earlier = chosen[..chosen.size - 1]
  downtime_keeps_to_one_plug(list, earlier)
  start = list.work.sequence.start
  so_far = list.work.sequence.steps + steps_in(earlier)
  repair = list.repairs[last.repair]
  prove list.downtime.has(last) and makes_repair(last.steps, repair) and repair.fits(start)
  prove every spot: Spot {
    if repair.touches(spot) { net_effect(so_far, spot) == 0 }
  } by {
    prove list.is_put_off(last.repair)
    prove net_effect(list.work.sequence.steps, spot) == 0
    prove every other in 0..list.repairs.size {
      other == last.repair or not list.repairs[other].touches(spot)
    }

    prove every window in earlier { window.repair != last.repair and list.downtime.has(window) }
    prove every window in earlier { net_effect(window.steps, spot) == 0 } by {
      other = list.repairs[window.repair]
      prove makes_repair(window.steps, other) and not other.touches(spot)
      prove other.effect(spot) == 0
    }

    add_nothing(earlier, spot)
  }

  one_more_repair(start, so_far, last.steps, repair)
  prove list.work.sequence.steps + steps_in(chosen) == so_far + last.steps
}

proof fn add_nothing(windows: [Downtime], spot: Spot) {
  require every window in windows { net_effect(window.steps, spot) == 0 }
  claim net_effect(steps_in(windows), spot) == 0

  if not windows.is_empty() { add_nothing(windows[..windows.size - 1], spot) }
}

proof fn one_more_repair(start: [Cable], so_far: [Step], steps: [Step], repair: Finding) {
  require keeps_to_one_plug(start, so_far) and makes_repair(steps, repair) and repair.fits(start)
  require every spot: Spot {
    if repair.touches(spot) { net_effect(so_far, spot) == 0 }
  }

  claim keeps_to_one_plug(start, so_far + steps)

  prove every done in 0..=steps.size {
    every end: Port { 0 <= plugs_in(end, start, so_far + steps[..done]) <= 1 }
  } by {
    socket_holds_its_plugs(end, start, so_far + steps[..done])
    socket_holds_its_plugs(end, start, so_far)
    prove 0 <= plugs_in(end, start, so_far[..so_far.size]) <= 1
    prove is_in_bounds(steps[..done], repair)
    prove net_effect(so_far + steps[..done], :socket(end))
      == net_effect(so_far, :socket(end)) + net_effect(steps[..done], :socket(end))
  }

  prove every done in so_far.size..=so_far.size + steps.size {
    (so_far + steps)[..done] == so_far + steps[..done - so_far.size]
  }

  prove every done in 0..=so_far.size { (so_far + steps)[..done] == so_far[..done] }
}

proof fn keeps_to_its_own_ports(list: Checklist, spares: [Port], end: Port) {
  require every chore in list.work.chores { serves(chore, list.repairs, spares) }
  require every window in list.downtime {
    window.repair < list.repairs.size and makes_repair(window.steps, list.repairs[window.repair])
  }

  require not spares.has(end) and not list.repairs.any(it => uses_port(it.changes, end))
  claim list.leaves_alone(end)

  prove every window in list.downtime {
    every at in 0..window.steps.size { not window.steps[at].handles(end) }
  } by {
    stays_off(window.steps, list.repairs[window.repair], at, end)
  }
}

// A repair's steps add up to nothing at another's port, both before this one and after it.
proof fn stays_off(steps: [Step], repair: Finding, at: Int, end: Port) {
  require makes_repair(steps, repair)
    and not uses_port(repair.changes, end)
    and 0 <= at < steps.size
  claim not steps[at].handles(end)

  prove repair.before(:socket(end)) == 0 and repair.after(:socket(end)) == 0
  prove is_in_bounds(steps[..at], repair) and is_in_bounds(steps[..at + 1], repair)
}

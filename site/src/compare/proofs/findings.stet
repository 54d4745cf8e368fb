part of findings

// A cable in one of a finding's ports differs too, so it's in some finding, which can only be that
// one.
pub proof fn findings_are_independent(found: [Finding], planned: Wiring, seen: Wiring) {
  require cover_the_differences(found, planned, seen) and share_no_port(found)
  claim are_independent(found, seen.cables)

  prove every at in 0..found.size { found[at].fits(seen.cables) } by {
    prove every cable: Cable { fits_at(found[at], seen.cables, :link(cable)) } by {
      fits_at_link(found, planned, seen, at, cable)
    }

    prove every end: Port { fits_at(found[at], seen.cables, :socket(end)) } by {
      fits_at_socket(found, planned, seen, at, end)
    }
  }

  prove every spot: Spot { found.count(finding => finding.touches(spot)) <= 1 } by {
    prove every finding in found {
      if finding.touches(spot) { uses_port(finding.changes, port_at(spot)) }
    }
  }
}

pub proof fn findings_avoid_empty_port(found: [Finding], planned: Wiring, seen: Wiring, end: Port) {
  require cover_the_differences(found, planned, seen)
  require not planned.cables.any(it => it.has(end)) and not seen.cables.any(it => it.has(end))
  claim not found.any(it => uses_port(it.changes, end))

  prove every at in 0..found.size { not uses_port(found[at].changes, end) } by {
    has_its_share(found, planned, seen, at)
    prove every change in found[at].changes {
      if change.planned() is some(cable) { planned.cables.has(cable) }
    }

    prove every change in found[at].changes {
      if change.seen() is some(cable) { seen.cables.has(cable) }
    }
  }
}

spec fn port_at(spot: Spot) -> Port {
  match spot {
    :link(cable) => cable.a
    :socket(end) => end
  }
}

spec fn fits_at(finding: Finding, seen: [Cable], spot: Spot) -> Bool {
  if finding.touches(spot) {
    finding.before(spot) == held_by(seen, spot)
      and finding.before(spot) <= 1
      and finding.after(spot) <= 1
  } else {
    true
  }
}

proof fn has_its_share(found: [Finding], planned: Wiring, seen: Wiring, at: Int) {
  require cover_the_differences(found, planned, seen) and 0 <= at < found.size
  claim every cable: Cable {
    times_planned(found[at].changes, cable) <= only_in(planned, seen, cable)
  }

  claim every cable: Cable {
    times_seen(found[at].changes, cable) <= only_in(seen, planned, cable)
  }
}

proof fn fits_at_link(found: [Finding], planned: Wiring, seen: Wiring, at: Int, cable: Cable) {
  require cover_the_differences(found, planned, seen) and 0 <= at < found.size
  claim fits_at(found[at], seen.cables, :link(cable))

  has_its_share(found, planned, seen, at)
  prove found[at].before(:link(cable)) == times_seen(found[at].changes, cable)
  prove found[at].after(:link(cable)) == times_planned(found[at].changes, cable)
  prove held_by(seen.cables, :link(cable)) == seen.cables.count_of(cable)
}

proof fn fits_at_socket(found: [Finding], planned: Wiring, seen: Wiring, at: Int, end: Port) {
  require cover_the_differences(found, planned, seen)
    and share_no_port(found)
    and 0 <= at < found.size
  claim fits_at(found[at], seen.cables, :socket(end))

  has_its_share(found, planned, seen, at)
  finding = found[at]
  prove every change in finding.changes {
    if change.planned() is some(cable) { planned.cables.has(cable) and not seen.cables.has(cable) }
  }

  prove every change in finding.changes {
    if change.seen() is some(cable) { seen.cables.has(cable) and not planned.cables.has(cable) }
  }

  if planned.cables.first_where(it => it.has(end)) is some(wanted) {
    prove every cable in planned.cables { cable.has(end) == (cable == wanted) }
    prove finding.after(:socket(end)) == times_planned(finding.changes, wanted)
  } else {
    prove finding.after(:socket(end)) == 0
  }

  if seen.cables.first_where(it => it.has(end)) is some(held) {
    prove every cable in seen.cables { cable.has(end) == (cable == held) }
    prove finding.before(:socket(end)) == times_seen(finding.changes, held)
    prove held_by(seen.cables, :socket(end)) == 1
    if finding.touches(:socket(end)) {
      prove not planned.cables.has(held)
      prove uses_port(finding.changes, end)
      prove found.sum(it => times_seen(it.changes, held)) == 1
      prove every other in found {
        if times_seen(other.changes, held) > 0 { uses_port(other.changes, end) }
      }

      prove any other in found { times_seen(other.changes, held) > 0 }
      prove every place in 0..found.size {
        if uses_port(found[place].changes, end) { place == at }
      }

      prove times_seen(finding.changes, held) == 1
    }
  } else {
    prove finding.before(:socket(end)) == 0
  }
}

proof fn at_most_one<T: Exact>(items: [T], test: fn(T) -> Bool) {
  require every later in 0..items.size {
    every at in 0..later { not (test(items[at]) and test(items[later])) }
  }

  claim items.count(test) <= 1
}

// Findings, in a technician's words.
import ../rules/cables { Port }
import ../rules/plan { Plan }
import ./changes { Change }
import ./findings { Finding, Kind }
import ./shifts { common_shift, distance }

pub table kind_label(kind: Kind) -> Str {
  :shifted    => "Shifted bundle"
  :crossed    => "Crossed pair"
  :misplaced  => "Wrong port"
  :missing    => "Missing cable"
  :unplanned  => "Unplanned cable"
  :equivalent => "Equivalent port"
}

// A missing or unplanned cable keeps its own kind, even when it's tangled up with others.
pub fn kind_of_change(finding: Finding, change: Change) -> Kind {
  match change {
    :missing(_) => :missing
    :unplanned(_) => :unplanned
    :moved(_, _) => finding.kind
  }
}

pub fn kinds_in(finding: Finding) -> List<Kind> {
  Kind.all.filter(kind => finding.changes.any(change => kind_of_change(finding, change) == kind))
}

pub fn headline(finding: Finding) -> Text {
  text = summary(finding)
  if finding.has_lookalike { "{text}, starting at {first_port(finding).label()}" } else { text }
}

// No other finding has this port.
fn first_port(finding: Finding) -> Port {
  finding.moves().first()?.planned else finding.changes[0].cables()[0].a
}

fn summary(finding: Finding) -> Text {
  if finding.kind is not :shifted | :crossed { return main_point(finding) }

  missing = finding.changes.count(change => change is :missing(_))
  unplanned = finding.changes.count(change => change is :unplanned(_))
  var text = main_point(finding)
  if missing > 0 { text.add(", with {missing} missing") }
  if unplanned > 0 { text.add(", with {unplanned} unplanned") }
  text
}

fn main_point(finding: Finding) -> Text {
  moves = finding.moves()
  if finding.changes is [change] { return describe(change) }
  if finding.kind == :crossed {
    return "{moves[0].planned.label()} and {moves[1].planned.label()} have each other's cables"
  }

  if finding.kind == :shifted and common_shift(moves) is some(shift) {
    gap = if shift.by.abs() == 1 { "one port" } else { "{shift.by.abs()} ports" }
    direction = if shift.by > 0 { "high" } else { "low" }
    shifted = moves.count(move => distance(move.planned, move.seen) == shift.by)
    wraps = if shifted < moves.size { ", and one has come round to the other end" } else { "" }
    return "{shifted} cables are {gap} too {direction} on {shift.device}{wraps}"
  }

  count = finding.changes.size
  if finding.kind == :equivalent { return "{count} cables are in ports that do just as well" }
  "{count} cables are mixed up around {first_port(finding).device}"
}

pub fn describe(change: Change) -> Text {
  if change.as_move() is some(move) {
    meant = if move.planned.device == move.seen.device {
      move.planned.name
    } else {
      move.planned.label()
    }

    return "The cable from {move.stays.label()} is in {move.seen.label()}, not {meant}"
  }

  match change {
    :missing(cable) => "No link is seen between {cable.a.label()} and {cable.b.label()}"
    :unplanned(cable) => "The plan has no cable between {cable.a.label()} and {cable.b.label()}"
    :moved(planned, seen) => {
      found = "{seen.a.label()} and {seen.b.label()}"
      "A cable is in {found}, not {planned.a.name} and {planned.b.name}"
    }
  }
}

// What accepting does to the plan. Dropping a cable is easy to do without noticing, so it's named.
pub fn effect_of_accepting(finding: Finding) -> Text {
  dropped = finding.changes.count(change => change is :missing(_))
  if dropped > 0 {
    return "The plan loses {dropped.with_noun("cable", "cables")}"
  }

  if finding.kind == :unplanned { "The plan gains this cable" } else { "The plan changes to match" }
}

// What the equivalent ports have to do with a finding, if anything.
pub fn caveat(plan: Plan, finding: Finding) -> Str? {
  if finding.kind == :equivalent { return "Harmless: the plan calls these ports equivalent." }
  if finding.changes.any(change => change.is_harmless(plan)) {
    return "Some of these ports are equivalent, but they're tied up with a real mistake."
  }

  none
}

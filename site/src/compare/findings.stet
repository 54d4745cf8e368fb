// Sorts the changes into findings, each of which is accepted or repaired as a whole.
//
// Changes that share a port are always in one finding. So whatever is decided about one finding,
// it can't take a port that another needs.
import graph { UnionFind }
import extra/text_order
import ../reading/names { without_zeros }
import ../rules/cables { Cable, Port, Wiring }
import ../rules/plan { Plan }
import ../rules/spots { Spot, held_by }
import ./changes { Change, Move, find_changes, only_in, times_planned, times_seen, uses_port }
import ./shifts { Shift, common_shift, distance }
import ./wording { headline }

part proofs/findings

// Findings are listed in this order.
pub type Kind = shifted | crossed | misplaced | missing | unplanned | equivalent

// One that `has_lookalike` needs a port in its heading, to tell it from another.
pub data Finding { kind: Kind, changes: List<Change>, has_lookalike: Bool = false }

pub fn Finding.planned(self) -> List<Cable> { @changes.filter_map(change => change.planned()) }

pub fn Finding.seen(self) -> List<Cable> { @changes.filter_map(change => change.seen()) }

pub fn Finding.moves(self) -> List<Move> { moves_in(@changes) }

fn moves_in(group: [Change]) -> List<Move> { group.filter_map(change => change.as_move()) }

pub spec fn Finding.before(self, spot: Spot) -> Int { @changes.sum(change => change.before(spot)) }

pub spec fn Finding.after(self, spot: Spot) -> Int { @changes.sum(change => change.after(spot)) }

pub spec fn Finding.effect(self, spot: Spot) -> Int { @after(spot) - @before(spot) }

pub spec fn Finding.touches(self, spot: Spot) -> Bool { @before(spot) > 0 or @after(spot) > 0 }

// Whether a finding accounts for all that the report has at its spots, and would fill none twice.
pub spec fn Finding.fits(self, seen: [Cable]) -> Bool {
  every spot: Spot {
    if @touches(spot) {
      @before(spot) == held_by(seen, spot) and @before(spot) <= 1 and @after(spot) <= 1
    }
  }
}

// Whether each of these could be repaired, whatever is done about the others.
pub spec fn are_independent(found: [Finding], seen: [Cable]) -> Bool {
  found.all(finding => finding.fits(seen))
    and every spot: Spot { found.count(finding => finding.touches(spot)) <= 1 }
}

// Names the finding by its cables, so that a decision never passes to a different finding.
pub fn Finding.id(self) -> Text {
  planned = @planned().map(label_in_id).sorted()
  seen = @seen().map(label_in_id).sorted()
  "{planned.join(", ")} => {seen.join(", ")}"
}

// Decisions and skips are saved by id, and addresses had no zeros before edition 5. So an id goes
// on leaving them out, or an older job would lose what was decided.
fn label_in_id(cable: Cable) -> Text {
  "{without_zeros(cable.a).label()} {without_zeros(cable.b).label()}"
}

pub spec fn share_no_port(found: [Finding]) -> Bool {
  every end: Port { found.count(finding => uses_port(finding.changes, end)) <= 1 }
}

// Each cable that differs is in exactly one finding, once, and no other cable is in any.
pub spec fn cover_the_differences(found: [Finding], planned: Wiring, seen: Wiring) -> Bool {
  every cable: Cable {
    found.sum(it => times_planned(it.changes, cable)) == only_in(planned, seen, cable)
      and found.sum(it => times_seen(it.changes, cable)) == only_in(seen, planned, cable)
  }
}

pub fn find_all(plan: Plan, seen: Wiring) -> List<Finding> {
  claim cover_the_differences(result, plan.wiring, seen)
  claim share_no_port(result)

  var found = find_changes(plan, seen)
  sort_by_place(edit found)
  groups = join_bundles(plan, group_by_ports(found))
  plain = groups.map(group => Finding { kind: kind_of(plan, group), changes: group })
  by_heading = plain.group_by(headline)
  plain
    .map(finding => Finding { ..finding, has_lookalike: by_heading[headline(finding)].size > 1 })
    .sorted_by(finding => Int(finding.kind))
}

// The port to look at first.
fn place_of(change: Change) -> Text {
  if change.as_move() is some(move) { move.planned.label() } else { change.cables()[0].label() }
}

spec fn users_of(groups: [List<Change>], end: Port) -> Int {
  groups.count(group => uses_port(group, end))
}

spec fn planned_in(groups: [List<Change>], cable: Cable) -> Int {
  groups.sum(group => times_planned(group, cable))
}

spec fn seen_in(groups: [List<Change>], cable: Cable) -> Int {
  groups.sum(group => times_seen(group, cable))
}

fn group_by_ports(found: [Change]) -> List<List<Change>> {
  claim every cable: Cable { planned_in(result, cable) == times_planned(found, cable) }
  claim every cable: Cable { seen_in(result, cable) == times_seen(found, cable) }
  claim every end: Port { users_of(result, end) <= 1 }

  labels = label_by_ports(found)
  var groups = Map<Size, List<Change>>()
  for at, change in found {
    invariant every cable: Cable {
      planned_in(groups.values(), cable) == times_planned(found[..at], cable)
    }

    invariant every cable: Cable {
      seen_in(groups.values(), cable) == times_seen(found[..at], cable)
    }

    invariant every label, group in groups {
      every one in group {
        any place in 0..at { found[place] == one and labels[place] == label }
      }
    }

    groups.get_or_insert(labels[at], []).push(change)
  }

  spec lists = groups.values()
  prove every end: Port { users_of(lists, end) <= 1 } by {
    at_most_one(lists, group => uses_port(group, end))
  }

  groups.values()
}

fn label_by_ports(found: [Change]) -> List<Size> {
  claim result.size == found.size
  claim every at, one in found {
    every place, other in found {
      every end: Port {
        if one.uses(end) and other.uses(end) { result[at] == result[place] }
      }
    }
  }

  var sets = UnionFind(), first_user = Map<Port, Size>()
  for at, change in found {
    ports = change.ports()
    for done, end in ports {
      invariant every place in 0..at {
        every other: Port {
          if found[place].uses(other) { is_joined(sets, first_user, place, other) }
        }
      }

      invariant every other in ports[..done] { is_joined(sets, first_user, at, other) }

      _ = sets.union(at, first_user.get_or_insert(end, at))
    }
  }

  sets.labels(found.size)
}

spec fn is_joined(sets: UnionFind, first_user: Map<Port, Size>, at: Int, end: Port) -> Bool {
  first_user.get(end) is some(user) and sets.smallest_in_set(user) == sets.smallest_in_set(at)
}

// A bundle that uses every other port, or is shifted by more than one, comes here as several groups
// that share no ports. They lie next to each other, or are interleaved.
fn join_bundles(plan: Plan, groups: [List<Change>]) -> List<List<Change>> {
  claim every cable: Cable { planned_in(result, cable) == planned_in(groups, cable) }
  claim every cable: Cable { seen_in(result, cable) == seen_in(groups, cable) }
  claim every end: Port { users_of(result, end) <= users_of(groups, end) }

  var joined = List<List<Change>>()
  for at, group in groups {
    invariant every cable: Cable { planned_in(joined, cable) == planned_in(groups[..at], cable) }
    invariant every cable: Cable { seen_in(joined, cable) == seen_in(groups[..at], cable) }
    invariant every end: Port { users_of(joined, end) <= users_of(groups[..at], end) }

    if joined.last() is some(last) and continues_bundle(plan, last, group) {
      edit bundle = joined[joined.size - 1]
      bundle.extend(group)
      sort_by_place(edit bundle)
    } else {
      joined.push(group)
    }
  }

  joined
}

fn continues_bundle(plan: Plan, bundle: [Change], next: [Change]) -> Bool {
  last = moves_in(bundle).pop() else return false
  first = copy moves_in(next).first() else return false
  distance(last.planned, first.planned) is some(gap)
    and gap <= 2
    and [bundle, next].all(group => kind_of(plan, group) is :shifted | :misplaced)
    and common_shift(moves_in(bundle) + moves_in(next)) is not none
}

fn kind_of(plan: Plan, group: [Change]) -> Kind {
  claim (result == :equivalent) == group.all(change => change.is_harmless(plan))

  if group.all(change => change.is_harmless(plan)) { return :equivalent }
  if group is [:missing(_)] { return :missing }
  if group is [:unplanned(_)] { return :unplanned }

  moves = moves_in(group)
  if moves is [one, other] and one.seen == other.planned and other.seen == one.planned {
    return :crossed
  }

  if moves.size > 1 and common_shift(moves) is not none { :shifted } else { :misplaced }
}

fn sort_by_place(edit found: List<Change>) {
  claim is_permutation(found, old found)

  text_order.sort_by(edit found, place_of)
}

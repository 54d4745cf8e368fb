// Sorts the changes into findings, each of which is accepted or repaired as a whole.
//
// Changes that share a port are always in one finding. So whatever is decided about one finding,
// it can't take a port that another needs.
import graph { UnionFind }
import extra/text_order
import ../rules/cables { Cable, Port, Wiring }
import ../rules/plan { Plan }
import ./changes { Change, Move, find_changes }
import ./shifts { Shift, common_shift, distance }

// Findings are listed in this order.
pub type Kind = shifted | crossed | misplaced | missing | unplanned | equivalent

pub data Finding { kind: Kind, changes: List<Change> }

pub fn Finding.planned(self) -> List<Cable> { @changes.filter_map(change => change.planned()) }

pub fn Finding.seen(self) -> List<Cable> { @changes.filter_map(change => change.seen()) }

pub fn Finding.moves(self) -> List<Move> { moves_in(@changes) }

fn moves_in(group: [Change]) -> List<Move> { group.filter_map(change => change.as_move()) }

// Names the finding by its cables, so that a decision never passes to a different finding.
pub fn Finding.id(self) -> Text {
  planned = @planned().map(cable => cable.label()).sorted()
  seen = @seen().map(cable => cable.label()).sorted()
  "{planned.join(", ")} => {seen.join(", ")}"
}

pub fn find_all(plan: Plan, seen: Wiring) -> List<Finding> {
  var found = find_changes(plan, seen)
  text_order.sort_by(edit found, place_of)
  groups = join_bundles(plan, group_by_ports(found))
  groups
    .map(group => Finding { kind: kind_of(plan, group), changes: group })
    .sorted_by(finding => Int(finding.kind))
}

// The port to look at first.
fn place_of(change: Change) -> Text {
  if change.as_move() is some(move) { move.planned.label() } else { change.cables()[0].label() }
}

fn group_by_ports(found: [Change]) -> List<List<Change>> {
  var sets = UnionFind(), first_user = Map<Port, Size>()
  for at, change in found {
    for cable in change.cables() {
      for end in [cable.a, cable.b] { _ = sets.union(at, first_user.get_or_insert(end, at)) }
    }
  }

  var groups = Map<Size, List<Change>>()
  for at, change in found { groups.get_or_insert(sets.find(at), []).push(change) }
  groups.values()
}

// A bundle that uses every other port, or is shifted by more than one, comes here as several groups
// that share no ports. They lie next to each other, or are interleaved.
fn join_bundles(plan: Plan, groups: [List<Change>]) -> List<List<Change>> {
  var joined = List<List<Change>>()
  for group in groups {
    if joined.last() is some(last) and continues_bundle(plan, last, group) {
      edit bundle = joined[joined.size - 1]
      bundle.extend(group)
      text_order.sort_by(edit bundle, place_of)
    } else {
      joined.push(group)
    }
  }

  joined
}

fn continues_bundle(plan: Plan, bundle: [Change], next: [Change]) -> Bool {
  last = moves_in(bundle).pop() else return false
  first = copy moves_in(next).first() else return false
  distance(last.planned, first.planned) is some(gap)
    and gap <= 2
    and [bundle, next].all(group => kind_of(plan, group) is :shifted | :misplaced)
    and common_shift(moves_in(bundle) + moves_in(next)) is not none
}

fn kind_of(plan: Plan, group: [Change]) -> Kind {
  claim (result == :equivalent) == group.all(change => change.is_harmless(plan))

  if group.all(change => change.is_harmless(plan)) { return :equivalent }
  if group is [:missing(_)] { return :missing }
  if group is [:unplanned(_)] { return :unplanned }

  moves = moves_in(group)
  if moves is [one, other] and one.seen == other.planned and other.seen == one.planned {
    return :crossed
  }

  if moves.size > 1 and common_shift(moves) is not none { :shifted } else { :misplaced }
}

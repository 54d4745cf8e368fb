// Tells the repairs that only the unchecked cables hold up from those that need downtime, by trying
// them again without those. Neither kind gets a numbered step.
import ../compare/findings { Finding }
import ../rules/cables { Cable, Port, Wiring }
import ../rules/risks { at_risk }
import ../rules/sequence { Sequence, apply }
import ./planner { make_repairs }
import ./work { Work }

// `repair` is a position in the list of repairs.
pub data Wait { repair: Size, at_risk: List<Text> }

// For each of the repairs that wait, the devices at risk. `end` is the finished checklist.
pub fn find_risks(
  repairs: [Finding],
  put_off: [Size],
  end: Sequence,
  spares: [Port],
) -> Map<Size, List<Text>> {
  claim every _, devices in result { not devices.is_empty() }
  claim if end.unchecked.is_empty() { result.is_empty() }

  // A cable between connected devices can be pulled just if the seen cables keep them connected.
  suspects =
    put_off.filter(repair => repairs[repair].seen().any(cable => end.connected_ends(cable) < 2))
  var risks = Map<Size, List<Text>>()
  if end.unchecked.is_empty() or suspects.is_empty() { return risks }

  var seen = Wiring()
  for link in end.links { _ = seen.add(link) }
  start = Work(end.roles, seen)
  for repair in suspects {
    try_by_seen_cables(edit risks, repairs, [repair], start, end.unchecked, spares)
  }

  // Two repairs may each need the other.
  rest = put_off.filter(repair => not risks.has(repair))
  if rest.size > 1 {
    try_by_seen_cables(edit risks, repairs, rest, start, end.unchecked, spares)
  }

  risks
}

fn try_by_seen_cables(
  edit risks: Map<Size, List<Text>>,
  repairs: [Finding],
  chosen: [Size],
  start: Work,
  unchecked: [Cable],
  spares: [Port],
) {
  proved require start.chores.is_empty()
  claim every repair, devices in risks {
    (old risks).get(repair) == devices or not devices.is_empty()
  }

  var trial = copy start
  unmade = make_repairs(edit trial, chosen.map(repair => repairs[repair]), spares)

  var links = start.sequence.links, devices = Set<Text>()
  for step in trial.sequence.steps {
    after = apply(links, step)
    if step.verb == :unplug {
      devices.add_all(at_risk(start.sequence.roles, links, after, unchecked))
    }

    links = after
  }

  names = devices.keys().sorted()
  for at, repair in chosen {
    if not unmade.has(at) and not names.is_empty() { risks[repair] = names }
  }
}

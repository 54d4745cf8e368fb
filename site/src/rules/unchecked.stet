// The planned cables that no table shows. An unchecked one may be there, or may not. One that's
// unaccounted for isn't where it should be, and may be keeping a device connected from elsewhere.
import ./cables { Cable, Wiring }

// `tabled` are the devices whose tables the report has.
pub spec fn is_unchecked(cable: Cable, planned: Wiring, seen: Wiring, tabled: Set<Text>) -> Bool {
  planned.cables.has(cable)
    and not tabled.is_empty()
    and not (tabled.has(cable.a.device) or tabled.has(cable.b.device))
    and not seen.cables.any(other => other.has(cable.a) or other.has(cable.b))
}

pub fn unchecked_cables(planned: Wiring, seen: Wiring, tabled: Set<Text>) -> List<Cable> {
  claim every cable: Cable {
    result.has(cable) == is_unchecked(cable, planned, seen, tabled)
  }

  if tabled.is_empty() { return [] }
  planned.cables.filter(cable => {
    [cable.a, cable.b].all(end => not tabled.has(end.device) and seen.cable_in(end) is none)
  })
}

pub spec fn is_unaccounted(cable: Cable, planned: Wiring, seen: Wiring, tabled: Set<Text>) -> Bool {
  planned.cables.has(cable)
    and not tabled.is_empty()
    and not (tabled.has(cable.a.device) or tabled.has(cable.b.device))
    and seen.cables.any(other => other != cable and other.has(cable.a))
      != seen.cables.any(other => other != cable and other.has(cable.b))
}

pub fn unaccounted_cables(planned: Wiring, seen: Wiring, tabled: Set<Text>) -> List<Cable> {
  claim every cable: Cable {
    result.has(cable) == is_unaccounted(cable, planned, seen, tabled)
  }

  if tabled.is_empty() { return [] }
  planned.cables.filter(cable => {
    not (tabled.has(cable.a.device) or tabled.has(cable.b.device))
      and (seen.cable_in(cable.a) is none) != (seen.cable_in(cable.b) is none)
  })
}

// The planned cables that the report says nothing about. Each may be there, or may not.
import ./cables { Cable, Wiring }

// `tabled` are the devices whose tables the report has.
pub spec fn is_unchecked(cable: Cable, planned: Wiring, seen: Wiring, tabled: Set<Text>) -> Bool {
  planned.cables.has(cable)
    and not tabled.is_empty()
    and not (tabled.has(cable.a.switch) or tabled.has(cable.b.switch))
    and not seen.cables.any(other => other.has(cable.a) or other.has(cable.b))
}

pub fn unchecked_cables(planned: Wiring, seen: Wiring, tabled: Set<Text>) -> List<Cable> {
  claim every cable: Cable {
    result.has(cable) == is_unchecked(cable, planned, seen, tabled)
  }

  if tabled.is_empty() { return [] }
  planned.cables.filter(cable => {
    [cable.a, cable.b].all(end => not tabled.has(end.switch) and seen.cable_in(end) is none)
  })
}

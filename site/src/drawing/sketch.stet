// The small picture of one finding: two columns of ports, with its cables between them.
import extra/text_order
import ../compare/findings { Finding }
import ../rules/cables { Cable, Port }

// `left` and `right` are positions in the columns.
pub data Strand { left: Size, right: Size, is_seen: Bool }

pub data Sketch { left: List<Port>, right: List<Port>, strands: List<Strand> }

// The ends that are in the wrong ports go on the right, in the order they have on their device.
pub fn sketch_of(finding: Finding) -> Sketch {
  moves = finding.moves()
  var left = Set.of(moves.map(move => move.stays))
  var right = Set.of(moves.flat_map(move => [move.planned, move.seen]))
  var spans = List<(Port, Port, Bool)>()
  for change in finding.changes {
    for cable in change.cables() {
      start = change.as_move()?.stays else left_end(cable, left, right)
      left.add(start)
      right.add(cable.other_end(start))
      spans.push((start, cable.other_end(start), change.seen() == cable))
    }
  }

  // Each port on the left lines up with the one that the plan joins it to.
  var rights = right.keys(), lefts = left.keys()
  text_order.sort_by(edit rights, end => end.label())
  row_of = Set.of(rights)
  lefts.sort_by(
    end => spans.first_where(span => span.0 == end).map(it => position(row_of, it.1)) else 0
  )
  column = Set.of(lefts)
  strands = spans.map(((start, end, is_seen)) => {
    Strand { left: position(column, start), right: position(row_of, end), is_seen }
  })

  Sketch { left: lefts, right: rights, strands }
}

fn left_end(cable: Cable, left: Set<Port>, right: Set<Port>) -> Port {
  if left.has(cable.b) or right.has(cable.a) { cable.b } else { cable.a }
}

fn position(column: Set<Port>, end: Port) -> Size {
  Size(column.position(end) else panic("every end is in its column"))
}

// Someone who has only the checklist's words, and does just what they say. The test fails at a
// sentence that they don't know, or that isn't true of the room. They never see a `Step`.
import ../rules/cables { Cable, Port }
import ../rules/helpers { port_of }
import ../rules/random_rows { Row }
import ./floor { Floor }

pub type Technician {
  row: Row,
  pub readonly floor: Floor,
  // For each cable with an end out: the port that still holds it, and the port that it left.
  in_hand: Map<Port, Port> = Map(),
  // The spare ports that are in use for a temporary link.
  borrowed: Set<Port> = Set(),
}

// The `unseen` cables are in the room too, though the report doesn't have them.
pub fn Technician.new(row: Row, unseen: [Cable] = []) -> Technician {
  Technician { row, floor: Floor(row.seen.cables + unseen) }
}

pub fn Technician.connected(self) -> Set<Text> { @floor.connected(@row) }

pub fn Technician.has_tidied_up(self) -> Bool { @in_hand.is_empty() and @borrowed.is_empty() }

const use_end = "Use the end from _, which leads to _. "
  + "If the new port isn't empty, stop and trace its cable. Wait for the link light."

const into_empty = "If either port isn't empty, stop and trace its cable. Wait for the link light."

pub fn Technician.follow(edit self, words: Str) {
  if blanks("Unplug _. Leave its other end in _.", words) is some([near, far]) {
    @pull_end(@locate(near), @locate(far))
  } else if blanks("Plug into _. {use_end}", words) is some([near, from, far]) {
    @push_end(@locate(near), port_of(from), @locate(far))
  } else if blanks("Park in the spare port _. {use_end}", words) is some([near, from, far]) {
    @borrow(@locate(near))
    @push_end(@locate(near), port_of(from), @locate(far))
  } else if blanks("Run a cable from _ to _. {into_empty}", words) is some(ends) {
    @floor.cords.push(ends.map(end => @locate(end)))
  } else if blanks("Run a temporary cable from _ to _. {into_empty}", words) is some(ends) {
    for end in ends { @borrow(@locate(end)) }
    @floor.cords.push(ends.map(end => @locate(end)))
  } else if blanks("Remove the cable between _ and _. Take out both ends.", words) is some(ends) {
    expect ends.all(end => not @borrowed.has(@locate(end)))
    @floor.remove_cord(ends.map(end => @locate(end)))
  } else {
    ends = blanks("Remove the temporary cable between _ and _. Take out both ends.", words)
      else panic("the technician doesn't know what this means: {words}")
    for end in ends { expect @borrowed.swap_remove(@locate(end)) }
    @floor.remove_cord(ends.map(end => @locate(end)))
  }

  ports = @floor.cords.flat_map(cord => cord)
  expect Set.of(ports).size == ports.size
}

fn Technician.pull_end(edit self, near: Port, far: Port) {
  @floor.remove_cord([near, far])
  @floor.cords.push([far])
  @in_hand[far] = near
  _ = @borrowed.swap_remove(near)
}

fn Technician.push_end(edit self, near: Port, from: Port, far: Port) {
  expect @in_hand.swap_remove(far) == from
  @floor.remove_cord([far])
  @floor.cords.push([near, far])
}

fn Technician.borrow(edit self, spare: Port) {
  expect @row.plan.spares.has(spare) and @borrowed.add(spare)
  expect @row.plan.wiring.cables.all(cable => cable.a != spare and cable.b != spare)
}

// Reads "a:1 (R0)", which has to send them to the right rack.
fn Technician.locate(self, place: Str) -> Port {
  (label, rack) = place.cut(' ')
  end = port_of(label)
  expect rack.map(it => Text(it)) == @row.plan.racks.get(end.device).map(name => "({name})")
  end
}

// What stands in `words` for each _ of the pattern, or none if they don't fit it.
pub fn blanks(pattern: Str, words: Str) -> List<Text>? {
  fixed = pattern.split('_').list()
  var rest = try words.strip_prefix(fixed[0]), found = List<Text>()
  for part in fixed[1..] {
    (blank, some(after)) = rest.cut_text(part) else return none
    found.push(blank)
    rest = after
  }

  if rest.is_empty() { found } else { none }
}

// Works out which of a neighbor's ports a row means, when it gives only a MAC address.
import ../rules/cables { Port, Wiring, ports_of }
import ./lines { Sighting }

// A `nameless` address has no port to be, and a `contested` one would get the same as another.
pub type Answer = named(Port) | assumed(Port) | nameless | contested(Port)

// The ways to choose a port, in the order in which they're tried over all the rows.
type Round = planned_to_port | planned_to_device | only_one_left

// Gives the far port of each sighting that doesn't name it.
pub fn name_ports(sightings: Set<Sighting>, planned: Wiring) -> Map<Sighting, Answer> {
  rows = sightings.keys().filter(row => row.naming != :name)
  far_ends = known_links(sightings.filter(row => row.naming != :assumption), planned)
  var answers = Map<Sighting, Answer>()
  for row in rows {
    far = far_ends.get(row.near) else continue

    // If the other line has another neighbor there, the two will be found to disagree.
    answers[row] = :named(if far.device == row.far.device { far } else { row.far })
  }

  var filled = Set.of(far_ends.keys() + rows.map(row => row.near))
  kept = Map.of(rows.filter(row => row.naming == :assumption), row => (row.near, row.far))
  for row in rows.filter(it => not answers.has(it)) {
    far = if row.naming == :assumption { row.far } else { kept.get(row.near) else continue }
    if far.device == row.far.device { answers[row] = :assumed(far) }
    filled.add(far)
  }

  for round in Round.all {
    open = rows.filter(row => not answers.has(row))
    takers = choices(round, open, filled, planned)

    // A row from the other end of a cable is settled along with the one that chose its port.
    for row in open {
      if takers.get(row.near) is some([taker]) { answers[row] = :assumed(taker.near) }
    }

    for far, rivals in takers {
      filled.add(far)
      for row in rivals {
        answers[row] = if rivals.size == 1 { :assumed(far) } else { :contested(far) }
      }
    }
  }

  cabled = planned.devices()
  for row in rows.filter(it => not answers.has(it)) {
    answers[row] = if cabled.has(row.far.device) { :nameless } else { :named(row.far) }
  }

  answers
}

// The port that each port leads to, wherever that's known without assuming anything.
fn known_links(sightings: Set<Sighting>, planned: Wiring) -> Map<Port, Port> {
  var far_ends = Map<Port, Port>()
  for row in sightings {
    // A plan that has accepted an unplanned server's cable calls its port by its address.
    is_plans_name = planned.cable_in(row.far) is not none and not far_ends.has(row.near)
    if row.naming == :name or is_plans_name {
      far_ends[row.near] = row.far
      far_ends[row.far] = row.near
    }
  }

  // If two devices each have one row that gives the other's address, each names the other's port.
  facing = facing_ports(sightings.keys().filter(row => not far_ends.has(row.near)))
  for row in sightings {
    if facing.get(row.outward()) is some([near])
        and facing.get(row.inward()) is some([far])
        and near != far {
      far_ends[near] = far
    }
  }

  far_ends
}

// For each pair of devices, the first one's ports whose rows lead to the second.
fn facing_ports(rows: [Sighting]) -> Map<(Text, Text), List<Port>> {
  var ports = Map<(Text, Text), List<Port>>()
  for row in rows { ports.get_or_insert(row.outward(), []).push(row.near) }
  ports
}

// The rows that would get each port in one round.
fn choices(
  round: Round,
  open: [Sighting],
  filled: Set<Port>,
  planned: Wiring,
) -> Map<Port, List<Sighting>> {
  free = ports_of(planned.cables).filter(end => not filled.has(end)).group_by(end => end.device)
  facing = facing_ports(open)
  var takers = Map<Port, List<Sighting>>()
  for row in open {
    // If the neighbor's own table gives addresses back, it says which of its ports lead here.
    ports = facing.get(row.inward()) else free.get(row.far.device) else continue
    if ports.filter(far => far != row.near and suits(round, row.near, far, planned)) is [far] {
      takers.get_or_insert(far, []).push(row)
    }
  }

  takers
}

fn suits(round: Round, near: Port, far: Port, planned: Wiring) -> Bool {
  meant = planned.cable_in(far)?.other_end(far)
  match round {
    :planned_to_port => meant == near
    :planned_to_device => meant?.device == near.device
    :only_one_left => true
  }
}

// The other models take the room from the report. Here the room comes first, and the report shows
// only some of it.
import random
import ../job/survey { Survey }
import ../rules/cables { Cable, Port, Wiring }
import ../rules/random_rows { Glimpse, Row, racked_row }
import ./floor { Floor }

// The plan's cables, with the end in `slipped` moved, and perhaps two others crossed at one device.
fn miswired(planned: Wiring, slipped: Port, edit rng: random.Rng) -> Wiring {
  moved = planned.cable_in(slipped) else panic("a cable is there")
  ends = planned.cables.filter(it => it != moved).flat_map(it => [it.a, it.b])
  var places = Map.of([slipped], end => (end, Port { ..end, name: "9" }))
  one = ends[rng.below(ends.size)]
  beside = ends.filter(end => end.device == one.device)
  other = beside[rng.below(beside.size)]
  places[one] = other
  places[other] = one

  var room = Wiring()
  for cable in planned.cables {
    (a, b) = (places.get(cable.a) else cable.a, places.get(cable.b) else cable.b)
    expect room.add(Cable.between(a, b) else panic("its ends are still apart"))
  }

  room
}

test "whichever tables show a crossed pair, no step cuts off a working device or fills a full port" {
  set_time_limit(120s)
  var followed = 0
  for number in 0..3000 {
    plan = racked_row(number * 2).plan
    ends = plan.wiring.cables.flat_map(cable => [cable.a, cable.b])
    if ends.size < 6 { continue }

    var rng = random.new(number + 4_000_000), seen = Wiring()
    slipped = ends[rng.below(ends.size)]
    room = Row { plan, seen: miswired(plan.wiring, slipped, edit rng) }
    tabled = Set.of([slipped.device, ends[rng.below(ends.size)].device])
    for cable in room.seen.cables {
      if tabled.has(cable.a.device) or tabled.has(cable.b.device) { expect seen.add(cable) }
    }

    report = Glimpse { row: Row { plan, seen }, tabled }.report_text()
    survey = Survey(room.plan_text(), report)
    expect survey.is_complete()
    steps = survey.checklist_for(survey.findings).work.sequence.steps
    var floor = Floor(room.seen.cables)
    for step in steps {
      before = floor.connected(room)
      floor.act(step)
      expect floor.connected(room).has_all(before)
    }

    if not steps.is_empty() { followed += 1 }
  }

  expect followed > 1000
}

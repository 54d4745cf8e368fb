import ../repair/floor { Floor, connected_through, doubtful_in }
import ./helpers { wiring_of }
import ./plan { Plan }
import ./random_rows { Row, any_row, choices_of, glimpse_of }

// The plan has the core s and the switches a and b, and lists h as a host.
fn doubts_in(report: [Str]) -> List<Text> {
  plan = Plan { wiring: wiring_of(["s:1 a:1", "s:2 b:1"]), core: ["s"], hosts: Set.of(["h"]) }
  seen = wiring_of(report)
  doubts_that_matter(plan.roles(seen), seen.cables)
}

test "each doubtful device on the way to one that's cut off is named" {
  expect doubts_in(["s:1 y:1", "y:2 x:1", "x:2 a:1"]) == ["x", "y"]
  expect doubts_in(["s:1 x:1", "s:2 y:1", "x:2 a:1", "y:2 a:2"]) == ["x", "y"]
  expect doubts_in(["s:1 x:1", "x:2 y:1"]) == ["x"]
}

test "a server that's behind a doubtful device isn't named, though it's doubtful too" {
  expect doubts_in(["s:1 x:1", "x:2 a:1", "x:3 b:1", "a:2 y:1", "b:2 y:2", "s:2 z:1"]) == ["x"]
}

test "nothing is in doubt if a device would be cut off whatever the doubtful ones are" {
  expect doubts_in(["s:1 h:1", "h:2 a:1"]).is_empty()
  expect doubts_in(["s:1 x:Mgmt0", "x:Mgmt1 a:1"]).is_empty()
  expect doubts_in(["s:1 x:1", "x:2 a:Mgmt1"]).is_empty()
  expect doubts_in(["s:1 a:1", "b:1 x:1", "x:2 y:1"]).is_empty()
}

// Whether it changes what's connected that this device is a switch, for some choice of the others.
fn matters(row: Row, device: Text, trusted: [Text], open: [Text]) -> Bool {
  next = open.first() else {
    with_it = connected_through(row, Set.of(trusted + [device]))
    return with_it != connected_through(row, Set.of(trusted))
  }

  matters(row, device, trusted, open[1..]) or matters(row, device, trusted + [next], open[1..])
}

test "each device that's named matters, and together they connect all that the doubtful ones do" {
  set_time_limit(120s)
  Row { plan, seen } = any_row(each(-1500..1500))

  // With little of the plan left, most devices are doubtful.
  row = Row { plan: Plan { ..plan, wiring: wiring_of(["s:1 a:1"]) }, seen }
  doubtful = doubtful_in(row)
  named = doubts_that_matter(row.plan.roles(seen), seen.cables)
  expect named.all(device => doubtful.has(device) and matters(row, device, [], doubtful.keys()))
  expect connected_through(row, Set.of(named)) == connected_through(row, doubtful)
}

test "with unchecked cables, a device is named just if there's a doubt with some choice of them" {
  set_time_limit(120s)
  var named = 0
  for number in -1000..2000 {
    glimpse = glimpse_of(number)
    if glimpse.unchecked.is_empty() { continue }

    // With only the unchecked cables left in the plan, most other devices are doubtful.
    (whole, seen) = (glimpse.row.plan, glimpse.row.seen)
    wiring = whole.wiring.without(whole.wiring.without(glimpse.unchecked).cables)
    row = Row { plan: Plan { ..whole, wiring, racks: Map() }, seen }
    has_doubt = choices_of(glimpse.unchecked).any(there => {
      room = Floor(seen.cables + there)
      room.connected(row) != room.connected(row.with_planned(doubtful_in(row)))
    })

    expect doubts_behind(glimpse.unchecked, row.plan.roles(seen), seen.cables).is_empty()
      != has_doubt
    if has_doubt { named += 1 }
  }

  expect named > 100
}

import ../rules/helpers { cable_of, port_of, wiring_of }
import ../rules/random_rows { random_row }

fn overlap(one: Area, other: Area) -> Bool {
  one.x < other.x + other.width
    and other.x < one.x + one.width
    and one.y < other.bottom()
    and other.y < one.bottom()
}

fn holds(outer: Area, inner: Area) -> Bool {
  outer.x <= inner.x
    and inner.x + inner.width <= outer.x + outer.width
    and outer.y <= inner.y
    and inner.bottom() <= outer.bottom()
}

test "every port has a place of its own on its switch, inside the picture" {
  row = random_row(each(0..200))
  layout =
    lay_out(Plan { ..row.plan, racks: Map.of(["a", "b"], it => (Text(it), Text("R"))) }, row.seen)
  devices = layout.core + layout.racks.flat_map(rack => rack.devices)
  page = Area { x: 0, y: 0, width: layout.width, height: layout.height }
  for at, chassis in devices {
    expect holds(page, chassis.area) and not devices[..at].any(it => overlap(it.area, chassis.area))
  }

  for end, socket in layout.sockets {
    expect devices.any(it => it.name == end.device and holds(it.area, socket.area))
    expect layout.sockets.count((_, other) => overlap(other.area, socket.area)) == 1
  }

  for cable in row.plan.wiring.cables + row.seen.cables {
    expect layout.sockets.has(cable.a) and layout.sockets.has(cable.b)
  }
}

test "a cable runs from the top of a rack's port to the bottom of the core's" {
  layout = lay_out(Plan { wiring: wiring_of(["s:10 a:1", "s:9 b:1"]), core: ["s"] }, Wiring())
  (low, high) = (layout.sockets[port_of("a:1")].area, layout.sockets[port_of("s:10")].area)
  path = layout.route(cable_of("s:10 a:1"))
  expect path.starts_with("M{low.x + 10} {low.y} ")
    and path.ends_with(" {high.x + 10} {high.y + 19}")
  expect layout.sockets[port_of("s:9")].area.x < high.x
}

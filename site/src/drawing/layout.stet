// Where everything goes in the picture of the row: the core along the top, and the racks below.
import extra/text_order
import ../reading/names { is_address }
import ../rules/cables { Cable, Port, Wiring, ports_of }
import ../rules/plan { Plan }

const margin = 16
const gap = 10
const padding = 7
const socket_height = 19
const socket_gap = 3
const name_height = 19
const letter_width = 7
const shortest_rack = 200

pub data Area { x: Int, y: Int, width: Int, height: Int }

pub fn Area.bottom(self) -> Int { @y + @height }

pub fn Area.center(self) -> Int { @x + @width / 2 }

// A core switch faces down toward the racks, and the others face up.
pub data Socket { area: Area, label: Text, faces_down: Bool }

pub data Chassis { key name: Text, area: Area, name_y: Int }

pub data Rack { name: Text, area: Area, devices: List<Chassis> }

pub data Layout {
  width: Int,
  height: Int = 0,
  core: List<Chassis> = [],
  racks: List<Rack> = [],
  sockets: Map<Port, Socket> = Map(),
}

// A device's front, before it has a place. Only ports that the job mentions are drawn.
data Face { name: Text, ports: List<Port>, per_row: Int, socket_width: Int }

fn Face.new(name: Str, ports: [Port], is_core: Bool) -> Face {
  one_row = if is_core { 24 } else { 8 }
  per_row = if ports.size <= one_row { max(ports.size, 1) } else { min(ports.size.ceil_div(2), 24) }
  longest = ports.map(end => number_of(end).size).max() else 0
  Face { name, ports, per_row, socket_width: max(longest, 2) * letter_width + 6 }
}

fn number_of(end: Port) -> Str {
  if is_address(end.name) { return end.name }
  end.name[(end.name.bytes.find_where(it => it.is_digit()) else 0)..]
}

fn Face.row_width(self) -> Int { @per_row * (@socket_width + socket_gap) - socket_gap }

fn Face.width(self) -> Int {
  max(@row_width(), @name.size * letter_width + 14) + 2 * padding
}

fn Face.height(self) -> Int {
  @ports.size.ceil_div(@per_row) * (socket_height + socket_gap) + name_height + padding
}

fn rack_width(faces: [Face]) -> Int { (faces.map(face => face.width()).max() else 0) + 2 * padding }

pub fn lay_out(plan: Plan, seen: Wiring) -> Layout {
  faces = faces_of(plan, seen)
  core = faces.filter(face => plan.core.has(face.name))
  var racks = faces
    .filter(face => not plan.core.has(face.name))
    .group_by(face => plan.rack_of(face.name))
    .map((name, held) => (name, held))
  text_order.sort_by(edit racks, ((name, _)) => name)

  core_width = core.sum(face => face.width() + gap)
  racks_width = racks.sum(((_, held)) => rack_width(held) + gap)
  var layout = Layout { width: max(max(core_width, racks_width) + 2 * margin, 760) }
  layout.place_core(core)

  // A longer row has flatter cables, which need more room to be told apart.
  top = (layout.core.map(it => it.area.bottom()).max() else 0) + layout.width * 2 / 7
  tallest = racks.map(((_, held)) => held.sum(face => face.height() + 2 * gap)).max() else 0
  height = max(tallest + 4 * gap, shortest_rack)
  var x = (layout.width - racks_width + gap) / 2
  for (name, held) in racks {
    layout.place_rack(name, held, Area { x, y: top, width: rack_width(held), height })
    x += rack_width(held) + gap
  }

  layout.height = top + height + 48
  layout
}

// Within a rack, the device with the most ports is on top.
fn faces_of(plan: Plan, seen: Wiring) -> List<Face> {
  cabled = ports_of(plan.wiring.cables + seen.cables)
  var ports = Set.of(cabled).union(plan.spares).into_list()
  text_order.sort_by(edit ports, end => end.label())
  var by_device = ports.group_by(end => end.device)
  for name in plan.devices() { _ = by_device.get_or_insert(name, []) }
  by_device
    .map((name, held) => Face(name, held, plan.core.has(name)))
    .sorted_by(face => if plan.core.has(face.name) { 0 } else { -Int(face.ports.size) })
}

fn Layout.place_core(edit self, faces: [Face]) {
  space = (@width - faces.sum(face => face.width())) / (faces.size + 1)
  var x = space
  for face in faces {
    area = Area { x, y: margin + gap, width: face.width(), height: face.height() }
    @core.push(Chassis { name: face.name, area, name_y: area.y + 15 })
    @place_sockets(face, area, area.y + name_height + socket_gap, true)
    x += face.width() + space
  }
}

fn Layout.place_rack(edit self, name: Str, faces: [Face], frame: Area) {
  var devices = List<Chassis>(), y = frame.y + gap
  for face in faces {
    width = frame.width - 2 * padding
    area = Area { x: frame.x + padding, y, width, height: face.height() }
    devices.push(Chassis { name: face.name, area, name_y: area.bottom() - padding })
    @place_sockets(face, area, y + padding, false)
    y = area.bottom() + 2 * gap
  }

  @racks.push(Rack { name, area: frame, devices })
}

fn Layout.place_sockets(edit self, face: Face, chassis: Area, top: Int, faces_down: Bool) {
  left = chassis.center() - face.row_width() / 2
  for at, end in face.ports {
    x = left + at % face.per_row * (face.socket_width + socket_gap)
    y = top + at / face.per_row * (socket_height + socket_gap)
    area = Area { x, y, width: face.socket_width, height: socket_height }
    @sockets[end] = Socket { area, label: number_of(end), faces_down }
  }
}

// The point where a cable meets its socket.
fn Socket.mouth(self, is_downward: Bool) -> (Int, Int) {
  (@area.center(), if is_downward { @area.bottom() } else { @area.y })
}

// An SVG path. A cable between two racks arches over them, and one along the core sags.
pub fn Layout.route(self, cable: Cable) -> Text {
  (one, other) = (@sockets[cable.a], @sockets[cable.b])
  is_within_rack = cable.a.device != cable.b.device and @racks.any(rack => {
    rack.devices.count(it => it.name == cable.a.device or it.name == cable.b.device) == 2
  })

  is_down1 = one.faces_down or (is_within_rack and one.area.y < other.area.y)
  is_down2 = other.faces_down or (is_within_rack and other.area.y < one.area.y)

  ((x1, y1), (x2, y2)) = (one.mouth(is_down1), other.mouth(is_down2))
  arch = min(36 + (x2 - x1).abs() / 5, 130)
  slack = if is_down1 == is_down2 { arch } else { (y2 - y1).abs() * 3 / 5 }
  bend1 = if is_down1 { y1 + slack } else { y1 - slack }
  bend2 = if is_down2 { y2 + slack } else { y2 - slack }
  "M{x1} {y1} C{x1} {bend1} {x2} {bend2} {x2} {y2}"
}

// An SVG path for a cable that hangs from one port, and the point where it ends.
pub fn Layout.dangle(self, end: Port) -> (Text, Int, Int) {
  socket = @sockets[end]
  (x, y) = socket.mouth(socket.faces_down)
  out = if socket.faces_down { 1 } else { -1 }
  ("M{x} {y} c0 {out * 52} 26 {out * 60} 28 {out * 32}", x + 28, y + out * 32)
}

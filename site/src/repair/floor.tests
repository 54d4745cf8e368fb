// A plain model of the machine room, which shares no code with the planner or its proofs. It acts
// out steps one plug at a time, and fails the test at any that a technician couldn't do.
import ../rules/cables { Cable, Port }
import ../rules/plan { Plan }
import ../rules/random_rows { Row }
import ../rules/steps { Step }

// Each physical cable is the list of the ports that it's in, which has one item if an end is loose.
pub data Floor { cords: List<List<Port>> }

pub fn Floor.new(cables: [Cable]) -> Floor { Floor { cords: cables.map(it => [it.a, it.b]) } }

pub fn Floor.act(edit self, step: Step) {
  (near, far) = (step.near(), step.far())
  match (step.verb, step.ends == :both) {
    (:plug, true) => @cords.push([near, far])
    (:plug, false) => @cords[@cord_in([far])].push(near)
    (:unplug, true) => @remove_cord([near, far])
    (:unplug, false) => @cords[@cord_in([near, far])] = [far]
  }

  ports = @cords.flat_map(cord => cord)
  expect Set.of(ports).size == ports.size
}

pub fn Floor.remove_cord(edit self, ports: [Port]) { _ = @cords.remove(@cord_in(ports)) }

fn Floor.cord_in(self, ports: [Port]) -> Int {
  @cords.find_where(cord => cord.sorted() == ports.sorted()) else panic("there's no such cable")
}

// `row` has the two texts, which give each device its role.
pub fn Floor.connected(self, row: Row) -> Set<Text> {
  var found = Set<Text>()
  for device in row.plan.core { @visit(row, device, edit found) }
  found
}

fn Floor.visit(self, row: Row, device: Str, edit found: Set<Text>) {
  if not found.add(device) or is_host(row, device) { return }
  for cord in @cords.filter(it => it.any(end => end.device == device)) {
    if cord.any(end => is_mgmt(row.plan, end) and not is_power_strip(row, end.device)) { continue }
    for end in cord {
      is_for_management =
        row.plan.management_switches.has(end.device) or is_power_strip(row, end.device)
      if is_for_management or not row.plan.management_switches.has(device) {
        @visit(row, end.device, edit found)
      }
    }
  }
}

fn is_host(row: Row, device: Str) -> Bool {
  row.plan.hosts.has(device) or is_power_strip(row, device) or doubtful_in(row).has(device)
}

// The devices that only the report has, and that nothing else gives a role.
pub fn doubtful_in(row: Row) -> Set<Text> {
  Set.of(row.seen.cables.flat_map(it => [it.a.device, it.b.device])).filter(device => {
    is_planned = row.plan.racks.has(device)
      or row.plan.wiring.cables.any(it => it.a.device == device or it.b.device == device)
    has_role = row.plan.core.has(device) or row.plan.hosts.has(device)
    not is_planned and not has_role and not is_power_strip(row, device)
  })
}

// What's connected in the report, if these doubtful devices turn out to be switches.
pub fn connected_through(row: Row, switches: Set<Text>) -> Set<Text> {
  Floor(row.seen.cables).connected(row.with_planned(switches))
}

const management_kinds: List<Text> = ["Mgmt", "fxp", "me", "mgmteth", "bmc", "ipmi", "ilo", "idrac"]

fn is_mgmt(plan: Plan, end: Port) -> Bool {
  plan.management_ports.has(end)
    or management_kinds.any(kind => end.name.strip_prefix(kind)?.to_int() is not none)
}

fn is_power_strip(row: Row, device: Str) -> Bool {
  cables = row.plan.wiring.cables + row.seen.cables
  own = cables.flat_map(it => [it.a, it.b]).filter(end => end.device == device)
  not row.plan.core.has(device) and not own.is_empty() and own.all(end => is_mgmt(row.plan, end))
}

pub fn Floor.layout(self) -> List<List<Port>> { @cords.map(cord => cord.sorted()).sorted() }

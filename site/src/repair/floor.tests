// A plain model of the machine room, which shares no code with the planner or its proofs. It acts
// out steps one plug at a time, and fails the test at any that a technician couldn't do.
import ../rules/cables { Cable, Port }
import ../rules/plan { Plan }
import ../rules/steps { Step }

// Each physical cable is the list of the ports that it's in, which has one item if an end is loose.
pub data Floor { cords: List<List<Port>> }

pub fn Floor.new(cables: [Cable]) -> Floor { Floor { cords: cables.map(it => [it.a, it.b]) } }

pub fn Floor.act(edit self, step: Step) {
  (near, far) = (step.near(), step.far())
  match (step.verb, step.ends == :both) {
    (:plug, true) => @cords.push([near, far])
    (:plug, false) => @cords[@cord_in([far])].push(near)
    (:unplug, true) => @remove_cord([near, far])
    (:unplug, false) => @cords[@cord_in([near, far])] = [far]
  }

  ports = @cords.flat_map(cord => cord)
  expect Set.of(ports).size == ports.size
}

pub fn Floor.remove_cord(edit self, ports: [Port]) { _ = @cords.remove(@cord_in(ports)) }

fn Floor.cord_in(self, ports: [Port]) -> Int {
  @cords.find_where(cord => cord.sorted() == ports.sorted()) else panic("there's no such cable")
}

pub fn Floor.connected(self, plan: Plan) -> Set<Text> {
  var found = Set<Text>()
  for switch in plan.core { @visit(plan, switch, edit found) }
  found
}

fn Floor.visit(self, plan: Plan, switch: Str, edit found: Set<Text>) {
  if not found.add(switch) or plan.hosts.has(switch) or is_like_power_strip(plan, switch) { return }
  for cord in @cords {
    is_dead = cord.any(end => is_mgmt(plan, end) and not is_like_power_strip(plan, end.switch))
    if cord.any(end => end.switch == switch) and not is_dead {
      for end in cord { @visit(plan, end.switch, edit found) }
    }
  }
}

const management_kinds: List<Text> = ["Mgmt", "fxp", "me", "mgmteth", "bmc", "ipmi", "ilo", "idrac"]

fn is_mgmt(plan: Plan, end: Port) -> Bool {
  plan.management_ports.has(end)
    or management_kinds.any(kind => end.name.strip_prefix(kind)?.to_int() is not none)
}

fn is_like_power_strip(plan: Plan, switch: Str) -> Bool {
  planned = plan.wiring.cables.flat_map(it => [it.a, it.b]).filter(end => end.switch == switch)
  not plan.core.has(switch) and not planned.is_empty() and planned.all(end => is_mgmt(plan, end))
}

pub fn Floor.layout(self) -> List<List<Port>> { @cords.map(cord => cord.sorted()).sorted() }

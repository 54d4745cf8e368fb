// The part that each device plays in a path to the core.
import ./cables { Port }

// A device that isn't named here is an ordinary switch.
pub data Roles {
  core: List<Text>,
  // A path may end at a host, but never passes through one.
  hosts: Set<Text> = Set(),
  // The hosts whose cables are all in their management ports, which do connect them.
  power_strips: Set<Text> = Set(),
  // The hosts that may really be switches, since the plan says nothing of them.
  doubtful: Set<Text> = Set(),
  // A path goes on from one of these only to another, or to a power strip.
  management_switches: Set<Text> = Set(),
  // The ports that are management ports, whatever their names.
  management_ports: Set<Port> = Set(),
}

// The roles if these hosts passed traffic after all.
pub fn Roles.trusting(self, devices: Set<Text>) -> Roles {
  Roles { ..self, hosts: @hosts.difference(devices) }
}

// Whether a connected device can connect another by this port.
pub fn Roles.can_feed(self, end: Port) -> Bool {
  not end.is_management(@management_ports) and not @hosts.has(end.device)
}

// Whether a device can be connected by this port.
pub fn Roles.can_be_fed(self, end: Port) -> Bool {
  not end.is_management(@management_ports) or @power_strips.has(end.device)
}

// Whether a path may go on from one device to the other, whichever ports it uses.
pub fn Roles.passes_on(self, from: Str, to: Str) -> Bool {
  not @management_switches.has(from) or @management_switches.has(to) or @power_strips.has(to)
}

// Whether a cable between these ports lets the first one's device connect the other's.
pub fn Roles.can_link(self, from: Port, to: Port) -> Bool {
  @can_feed(from) and @can_be_fed(to) and @passes_on(from.device, to.device)
}

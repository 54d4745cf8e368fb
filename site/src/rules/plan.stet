// How the row is meant to be wired, and what the technician knows about its ports.
import ./cables { Port, Wiring, ports_of }
import ./roles { Roles }

pub data Plan {
  wiring: Wiring = Wiring(),
  // A device is connected while it has a path to one of these.
  core: List<Text> = [],
  // The devices that the plan lists as hosts.
  hosts: Set<Text> = Set(),
  has_host_line: Bool = false,
  management_switches: Set<Text> = Set(),
  // The ports that the plan lists as management ports. Others are known by their spelling.
  management_ports: Set<Port> = Set(),
  // The rack that each device stands in.
  racks: Map<Text, Text> = Map(),
  spares: Set<Port> = Set(),
  equivalents: List<Set<Port>> = [],
}

// Power strips, and devices that only the report has, are hosts without being listed.
pub fn Plan.roles(self, seen: Wiring) -> Roles {
  claim result.core == @core and result.management_ports == @management_ports
  claim result.management_switches == @management_switches
  claim result.power_strips == @power_strips(seen)
  claim every device: Text {
    result.hosts.has(device)
      == (@hosts.has(device)
        or result.power_strips.has(device)
        or (@unplanned(seen).has(device) and not @core.has(device)))
  }

  claim every device: Text {
    result.doubtful.has(device)
      == (result.hosts.has(device) and not (@hosts.has(device) or result.power_strips.has(device)))
  }

  power_strips = @power_strips(seen)
  sure_hosts = @hosts.union(power_strips)
  doubtful = @unplanned(seen).filter(device => not sure_hosts.has(device) and not @core.has(device))
  Roles {
    core: @core,
    hosts: sure_hosts.union(doubtful),
    power_strips,
    doubtful,
    management_switches: @management_switches,
    management_ports: @management_ports,
  }
}

fn Plan.power_strips(self, seen: Wiring) -> Set<Text> {
  spec cabled = (@wiring.cables + seen.cables).flat_map(cable => [cable.a, cable.b])
  claim every device: Text {
    result.has(device)
      == (not @core.has(device)
        and cabled.any(end => end.device == device)
        and cabled.all(end => end.device != device or end.is_management(@management_ports)))
  }

  ends = ports_of(@wiring.cables + seen.cables)
  data_ports = ends.filter(end => not end.is_management(@management_ports))
  with_data_port = Set.of(data_ports.map(end => end.device))
  Set.of(ends.map(end => end.device))
    .filter(device => not with_data_port.has(device) and not @core.has(device))
}

fn Plan.unplanned(self, seen: Wiring) -> Set<Text> {
  claim every device: Text {
    result.has(device)
      == (has_device(seen, device) and not has_device(@wiring, device) and not @racks.has(device))
  }

  seen.devices().difference(@devices())
}

spec fn has_device(wiring: Wiring, device: Text) -> Bool {
  wiring.cables.any(cable => cable.a.device == device or cable.b.device == device)
}

// A device that the plan puts in no rack is treated as a rack of its own.
pub fn Plan.rack_of(self, device: Str) -> Text { @racks.get(device) else device }

pub fn Plan.devices(self) -> Set<Text> { Set.of(@racks.keys()).union(@wiring.devices()) }

// Whether a cable does as well in one port as in the other.
pub fn Plan.are_equivalent(self, one: Port, other: Port) -> Bool {
  claim if result { one.device == other.device }

  if one.device != other.device { return false }
  one == other or @equivalents.any(group => group.has(one) and group.has(other))
}

// A port that a planned cable needs is never spare, whatever the plan calls it.
pub fn Plan.usable_spares(self) -> List<Port> {
  claim every spare in result {
    @spares.has(spare) and not @wiring.cables.any(cable => cable.has(spare))
  }

  @spares.keys().filter(spare => @wiring.cable_in(spare) is none)
}

// Gives the report's devices and ports the names that the plan has for them.
import ../rules/cables { Port, ports_of }
import ../rules/plan { Plan }
import ./lines { Problem, Sighting }
import ./names { without_zeros }
import ./tables { Draft }

// The links of a name that's refused are left out, or each could be a problem too.
pub fn with_planned_names(draft: Draft, plan: Plan) -> Draft {
  Devices { by_name, problems } = match_devices(draft.first_lines, plan.devices())
  var renamed = Draft {
    tabled: Set.of(draft.tabled.keys().filter_map(name => copy by_name.get(name))),
    problems: draft.problems + problems,
  }

  ports = ports_of(plan.wiring.cables).group_by(without_zeros)
  for line, row in draft.sightings {
    near = Port { ..row.near, device: by_name.get(row.near.device) else continue }
    far = Port { ..row.far, device: by_name.get(row.far.device) else continue }
    renamed.sightings[line] = Sighting {
      ..row,
      near: with_planned_zeros(near, ports),
      far: with_planned_zeros(far, ports),
    }
  }

  renamed
}

// A name that's a problem stands for no device.
data Devices { by_name: Map<Text, Text>, problems: List<Problem> }

// `first_lines` has the report's names in order, each with the line that first has it.
fn match_devices(first_lines: Map<Text, Size>, planned: Set<Text>) -> Devices {
  var by_name = Map<Text, Text>(), names_of = Map<Text, List<Text>>(), problems = List<Problem>()
  for name, line in first_lines {
    device = with_planned_domain(name, planned)
    edit earlier = names_of.get_or_insert(device, [])
    rival = copy earlier.first_where(other => not could_be_one(name, other))
    earlier.push(name)
    other = rival else {
      by_name[name] = device
      continue
    }

    message =
      "{name} and {other}, on line {first_lines[other]}, both pass for the plan's {device}. "
        + "If they're two devices, use the planned one's full name in the plan. "
        + "If they're one, give it one name here."
    if problems.last()?.line != line { problems.push(Problem { line, message }) }
  }

  Devices { by_name, problems }
}

// A prompt leaves the domain off, and Cisco's table cuts a long name short.
fn could_be_one(name: Str, other: Str) -> Bool {
  name.starts_with(other) or other.starts_with(name)
}

// A device often reports its neighbor with a domain that the plan leaves off, or the reverse.
fn with_planned_domain(device: Str, devices: Set<Text>) -> Text {
  if devices.has(device) { return device }
  alike = devices.filter(name => device.starts_with("{name}.") or name.starts_with("{device}."))
  if alike.size == 1 { alike.key_at(0) } else { device }
}

// One text may have an address in full, and the other have it without its zeros, as an earlier
// edition wrote it. `planned` has the plan's ports by that spelling.
fn with_planned_zeros(end: Port, planned: Map<Port, List<Port>>) -> Port {
  alike = planned.get(without_zeros(end)) else return end
  alike.first_where(it => it == without_zeros(end) or end == without_zeros(it)) else end
}

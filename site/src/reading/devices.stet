// Works out which device each of the report's names stands for.
import ./lines { Problem }

// A name that's a problem stands for no device.
pub data Devices { by_name: Map<Text, Text>, problems: List<Problem> }

// `first_lines` has the report's names in order, each with the line that first has it.
pub fn match_devices(first_lines: Map<Text, Size>, planned: Set<Text>) -> Devices {
  var by_name = Map<Text, Text>(), names_of = Map<Text, List<Text>>(), problems = List<Problem>()
  for name, line in first_lines {
    device = as_planned(name, planned)
    edit earlier = names_of.get_or_insert(device, [])
    rival = copy earlier.first_where(other => not could_be_one(name, other))
    earlier.push(name)
    other = rival else {
      by_name[name] = device
      continue
    }

    message =
      "{name} and {other}, on line {first_lines[other]}, both pass for the plan's {device}. "
        + "If they're two devices, use the planned one's full name in the plan. "
        + "If they're one, give it one name here."
    if problems.last()?.line != line { problems.push(Problem { line, message }) }
  }

  Devices { by_name, problems }
}

// A prompt leaves the domain off, and Cisco's table cuts a long name short.
fn could_be_one(name: Str, other: Str) -> Bool {
  name.starts_with(other) or other.starts_with(name)
}

// A switch often reports its neighbor with a domain that the plan leaves off, or the reverse.
fn as_planned(switch: Str, switches: Set<Text>) -> Text {
  if switches.has(switch) { return switch }
  alike = switches.filter(name => switch.starts_with("{name}.") or name.starts_with("{switch}."))
  if alike.size == 1 { alike.key_at(0) } else { switch }
}

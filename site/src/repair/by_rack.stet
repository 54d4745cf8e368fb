// Names some devices in a sentence, rack by rack.
import extra/text_order
import ../rules/plan { Plan }

pub spec fn mentions(text: Str, devices: [Text]) -> Bool {
  every device in devices { text.contains(device) }
}

// Gives "kvm-a6 in rack A6 and stor-a7 in rack A7".
pub fn name_devices(plan: Plan, devices: [Text]) -> Text {
  claim mentions(result, devices)

  by_rack = devices.group_by(device => copy plan.racks.get(device))
  by_rack.map((rack, held) => name_in_rack(rack, held)).join(" and ")
}

// Gives "srv1 in rack R1 and rack R2", if these are all of R2's devices but not all of R1's.
pub fn name_briefly(plan: Plan, devices: Set<Text>) -> Text {
  partial = Set.of(plan.racks.keys().filter(it => not devices.has(it)).map(it => plan.racks[it]))
  in_order = devices.keys().sorted_by(device => {
    rack = plan.racks.get(device)
    (rack is none, text_order.sort_key(rack else ""), text_order.sort_key(device))
  })

  in_order
    .group_by(device => copy plan.racks.get(device))
    .map((rack, held) => match rack {
      some(name) if not partial.has(name) => "rack {name}"
      else => name_in_rack(rack, held)
    })
    .join(" and ")
}

fn name_in_rack(rack: Text?, held: [Text]) -> Text {
  claim mentions(result, held)

  names = held.join(", ")
  prove every device in held { names.contains(device) } by { prove appears_at(device, device, 0) }

  name = rack else return names
  "{names} in rack {name}"
}

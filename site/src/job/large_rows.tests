// Rows at their real size: one with several kinds of mistake, one with the same slip at each of 400
// servers, and one that's reported by its leaves' tables.

// 20 racks, each with two leaves of eight uplinks, and some servers that have one cable each. When
// `is_miswired`, two spines' bundles are shifted, a third's pairs are crossed, and half of the
// servers are in the wrong ports, with no spare to help them.
pub fn large_row(servers_per_rack: Int, is_miswired: Bool) -> Text {
  var text = if is_miswired { "" } else { "core: spine-*\nspare: spine-*:Eth90-93 leaf-*:Eth60\n" }
  for rack in 0..20 {
    if not is_miswired { text.add("rack R{rack + 1}: *-r{rack}\n") }
    for leaf in 0..2 {
      for uplink in 0..8 {
        spine = uplink / 2
        planned = rack * 4 + uplink % 2 * 2 + leaf
        seen = if spine < 2 { planned + 1 } else if spine == 2 { planned ^ 1 } else { planned }
        number = 1 + if is_miswired { seen } else { planned }
        text.add("spine-{spine}:Eth{number} leaf-{leaf}-r{rack}:Eth{49 + uplink}\n")
      }
    }

    for server in 0..servers_per_rack {
      slip = if is_miswired and server % 2 == 0 { server % 3 + 1 } else { 0 }
      text.add("leaf-0-r{rack}:Gi{server * 5 + slip} server-{server}-r{rack}:Eth0\n")
    }
  }

  text
}

// A slip that a technician makes in the same way at every server.
pub type Habit = none_at_all | crossed_cards | crossed_console | shifted | crossed_neighbors

// The cables of 10 racks, each with two leaves, a management switch and 40 servers. Of each four
// servers, `doubled` have a cable to the second leaf too.
pub fn served_row(habit: Habit, doubled: Int = 4) -> Text {
  var text = ""
  for rack in 0..10 {
    for at, switch in ["la", "lb", "oob"] {
      for spine in 0..2 {
        text.add("spine-{spine}:Eth{rack * 3 + at} {switch}-{rack}:Eth{49 + spine}\n")
      }
    }

    for slot in 0..40 {
      for at, switch in ["la", "lb", "oob"] {
        if switch == "lb" and slot % 4 >= doubled { continue }
        (number, card) = (socket_for(habit, slot), cards_for(habit)[at])
        text.add("{switch}-{rack}:Eth{number} srv-{rack}-{slot}:{card}\n")
      }
    }
  }

  text
}

table cards_for(habit: Habit) -> List<Text> {
  :crossed_cards   => ["eno2", "eno1", "Ma0"]
  :crossed_console => ["Ma0", "eno2", "eno1"]
  else             => ["eno1", "eno2", "Ma0"]
}

fn socket_for(habit: Habit, slot: Int) -> Int {
  match habit {
    :shifted => slot + 1
    :crossed_neighbors => slot ^ 1
    else => slot
  }
}

// Twelve racks, each with two leaves, and twenty servers that are cabled to both.
pub fn twelve_racks() -> Text {
  var text = "core: spine-*\nhost: srv-*\n"
  for rack in 1..=12 {
    text.add("rack R{rack}: *-r{rack}\n")
    for side, leaf in ["leaf-a-r{rack}", "leaf-b-r{rack}"] {
      for spine in 1..=2 {
        text.add("spine-{spine}:Eth{rack * 2 + side} {leaf}:Eth{48 + spine}\n")
      }

      for slot in 1..=20 {
        text.add("{leaf}:Eth{slot} srv-{slot}-r{rack}:eno{side + 1}\n")
      }
    }
  }

  text
}

// The tables of one of those racks' leaves, whose servers give addresses. The first `crossed`
// servers have changed places in pairs on each of the `miswired` leaves.
pub fn rack_tables(rack: Int, crossed: Int = 0, miswired: Int = 1) -> Text {
  var text = ""
  for side, leaf in ["leaf-a-r{rack}", "leaf-b-r{rack}"] {
    text.add("{leaf}# show lldp neighbors\n")
    for spine in 1..=2 {
      text.add("Et{48 + spine} spine-{spine} Et{rack * 2 + side} 120\n")
    }

    for slot in 1..=20 {
      server = if side < miswired and slot <= crossed { ((slot - 1) ^ 1) + 1 } else { slot }
      address = "3ce{side}.{rack.zero_pad(4)}.{server.zero_pad(4)}"
      text.add("Et{slot} srv-{server}-r{rack} {address} 120\n")
    }
  }

  text
}

// Why a repair waits or needs downtime, in a technician's words.
import ../rules/plan { Plan }
import ./by_rack { mentions, name_devices }
import ./downtime { Downtime }
import ./waiting { Wait }

pub fn reason_to_wait(plan: Plan, wait: Wait) -> Text {
  claim mentions(result, wait.at_risk)

  "At risk: {name_devices(plan, wait.at_risk)}."
}

// The words on either side of some devices' names.
table Clause       | before: Str                                        | after: Str {
  interrupts       | "This takes down "                                 | " for a moment, and no way round was found."
  strands          | "This would leave "                                | " with no path to the core, even once it's finished."
  interrupts_too   | " It also takes down "                             | " for a moment."
  strands_later    | " After the repairs above it, it also leaves "     | " with no path to the core."
  interrupts_later | " After the repairs above it, it also takes down " | " for a moment."
  endangers        | " Not known, and could go down with it: "          | "."
  endangers_later  | " After the repairs above it, "                    | " could go down with it too."
}

pub fn reason_for(plan: Plan, window: Downtime) -> Text {
  // No device goes down without being named.
  claim every loss in [window.alone, window.in_turn] {
    mentions(result, loss.interrupted)
      and mentions(result, loss.stranded)
      and mentions(result, loss.endangered)
  }

  (alone, in_turn) = (window.alone, window.in_turn)
  passing = apart_from(alone.interrupted, alone.stranded)
  var text = ""
  if alone.stranded.is_empty() {
    say(edit text, plan, :interrupts, passing)
    text.add(" {advice(plan)}")
  } else {
    say(edit text, plan, :strands, alone.stranded)
    say(edit text, plan, :interrupts_too, passing)
  }

  say(edit text, plan, :endangers, alone.endangered)

  // Usually nothing is worse for coming after other repairs.
  passing_later = apart_from(in_turn.interrupted, in_turn.stranded)
  say(edit text, plan, :strands_later, apart_from(in_turn.stranded, alone.stranded))
  say(edit text, plan, :interrupts_later, apart_from(passing_later, alone.interrupted))
  say(
    edit text,
    plan,
    :endangers_later,
    apart_from(apart_from(in_turn.endangered, alone.endangered), alone.interrupted),
  )
  text
}

// Adds a sentence about some devices, if there are any.
fn say(edit text: Text, plan: Plan, clause: Clause, devices: [Text]) {
  claim mentions(text, devices)
  claim every word: Text {
    if (old text).contains(word) { text.contains(word) }
  }

  if devices.is_empty() { return }
  text.add("{clause.before}{name_devices(plan, devices)}{clause.after}")
}

fn apart_from(devices: [Text], others: [Text]) -> List<Text> {
  devices.filter(device => not others.has(device))
}

fn advice(plan: Plan) -> Text {
  var text = "A free spare port on each side of the break would allow a temporary link."
  if plan.spares.any(it => it.is_management(plan.management_ports) or plan.hosts.has(it.device)) {
    text.add(" It can't lead through a host or a management port.")
  }

  if plan.spares.any(spare => plan.management_switches.has(spare.device)) {
    text.add(" A management switch can connect only a power strip or another of its kind.")
  }

  text
}

// A checklist, in a technician's words.
import extra/text_order
import ../compare/findings { Finding }
import ../compare/wording
import ../rules/cables { Cable, Port }
import ../rules/plan { Plan }
import ../rules/reach { connected_switches }
import ../rules/risks { not_known }
import ../rules/roles { Roles }
import ../rules/steps { Step, has_end_in_hand, pulled_from }
import ./checklist { Checklist }
import ./downtime { Downtime }
import ./waiting { Wait }

part proofs/instructions

const wait_for_link = "Wait for the link light."
const check_new_port = "If the new port isn't empty, stop and trace its cable."

pub data Instruction { order: Text, detail: Text }

// Whether the words name each port for what the step does there. This goes by `handles`, as the two
// rules do, and works out the ports apart from the code that writes the words.
pub spec fn Instruction.tells(
  self,
  plan: Plan,
  earlier: [Step],
  step: Step,
  is_temporary: Bool,
) -> Bool {
  (a, b) = (step.cable.a, step.cable.b)
  if step.handles(a) and step.handles(b) {
    cable = if is_temporary { "temporary cable" } else { "cable" }
    return if step.verb == :plug {
      @order == "Run a {cable} from " + place(plan, a) + " to " + place(plan, b)
    } else {
      @order == "Remove the {cable} between " + place(plan, a) + " and " + place(plan, b)
        and @detail == "Take out both ends."
    }
  }

  (handled, held) = if step.handles(a) { (a, b) } else { (b, a) }
  if step.verb == :unplug {
    return @order == "Unplug " + place(plan, handled)
      and @detail == "Leave its other end in " + place(plan, held) + "."
  }

  from = pulled_from(held, earlier) else return false
  @order
      == (if is_temporary { "Park in the spare port " } else { "Plug into " })
        + place(plan, handled)
    and @detail
      == "Use the end from {from.switch}:{from.name}, which leads to "
        + place(plan, held)
        + ". {check_new_port} {wait_for_link}"
}

spec fn place(plan: Plan, end: Port) -> [u8] {
  if plan.racks.get(end.switch) is some(rack) {
    "{end.switch}:{end.name} ({rack})"
  } else {
    "{end.switch}:{end.name}"
  }
}

fn Instruction.new(plan: Plan, earlier: [Step], step: Step, is_temporary: Bool) -> Instruction {
  proved require has_end_in_hand(step, earlier)
  claim result.tells(plan, earlier, step, is_temporary)

  // On a device with no table, any port may hold a cable that the report doesn't show.
  claim if step.verb == :plug {
    result.detail.contains("port isn't empty, stop and trace its cable.")
  }

  (near, far) = (located(plan, step.near()), located(plan, step.far()))
  match (step.verb, step.ends == :both) {
    (:unplug, false) => Instruction {
      order: "Unplug {near}",
      detail: "Leave its other end in {far}.",
    }
    (:unplug, true) => Instruction {
      order: "Remove the {cable_word(is_temporary)} between {near} and {far}",
      detail: "Take out both ends.",
    }
    (:plug, false) => Instruction {
      order: if is_temporary { "Park in the spare port {near}" } else { "Plug into {near}" },
      detail: "Use the end from {came_from(earlier, step).label()}, which leads to {far}. "
        + "{check_new_port} {wait_for_link}",
    }
    (:plug, true) => Instruction {
      order: "Run a {cable_word(is_temporary)} from {near} to {far}",
      detail: "If either port isn't empty, stop and trace its cable. {wait_for_link}",
    }
  }
}

pub fn instruction_at(plan: Plan, list: Checklist, at: Size) -> Instruction {
  require at < list.work.chores.size
  spec steps = list.work.sequence.steps
  claim result.tells(plan, steps[..at], steps[at], list.work.chores[at].is_temporary)

  chore = list.work.chores[at]
  Instruction(plan, list.work.sequence.steps[..at], chore.step, chore.is_temporary)
}

pub fn instructions_during(plan: Plan, window: Downtime) -> List<Instruction> {
  claim result.size == window.steps.size
  claim every at, words in result {
    words.tells(plan, window.steps[..at], window.steps[at], false)
  }

  List.filled_by(
    window.steps.size,
    at => Instruction(plan, window.steps[..at], window.steps[at], false),
  )
}

fn cable_word(is_temporary: Bool) -> Str {
  if is_temporary { "temporary cable" } else { "cable" }
}

// With two ends in hand, a technician knows them by the ports that they came out of.
fn came_from(earlier: [Step], step: Step) -> Port {
  proved require pulled_from(step.far(), earlier) is not none
  claim pulled_from(step.far(), earlier) == result
  claim never panics

  proof last_pull(step.far(), earlier)
  earlier.last_where(it => it.verb == :unplug and it.far() == step.far())?.near()
    else panic("an end is unplugged before it's plugged in")
}

fn located(plan: Plan, end: Port) -> Text {
  rack = plan.racks.get(end.switch) else return end.label()
  "{end.label()} ({rack})"
}

// Gives "kvm-a6 in rack A6 and stor-a7 in rack A7".
pub fn name_switches(plan: Plan, switches: [Text]) -> Text {
  claim mentions(result, switches)

  by_rack = switches.group_by(switch => copy plan.racks.get(switch))
  by_rack.map((rack, held) => name_in_rack(rack, held)).join(" and ")
}

fn name_in_rack(rack: Text?, held: [Text]) -> Text {
  claim mentions(result, held)

  names = held.join(", ")
  prove every switch in held { names.contains(switch) } by { prove appears_at(switch, switch, 0) }

  name = rack else return names
  "{names} in rack {name}"
}

pub spec fn mentions(text: Str, switches: [Text]) -> Bool {
  every switch in switches { text.contains(switch) }
}

// The words on either side of some switches' names.
table Clause       | before: Str                                        | after: Str {
  interrupts       | "This takes down "                                 | " for a moment, and no way round was found."
  strands          | "This would leave "                                | " with no path to the core, even once it's finished."
  interrupts_too   | " It also takes down "                             | " for a moment."
  strands_later    | " After the repairs above it, it also leaves "     | " with no path to the core."
  interrupts_later | " After the repairs above it, it also takes down " | " for a moment."
  endangers        | " Not known, and could go down with it: "          | "."
  endangers_later  | " After the repairs above it, "                    | " could go down with it too."
}

pub fn reason_for(plan: Plan, window: Downtime) -> Text {
  // No device goes down without being named.
  claim every loss in [window.alone, window.in_turn] {
    mentions(result, loss.interrupted)
      and mentions(result, loss.stranded)
      and mentions(result, loss.endangered)
  }

  (alone, in_turn) = (window.alone, window.in_turn)
  passing = apart_from(alone.interrupted, alone.stranded)
  var text = ""
  if alone.stranded.is_empty() {
    say(edit text, plan, :interrupts, passing)
    text.add(" {advice(plan)}")
  } else {
    say(edit text, plan, :strands, alone.stranded)
    say(edit text, plan, :interrupts_too, passing)
  }

  say(edit text, plan, :endangers, alone.endangered)

  // Usually nothing is worse for coming after other repairs.
  passing_later = apart_from(in_turn.interrupted, in_turn.stranded)
  say(edit text, plan, :strands_later, apart_from(in_turn.stranded, alone.stranded))
  say(edit text, plan, :interrupts_later, apart_from(passing_later, alone.interrupted))
  say(
    edit text,
    plan,
    :endangers_later,
    apart_from(apart_from(in_turn.endangered, alone.endangered), alone.interrupted),
  )
  text
}

pub const waiting_advice = "These are safe by the cables that were seen, but not if some "
  + "unchecked ones are there. Paste more tables first."

pub const skipped_advice = "These are still marked for repair. Leave their cables as they are."

pub const downtime_advice = "After making one, paste a fresh report before any more numbered steps."

pub fn reason_to_wait(plan: Plan, wait: Wait) -> Text {
  claim mentions(result, wait.at_risk)

  "At risk: {name_switches(plan, wait.at_risk)}."
}

// Adds a sentence about some switches, if there are any.
fn say(edit text: Text, plan: Plan, clause: Clause, switches: [Text]) {
  claim mentions(text, switches)
  claim every word: Text {
    if (old text).contains(word) { text.contains(word) }
  }

  if switches.is_empty() { return }
  text.add("{clause.before}{name_switches(plan, switches)}{clause.after}")
}

fn apart_from(switches: [Text], others: [Text]) -> List<Text> {
  switches.filter(switch => not others.has(switch))
}

fn advice(plan: Plan) -> Text {
  var text = "A free spare port on each side of the break would allow a temporary link."
  if plan.spares.any(spare => plan.is_management(spare) or plan.hosts.has(spare.switch)) {
    text.add(" It can't lead through a host or a management port.")
  }

  if plan.spares.any(spare => plan.management_switches.has(spare.switch)) {
    text.add(" A management switch can connect only a power strip or another of its kind.")
  }

  text
}

// A server is never known by its name, so the checklist says what it takes for granted.
pub fn server_warning(plan: Plan) -> Str? {
  if plan.has_host_line { return none }
  "Servers are being taken to pass traffic, and a “host:” line in the plan corrects this."
}

// The steps don't protect these devices, and a misread report can make that the whole row.
pub fn cut_off_warning(plan: Plan, list: Checklist) -> Text? {
  row = list.work.sequence
  reported = Set.of(row.start.flat_map(cable => [cable.a.switch, cable.b.switch]))
  dark = plan.switches()
    .union(reported)
    .difference(connected_switches(row.roles, row.start + row.unchecked))
  if dark.is_empty() { return none }
  "Already cut off in the report: {name_switches(plan, dark.keys())}."
}

pub fn not_known_warning(plan: Plan, list: Checklist) -> Text? {
  row = list.work.sequence
  unsure = not_known(row.roles, row.start, row.unchecked)
  if unsure.is_empty() { return none }
  "Whether these are connected is not known: {name_briefly(plan, unsure)}."
}

// Gives "srv1 in rack R1 and rack R2", if these are all of R2's devices but not all of R1's.
fn name_briefly(plan: Plan, devices: Set<Text>) -> Text {
  partial = Set.of(plan.racks.keys().filter(it => not devices.has(it)).map(it => plan.racks[it]))
  in_order = devices.keys().sorted_by(device => {
    rack = plan.racks.get(device)
    (rack is none, text_order.sort_key(rack else ""), text_order.sort_key(device))
  })

  in_order
    .group_by(device => copy plan.racks.get(device))
    .map((rack, held) => match rack {
      some(name) if not partial.has(name) => "rack {name}"
      else => name_in_rack(rack, held)
    })
    .join(" and ")
}

pub fn unchecked_warning(roles: Roles, unchecked: [Cable]) -> Text? {
  if unchecked.is_empty() { return none }
  count = "Not checked: {unchecked.size.with_noun("planned cable", "planned cables")}."
  var switches = Set.of(unchecked.flat_map(cable => [cable.a.switch, cable.b.switch]))
    .difference(roles.hosts)
    .into_list()
  if switches.is_empty() { return count }

  text_order.sort_by(edit switches, name => name)
  tables = if switches.size == 1 { "table" } else { "tables" }
  "{count} Paste the {tables} of {switches.join(", ")}."
}

pub fn ask_for_table(unaccounted: Cable) -> Text {
  Cable { a, b } = unaccounted
  devices: Text = if a.switch == b.switch { a.switch } else { "{a.switch} or {b.switch}" }
  "The cable between {a.label()} and {b.label()}. Paste the table of {devices}."
}

// A run of steps that are for one repair. `steps` are positions in the checklist.
pub data Section { key first: Size, finding: Finding, steps: List<Size> }

pub spec fn is_under(section: Section, list: Checklist) -> Bool {
  every at in section.steps {
    at < list.work.chores.size and list.repairs.get(list.work.chores[at].repair) == section.finding
  }
}

pub fn sections_of(list: Checklist) -> List<Section> {
  // Every step is shown once, in order, under its own repair.
  claim result.flat_map(section => section.steps) == range_list(0, list.work.chores.size)
  claim every section in result { is_under(section, list) }

  var sections = List<Section>()
  for at, chore in list.work.chores {
    invariant sections.flat_map(section => section.steps) == range_list(0, at)
    invariant every section in sections { is_under(section, list) }
    invariant at == 0
      or (sections.last() is some(last)
        and list.repairs.get(list.work.chores[at - 1].repair) == last.finding)

    if at == 0 or list.work.chores[at - 1].repair != chore.repair {
      sections.push(Section { first: at, finding: list.repairs[chore.repair], steps: [] })
    }

    sections[sections.size - 1].steps.push(at)
  }

  sections
}

// The whole checklist, to paste into a ticket.
pub fn as_text(plan: Plan, list: Checklist, steps_done: Size) -> Text {
  var text = "REPAIR CHECKLIST\nDo the steps in order.\n"
  warnings: List<Text?> = [
    server_warning(plan).map(warning => Text(warning)),
    unchecked_warning(list.work.sequence.roles, list.work.sequence.unchecked),
    cut_off_warning(plan, list),
    not_known_warning(plan, list),
  ]

  for warning in warnings.filter_map(it => it) { text.add("{warning}\n") }
  for section in sections_of(list) {
    text.add("\n{wording.headline(section.finding)}\n")
    for at in section.steps {
      words = instruction_at(plan, list, at)
      text.add(
        "[{if at < steps_done { "x" } else { " " }}] {at + 1}. {words.order}. {words.detail}\n"
      )
    }
  }

  if not list.skipped.is_empty() { text.add("\nSKIPPED\n{skipped_advice}\n") }
  for finding in list.skipped { text.add("\n{wording.headline(finding)}\n") }

  if not list.waiting.is_empty() { text.add("\nWAITING\n{waiting_advice}\n") }
  for wait in list.waiting {
    text.add("\n{wording.headline(list.repairs[wait.repair])}\n{reason_to_wait(plan, wait)}\n")
  }

  if not list.downtime.is_empty() {
    text.add(
      "\nNEEDS DOWNTIME\nDo these after the steps above, from the top down. {downtime_advice}\n"
    )
  }

  for window in list.downtime {
    text.add("\n{wording.headline(list.repairs[window.repair])}\n{reason_for(plan, window)}\n")
    for words in instructions_during(plan, window) { text.add("- {words.order}. {words.detail}\n") }
  }

  text
}

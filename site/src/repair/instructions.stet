// A checklist, in a technician's words.
import ../compare/findings { Finding }
import ../compare/wording
import ../rules/cables { Port }
import ../rules/plan { Plan }
import ../rules/steps { Step }
import ./checklist { Checklist, Downtime }

pub data Instruction { order: Text, detail: Text }

pub fn instruction_for(plan: Plan, step: Step, is_temporary: Bool) -> Instruction {
  (near, far) = (located(plan, step.near()), located(plan, step.far()))
  (order, detail): (Text, Text) = match (step.verb, step.ends == :both, is_temporary) {
    (:unplug, false, _) => ("Unplug {near}", "Leave its other end in {far}.")
    (:unplug, true, false) => ("Remove the cable between {near} and {far}", "Take out both ends.")
    (:unplug, true, true) =>
      ("Remove the temporary cable between {near} and {far}", "Take out both ends.")
    (:plug, false, false) => ("Plug into {near}", "Use the loose end from {far}. {wait_for_link}")
    (:plug, false, true) =>
      ("Park in the spare port {near}", "Use the loose end from {far}. {wait_for_link}")
    (:plug, true, false) => (
      "Run a cable from {near} to {far}",
      "If either port isn't empty, stop and trace its cable. {wait_for_link}",
    )
    (:plug, true, true) =>
      ("Run a temporary cable from {near} to {far}", "Both ports are spare. {wait_for_link}")
  }

  Instruction { order, detail }
}

const wait_for_link = "Wait for the link light."

fn located(plan: Plan, end: Port) -> Text {
  rack = plan.racks.get(end.switch) else return end.label()
  "{end.label()} ({rack})"
}

// Gives "kvm-a6 in rack A6 and stor-a7 in rack A7".
pub fn name_switches(plan: Plan, switches: [Text]) -> Text {
  by_rack = switches.group_by(switch => copy plan.racks.get(switch))
  by_rack
    .map((rack, held) => {
      if rack is some(name) { "{held.join(", ")} in rack {name}" } else { held.join(", ") }
    })
    .join(" and ")
}

pub fn reason_for(plan: Plan, window: Downtime) -> Text {
  if not window.stranded.is_empty() {
    return "This would leave {name_switches(plan, window.stranded)} with no path to the core, even once it's finished."
  }

  "This takes down {name_switches(plan, window.interrupted)} for a moment, and no way round was found. A free spare port on each side of the break would allow a temporary link."
}

// A run of steps that are for one repair. `steps` are positions in the checklist.
pub data Section { key first: Size, finding: Finding, steps: List<Size> }

pub fn sections_of(list: Checklist) -> List<Section> {
  var sections = List<Section>()
  for at, chore in list.work.chores {
    if at == 0 or list.work.chores[at - 1].repair != chore.repair {
      sections.push(Section { first: at, finding: list.repairs[chore.repair], steps: [] })
    }

    sections[sections.size - 1].steps.push(at)
  }

  sections
}

// The whole checklist, to paste into a ticket.
pub fn as_text(plan: Plan, list: Checklist, steps_done: Size) -> Text {
  var text = "REPAIR CHECKLIST\nDo the steps in order.\n"
  for section in sections_of(list) {
    text.add("\n{wording.headline(section.finding)}\n")
    for at in section.steps {
      chore = list.work.chores[at]
      words = instruction_for(plan, chore.step, chore.is_temporary)
      text.add(
        "[{if at < steps_done { "x" } else { " " }}] {at + 1}. {words.order}. {words.detail}\n"
      )
    }
  }

  if not list.downtime.is_empty() {
    text.add("\nNEEDS DOWNTIME\nDo these after the steps above.\n")
  }

  for window in list.downtime {
    text.add("\n{wording.headline(list.repairs[window.repair])}\n{reason_for(plan, window)}\n")
    for step in window.steps {
      words = instruction_for(plan, step, false)
      text.add("- {words.order}. {words.detail}\n")
    }
  }

  text
}

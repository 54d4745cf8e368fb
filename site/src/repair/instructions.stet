// Each step, in a technician's words.
import ../rules/cables { Port }
import ../rules/plan { Plan }
import ../rules/steps { Step, has_end_in_hand, pulled_from }
import ./checklist { Checklist }
import ./downtime { Downtime }

part proofs/instructions

const wait_for_link = "Wait for the link light."
const check_new_port = "If the new port isn't empty, stop and trace its cable."

// The `command` says what to do, as in "Unplug s1:Eth7".
pub data Instruction { command: Text, detail: Text }

// Whether the words name each port for what the step does there. This goes by `handles`, as the two
// rules do, and works out the ports apart from the code that writes the words.
pub spec fn Instruction.tells(
  self,
  plan: Plan,
  earlier: [Step],
  step: Step,
  is_temporary: Bool,
) -> Bool {
  (a, b) = (step.cable.a, step.cable.b)
  if step.handles(a) and step.handles(b) {
    cable = if is_temporary { "temporary cable" } else { "cable" }
    return if step.verb == :plug {
      @command == "Run a {cable} from " + place(plan, a) + " to " + place(plan, b)
    } else {
      @command == "Remove the {cable} between " + place(plan, a) + " and " + place(plan, b)
        and @detail == "Take out both ends."
    }
  }

  (handled, held) = if step.handles(a) { (a, b) } else { (b, a) }
  if step.verb == :unplug {
    return @command == "Unplug " + place(plan, handled)
      and @detail == "Leave its other end in " + place(plan, held) + "."
  }

  from = pulled_from(held, earlier) else return false
  @command
      == (if is_temporary { "Park in the spare port " } else { "Plug into " })
        + place(plan, handled)
    and @detail
      == "Use the end from {from.device}:{from.name}, which leads to "
        + place(plan, held)
        + ". {check_new_port} {wait_for_link}"
}

spec fn place(plan: Plan, end: Port) -> [u8] {
  if plan.racks.get(end.device) is some(rack) {
    "{end.device}:{end.name} ({rack})"
  } else {
    "{end.device}:{end.name}"
  }
}

fn Instruction.new(plan: Plan, earlier: [Step], step: Step, is_temporary: Bool) -> Instruction {
  proved require has_end_in_hand(step, earlier)
  claim result.tells(plan, earlier, step, is_temporary)

  // On a device with no table, any port may hold a cable that the report doesn't show.
  claim if step.verb == :plug {
    result.detail.contains("port isn't empty, stop and trace its cable.")
  }

  (near, far) = (located(plan, step.near()), located(plan, step.far()))
  match (step.verb, step.ends == :both) {
    (:unplug, false) => Instruction {
      command: "Unplug {near}",
      detail: "Leave its other end in {far}.",
    }
    (:unplug, true) => Instruction {
      command: "Remove the {cable_word(is_temporary)} between {near} and {far}",
      detail: "Take out both ends.",
    }
    (:plug, false) => Instruction {
      command: if is_temporary { "Park in the spare port {near}" } else { "Plug into {near}" },
      detail: "Use the end from {came_from(earlier, step).label()}, which leads to {far}. "
        + "{check_new_port} {wait_for_link}",
    }
    (:plug, true) => Instruction {
      command: "Run a {cable_word(is_temporary)} from {near} to {far}",
      detail: "If either port isn't empty, stop and trace its cable. {wait_for_link}",
    }
  }
}

pub fn instruction_at(plan: Plan, list: Checklist, at: Size) -> Instruction {
  require at < list.work.chores.size
  spec steps = list.work.sequence.steps
  claim result.tells(plan, steps[..at], steps[at], list.work.chores[at].is_temporary)

  chore = list.work.chores[at]
  Instruction(plan, list.work.sequence.steps[..at], chore.step, chore.is_temporary)
}

pub fn instructions_during(plan: Plan, window: Downtime) -> List<Instruction> {
  claim result.size == window.steps.size
  claim every at, words in result {
    words.tells(plan, window.steps[..at], window.steps[at], false)
  }

  List.filled_by(
    window.steps.size,
    at => Instruction(plan, window.steps[..at], window.steps[at], false),
  )
}

fn cable_word(is_temporary: Bool) -> Str {
  if is_temporary { "temporary cable" } else { "cable" }
}

// With two ends in hand, a technician knows them by the ports that they came out of.
fn came_from(earlier: [Step], step: Step) -> Port {
  proved require pulled_from(step.far(), earlier) is not none
  claim pulled_from(step.far(), earlier) == result
  claim never panics

  proof last_pull(step.far(), earlier)
  earlier.last_where(it => it.verb == :unplug and it.far() == step.far())?.near()
    else panic("an end is unplugged before it's plugged in")
}

fn located(plan: Plan, end: Port) -> Text {
  rack = plan.racks.get(end.device) else return end.label()
  "{end.label()} ({rack})"
}

// How a checklist is set out, on the screen and in the copy.
import ../compare/findings { Finding }
import ../compare/wording
import ../rules/plan { Plan }
import ./checklist { Checklist }
import ./instructions { instruction_at, instructions_during }
import ./reasons { reason_for, reason_to_wait }
import ./warnings { cut_off_warning, not_known_warning, server_warning, unchecked_warning }

pub const waiting_advice = "These are safe by the cables that were seen, but not if some "
  + "unchecked ones are there. Paste more tables first."

pub const skipped_advice = "These are still marked for repair. Leave their cables as they are."

pub const downtime_advice = "After making one, paste a fresh report before any more numbered steps."

// A run of steps that are for one repair. `steps` are positions in the checklist.
pub data Section { key first: Size, finding: Finding, steps: List<Size> }

pub spec fn is_under(section: Section, list: Checklist) -> Bool {
  every at in section.steps {
    at < list.work.chores.size and list.repairs.get(list.work.chores[at].repair) == section.finding
  }
}

pub fn sections_of(list: Checklist) -> List<Section> {
  // Every step is shown once, in order, under its own repair.
  claim result.flat_map(section => section.steps) == range_list(0, list.work.chores.size)
  claim every section in result { is_under(section, list) }

  var sections = List<Section>()
  for at, chore in list.work.chores {
    invariant sections.flat_map(section => section.steps) == range_list(0, at)
    invariant every section in sections { is_under(section, list) }
    invariant at == 0
      or (sections.last() is some(last)
        and list.repairs.get(list.work.chores[at - 1].repair) == last.finding)

    if at == 0 or list.work.chores[at - 1].repair != chore.repair {
      sections.push(Section { first: at, finding: list.repairs[chore.repair], steps: [] })
    }

    sections[sections.size - 1].steps.push(at)
  }

  sections
}

// The whole checklist, to paste into a ticket.
pub fn as_text(plan: Plan, list: Checklist, steps_done: Size) -> Text {
  var text = "REPAIR CHECKLIST\nDo the steps in order.\n"
  warnings: List<Text?> = [
    server_warning(plan).map(warning => Text(warning)),
    unchecked_warning(list.work.sequence.roles, list.work.sequence.unchecked),
    cut_off_warning(plan, list),
    not_known_warning(plan, list),
  ]

  for warning in warnings.filter_map(it => it) { text.add("{warning}\n") }
  for section in sections_of(list) {
    text.add("\n{wording.headline(section.finding)}\n")
    for at in section.steps {
      words = instruction_at(plan, list, at)
      text.add(
        "[{if at < steps_done { "x" } else { " " }}] {at + 1}. {words.command}. {words.detail}\n"
      )
    }
  }

  if not list.skipped.is_empty() { text.add("\nSKIPPED\n{skipped_advice}\n") }
  for finding in list.skipped { text.add("\n{wording.headline(finding)}\n") }

  if not list.waiting.is_empty() { text.add("\nWAITING\n{waiting_advice}\n") }
  for wait in list.waiting {
    text.add("\n{wording.headline(list.repairs[wait.repair])}\n{reason_to_wait(plan, wait)}\n")
  }

  if not list.downtime.is_empty() {
    text.add(
      "\nNEEDS DOWNTIME\nDo these after the steps above, from the top down. {downtime_advice}\n"
    )
  }

  for window in list.downtime {
    text.add("\n{wording.headline(list.repairs[window.repair])}\n{reason_for(plan, window)}\n")
    for words in instructions_during(plan, window) {
      text.add("- {words.command}. {words.detail}\n")
    }
  }

  text
}

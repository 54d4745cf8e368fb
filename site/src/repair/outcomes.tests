// Short ways to read a checklist in tests.
import ../job/survey { Survey }
import ../rules/plan { Plan }
import ./checklist { Checklist, make_checklist }
import ./instructions { instruction_at }
import ./sections { as_text }

pub fn commands_in(plan: Plan, list: Checklist) -> List<Text> {
  List.filled_by(list.work.chores.size, at => instruction_at(plan, list, at).command)
}

// The numbered steps, then what each waiting repair risks, and then what each downtime takes down.
pub fn outcome_of(plan: Plan, list: Checklist) -> List<Text> {
  commands_in(plan, list)
    + list.waiting.map(wait => "Waits for {wait.at_risk.join(" ")}")
    + list.downtime.map(window => "Downtime for {window.alone.interrupted.join(" ")}")
}

// The lines of the copy, if everything is to be repaired.
pub fn text_for(plan_text: Str, report_text: Str, steps_done: Size = 0) -> List<Text> {
  survey = Survey(plan_text, report_text)
  list = make_checklist(survey.plan, survey.seen, survey.findings, survey.unchecked)
  as_text(survey.plan, list, steps_done).lines().map(line => Text(line))
}

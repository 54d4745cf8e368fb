// Short ways to read a checklist in tests.
import ../job/survey { Survey }
import ./checklist { make_checklist }
import ./sections { as_text }

// The lines of the copy, if everything is to be repaired.
pub fn text_for(plan_text: Str, report_text: Str, steps_done: Size = 0) -> List<Text> {
  survey = Survey(plan_text, report_text)
  list = make_checklist(survey.plan, survey.seen, survey.findings, survey.unchecked)
  as_text(survey.plan, list, steps_done).lines().map(line => Text(line))
}

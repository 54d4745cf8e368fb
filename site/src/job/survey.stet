// All that follows from the two pasted texts.
import ../compare/findings { Finding, find_all }
import ../reading/lines { Problem }
import ../reading/plan_text { read_plan }
import ../reading/report { read_report }
import ../rules/cables { Wiring }
import ../rules/plan { Plan }

pub data Survey {
  plan: Plan,
  seen: Wiring,
  plan_problems: List<Problem>,
  report_problems: List<Problem>,
  findings: List<Finding> = [],
}

pub fn Survey.new(plan_text: Str, report_text: Str) -> Survey {
  reading = read_plan(plan_text)
  report = read_report(report_text, reading.plan.switches())
  var survey = Survey {
    plan: reading.plan,
    seen: report.wiring,
    plan_problems: reading.problems,
    report_problems: report.problems,
  }

  if survey.is_complete() { survey.findings = find_all(survey.plan, survey.seen) }
  survey
}

// A line that couldn't be read may be the one that says a port is taken, so nothing is compared
// until there are none.
pub fn Survey.is_complete(self) -> Bool {
  @plan_problems.is_empty()
    and @report_problems.is_empty()
    and not @plan.wiring.cables.is_empty()
    and not @seen.cables.is_empty()
}

pub fn Survey.count_as_planned(self) -> Int { @plan.wiring.cables.count(cable => @seen.has(cable)) }

// All that follows from the two pasted texts.
import ../compare/changes { times_planned, uses_port }
import ../compare/findings {
  Finding, are_independent, cover_the_differences, find_all, findings_are_independent,
  findings_avoid_empty_port, share_no_port,
}
import ../reading/lines { Problem }
import ../reading/plan_text { read_plan }
import ../reading/report { read_report }
import ../repair/agenda { Chore }
import ../repair/checklist { Checklist, make_checklist }
import ../repair/work { Work }
import ../rules/cables { Cable, Port, Wiring }
import ../rules/doubts { could_be_in_doubt, doubts_behind, doubts_that_matter }
import ../rules/plan { Plan }
import ../rules/unchecked { is_unaccounted, is_unchecked, unaccounted_cables, unchecked_cables }

pub type Survey {
  pub readonly plan: Plan,
  pub readonly seen: Wiring,
  // The ports of seen cables that the report doesn't name.
  pub readonly assumed: Set<Port>,
  // The devices whose tables the report has.
  pub readonly tabled: Set<Text>,
  pub readonly unchecked: List<Cable>,
  pub readonly unaccounted: List<Cable>,
  pub readonly plan_problems: List<Problem>,
  pub readonly report_problems: List<Problem>,
  pub readonly findings: List<Finding> = [],
}
  claim are_independent(@findings, @seen.cables)
  claim every cable: Cable {
    @unchecked.has(cable) == is_unchecked(cable, @plan.wiring, @seen, @tabled)
  }
  claim every cable: Cable {
    @unaccounted.has(cable) == is_unaccounted(cable, @plan.wiring, @seen, @tabled)
  }
  claim avoid_ports_of(@findings, @unchecked)

spec fn avoid_ports_of(found: [Finding], cables: [Cable]) -> Bool {
  every end: Port {
    if cables.any(cable => cable.has(end)) { not found.any(it => uses_port(it.changes, end)) }
  }
}

pub fn Survey.new(plan_text: Str, report_text: Str) -> Survey {
  claim if result.is_complete() {
    cover_the_differences(
      result.findings,
      result.plan.wiring.without(result.unchecked),
      result.seen,
    )
  } else {
    result.findings.is_empty()
  }

  claim share_no_port(result.findings)

  // Each planned cable is exactly one of these: in place, in a difference, or unchecked.
  claim if result.is_complete() {
    every cable in result.plan.wiring.cables {
      in_place = if result.seen.cables.has(cable) { 1 } else { 0 }
      differing = result.findings.sum(finding => times_planned(finding.changes, cable))
      in_place + differing + (if result.unchecked.has(cable) { 1 } else { 0 }) == 1
    }
  }

  // The report needs the plan's names, and the plan's patterns need the report's devices.
  planned = read_plan(plan_text).plan
  report = read_report(report_text, planned)
  unplanned = report.wiring.devices().difference(planned.devices())
  reading = read_plan(plan_text, unplanned: unplanned.keys())
  var survey = Survey {
    plan: reading.plan,
    seen: report.wiring,
    assumed: report.assumed,
    tabled: report.tabled,
    unchecked: unchecked_cables(reading.plan.wiring, report.wiring, report.tabled),
    unaccounted: unaccounted_cables(reading.plan.wiring, report.wiring, report.tabled),
    plan_problems: reading.problems,
    report_problems: report.problems,
  }

  if survey.is_complete() {
    checked = Plan { ..survey.plan, wiring: survey.plan.wiring.without(survey.unchecked) }
    found = find_all(checked, survey.seen)
    proof findings_are_independent(found, checked.wiring, survey.seen)
    proof findings_avoid_unchecked(
      found, survey.plan.wiring, checked.wiring, survey.seen, survey.unchecked,
    )
    survey.findings = found
  }

  survey
}

proof fn findings_avoid_unchecked(
  found: [Finding],
  planned: Wiring,
  checked: Wiring,
  seen: Wiring,
  unchecked: [Cable],
) {
  require cover_the_differences(found, checked, seen)
  require every cable in checked.cables { planned.cables.has(cable) and not unchecked.has(cable) }
  require every cable in unchecked {
    planned.cables.has(cable) and not seen.cables.any(it => it.has(cable.a) or it.has(cable.b))
  }

  claim avoid_ports_of(found, unchecked)

  prove every cable in unchecked {
    every end: Port {
      if cable.has(end) { not found.any(it => uses_port(it.changes, end)) }
    }
  } by {
    prove every other in planned.cables { other.has(end) == (other == cable) }
    findings_avoid_empty_port(found, checked, seen, end)
  }
}

// A line that couldn't be read may be the one that says a port is taken, so nothing is compared
// until there are none.
pub fn Survey.is_complete(self) -> Bool {
  @plan_problems.is_empty()
    and @report_problems.is_empty()
    and not @plan.wiring.cables.is_empty()
    and not (@seen.cables.is_empty() and @tabled.is_empty())
}

pub fn Survey.count_as_planned(self) -> Int { @plan.wiring.cables.count(cable => @seen.has(cable)) }

// The unplanned devices that the plan has to explain before there can be a checklist.
pub fn Survey.doubts(self) -> List<Text> {
  claim result.is_empty() == not could_be_in_doubt(@plan.roles(@seen), @seen.cables, @unchecked)
  claim every device in result { @plan.roles(@seen).doubtful.has(device) }

  roles = @plan.roles(@seen)
  in_report = doubts_that_matter(roles, @seen.cables)
  if in_report.is_empty() { doubts_behind(@unchecked, roles, @seen.cables) } else { in_report }
}

// Why there's no checklist. Doubts can be slow to find, so they're the reason only if no cable is.
pub type Withheld = unaccounted | doubtful(devices: List<Text>)

spec fn Survey.must_withhold(self) -> Bool {
  could_be_in_doubt(@plan.roles(@seen), @seen.cables, @unchecked)
    or any cable: Cable { is_unaccounted(cable, @plan.wiring, @seen, @tabled) }
}

// Returns none if there can be a checklist. No decision has a say in that.
pub fn Survey.withheld(self) -> Withheld? {
  claim (result is not none) == @must_withhold()

  prove @unaccounted.is_empty() or @unaccounted.has(@unaccounted[0])
  if not @unaccounted.is_empty() { return :unaccounted }
  devices = @doubts()
  if devices.is_empty() { none } else { :doubtful(devices) }
}

// A checklist is made only from the survey's own findings, which are known to be independent.
pub fn Survey.checklist_for(
  self,
  marked: [Finding],
  skipped: [Finding] = [],
  kept: [Chore] = [],
) -> Checklist {
  claim result.is_withheld == @must_withhold()
  claim if @must_withhold() {
    result.work.chores.is_empty() and result.downtime.is_empty() and result.waiting.is_empty()
  } else {
    result.repairs == @findings.filter(it => marked.has(it) and not skipped.has(it))
      and result.skipped == @findings.filter(it => marked.has(it) and skipped.has(it))
  }

  // The checklist leaves a skipped repair's cables as they were reported.
  claim every finding in result.skipped {
    every cable: Cable {
      if finding.touches(:link(cable)) {
        result.work.sequence.links.has(cable) == @seen.cables.has(cable)
      }
    }
  }

  // An unchecked cable gets no step, and nothing is ever plugged into one of its ports.
  claim every cable in @unchecked {
    result.leaves_alone(cable.a) and result.leaves_alone(cable.b)
  }

  claim result.work.sequence.start == @seen.cables and result.work.sequence.unchecked == @unchecked
  claim identical(result.work.sequence.roles, @plan.roles(@seen))

  if @withheld() is not none {
    return Checklist {
      repairs: [],
      work: Work(@plan.roles(@seen), @seen, @unchecked),
      downtime: [],
      waiting: [],
      is_withheld: true,
    }
  }

  repairs = @findings.filter(it => marked.has(it) and not skipped.has(it))
  list = make_checklist(@plan, @seen, repairs, @unchecked, kept)
  prove every cable in @unchecked { list.leaves_alone(cable.a) and list.leaves_alone(cable.b) }
  prove every finding in @findings {
    every cable: Cable {
      if skipped.has(finding) and finding.touches(:link(cable)) {
        not list.puts_in(cable) and not list.takes_out(cable)
      }
    }
  } by {
    no_other_repair_has(cable, finding, @findings, list)
  }

  Checklist { ..list, skipped: @findings.filter(it => marked.has(it) and skipped.has(it)) }
}

proof fn no_other_repair_has(cable: Cable, owner: Finding, found: [Finding], list: Checklist) {
  require found.has(owner) and owner.touches(:link(cable))
  require found.count(it => it.touches(:link(cable))) <= 1
  require every repair in list.repairs { found.has(repair) and repair != owner }
  claim not list.puts_in(cable) and not list.takes_out(cable)

  prove every repair in list.repairs { not repair.touches(:link(cable)) }
}

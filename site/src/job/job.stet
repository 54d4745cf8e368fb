// What the technician has pasted, decided and done. This is all that's saved.
import format { Flat }
import json { Json }
import ../compare/findings { Finding }
import ../repair/agenda { Chore }
import ./editions { Stamp, current_edition }

pub type Decision = accept | repair
pub Decision is Json

// The checklist is worked out from the texts and the decisions. If they could change once a step
// had been ticked, the ticks would pass to different steps. So every method here leaves them alone
// while the job is under way. Skips can change then, so the ticked steps are kept with them.
pub type Job {
  pub readonly plan_text: Text = "",
  pub readonly report_text: Text = "",
  // These are kept by each finding's id.
  pub readonly decisions: Map<Text, Decision> = Map(),
  // The ids of the repairs that are skipped.
  pub readonly skipped: Set<Text> = Set(),
  // The steps that the checklist has to begin with. They count only the repairs that aren't
  // skipped. They outlast their ticks, until a text, a decision or a skip is changed.
  pub readonly kept_steps: List<Chore> = [],
  pub readonly steps_done: Size = 0,
  // Which edition of the page made the steps that are ticked. Its fields are saved as the job's.
  stamp: Flat<Stamp> = Flat(Stamp.blank()),
}

pub Job is Json

pub fn Job.edition(self) -> Size { @stamp.value.edition() }

fn Job.stamp_as_current(edit self) { @stamp = Flat(Stamp.current()) }

pub fn Job.new(plan_text: Str = "", report_text: Str = "") -> Job { Job { plan_text, report_text } }

const example_plan: Str = embed "example_plan.txt"
const example_report: Str = embed "example_report.txt"

pub fn Job.example() -> Job { Job(plan_text: example_plan, report_text: example_report) }

pub fn Job.is_example(self) -> Bool {
  @plan_text == example_plan and @report_text == example_report
}

pub fn Job.is_under_way(self) -> Bool { @steps_done > 0 }

pub fn Job.set_plan(edit self, text: Str) {
  claim if old @steps_done > 0 { identical(self, old self) } else { @plan_text == text }
  claim identical(self, Job { ..old self, plan_text: @plan_text, kept_steps: @kept_steps })
  claim @kept_steps == if @plan_text == old @plan_text { old @kept_steps } else { [] }

  if @is_under_way() or @plan_text == text { return }
  @plan_text = text
  @kept_steps = []
}

pub fn Job.set_report(edit self, text: Str) {
  claim if old @steps_done > 0 { identical(self, old self) } else { @report_text == text }
  claim identical(self, Job { ..old self, report_text: @report_text, kept_steps: @kept_steps })
  claim @kept_steps == if @report_text == old @report_text { old @kept_steps } else { [] }

  if @is_under_way() or @report_text == text { return }
  @report_text = text
  @kept_steps = []
}

// A decision of none takes back the one that was made. Any change ends a skip.
pub fn Job.decide(edit self, id: Str, decision: Decision?) {
  claim if old @steps_done > 0 { identical(self, old self) } else { @decisions.get(id) == decision }
  claim identical(self, Job {
    ..old self,
    decisions: @decisions,
    skipped: @skipped,
    kept_steps: @kept_steps,
  })

  claim @kept_steps
    == if @decisions.get(id) == (old @decisions).get(id) { old @kept_steps } else { [] }
  claim every other: Text {
    other == id or @decisions.get(other) == (old @decisions).get(other)
  }

  claim every other: Text {
    @skipped.has(other)
      == ((old @skipped).has(other) and @decisions.get(other) == (old @decisions).get(other))
  }

  if @is_under_way() or @decisions.get(id) == decision { return }
  @kept_steps = []
  _ = @skipped.swap_remove(id)
  if decision is some(chosen) { @decisions[id] = chosen } else { _ = @decisions.swap_remove(id) }
}

pub fn Job.decision_on(self, finding: Finding) -> Decision? { @decisions.get(finding.id()) }

pub fn Job.marked(self, decision: Decision?, found: [Finding]) -> List<Finding> {
  found.filter(finding => @decision_on(finding) == decision)
}

pub fn Job.skipped_among(self, found: [Finding]) -> List<Finding> {
  found.filter(finding => @skipped.has(finding.id()))
}

// `kept` has the ticked steps, unless the checklist will begin with them anyway.
pub fn Job.set_skipped(edit self, id: Str, is_skipped: Bool, kept: [Chore] = []) {
  claim identical(self, Job {
    ..old self,
    skipped: @skipped,
    kept_steps: @kept_steps,
    stamp: @stamp,
  })

  claim every other: Text {
    @skipped.has(other) == if other == id { is_skipped } else { (old @skipped).has(other) }
  }

  claim @kept_steps == kept
  claim if @steps_done > 0 { @edition() == current_edition }

  if is_skipped { _ = @skipped.add(id) } else { _ = @skipped.swap_remove(id) }
  @kept_steps = kept

  // An older edition's steps had no skips, so they can't be compared with these.
  if @is_under_way() { @stamp_as_current() }
}

// Whether two jobs agree in all that a checklist is worked out from.
spec fn Job.has_steps_of(self, other: Job) -> Bool {
  identical(self, Job { ..other, steps_done: @steps_done, stamp: @stamp })
}

// The order is what keeps the racks connected, so only the next step can be ticked, and only the
// last tick taken back. Steps count from 0.
pub fn Job.set_ticked(edit self, step: Size, is_ticked: Bool) {
  spec done = old @steps_done
  claim @has_steps_of(old self)
  claim @edition() == if done == 0 and @steps_done == 1 { current_edition } else { old @edition() }
  claim (@steps_done == done + 1) == (is_ticked and step == done)
  claim (@steps_done == done - 1) == (not is_ticked and step == done - 1)
  claim done - 1 <= @steps_done <= done + 1

  if is_ticked and step == @steps_done {
    if step == 0 { @stamp_as_current() }
    @steps_done += 1
  }

  if not is_ticked and step + 1 == @steps_done { @steps_done -= 1 }
}

pub fn Job.untick_all(edit self) {
  claim @has_steps_of(old self) and @steps_done == 0 and @edition() == old @edition()

  @steps_done = 0
}

// The job with no ticks, and its steps in their usual order.
pub fn Job.restarted(take self) -> Job { Job { ..self, kept_steps: [], steps_done: 0 } }

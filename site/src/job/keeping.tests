import random
import ../repair/checklist { make_checklist }
import ../repair/floor { Floor }
import ../rules/helpers { pasted }
import ../rules/random_rows { Row, glimpse_of, racked_row }
import ./decided_jobs { Visit, decided_job }
import ./job { Decision }
import ./skipping { checklist_of, skippable, with_skip }

// The only uplink of a is in the wrong port, and the cable to b is unplanned.
fn job_after(ticks: Size) -> (Job, Checklist) {
  var job = Job(plan_text: "core: s\nspare: s:9 a:9\ns:1 a:1", report_text: "s:2 a:1\ns:5 b:1")
  survey = Survey(job.plan_text, job.report_text)
  job.decide(survey.findings[0].id(), :repair)
  job.decide(survey.findings[1].id(), :accept)
  for step in 0..ticks { job.set_ticked(step, true) }
  (job, make_checklist(survey.plan, survey.seen, job.marked(:repair, survey.findings)))
}

fn decisions_after(ticks: Size) -> List<Text>? {
  (job, list) = job_after(ticks)
  :kept(next) = keep_work(job, list) else return none
  expect not next.is_under_way()
  Survey(next.plan_text, next.report_text).findings.map(finding => {
    "{next.decision_on(finding)?.name else "undecided"} {finding.id()}"
  })
}

test "a temporary link that's still in is marked for repair" {
  expect decisions_after(1)
    == some(["repair a:1 s:1 => a:1 s:2", "repair  => a:9 s:9", "accept  => b:1 s:5"])
  expect decisions_after(3) == some(["repair  => a:9 s:9", "accept  => b:1 s:5"])
  expect decisions_after(4) == some(["accept  => b:1 s:5"])
}

test "work can't be kept while an end is hanging" { expect decisions_after(2) is none }

fn obstacle_to(job: Job, list: Checklist) -> Obstacle? {
  if keep_work(job, list) is :refused(obstacle) { obstacle } else { none }
}

// After each of four steps, which run a temporary cable, move an end, and take the cable out.
const around_a_temporary_link: List<Obstacle?> = [
  :temporary_link, :loose_end, :temporary_link, none,
]

test "work can't be kept while a temporary cable would hide that a device is a power strip" {
  plan = "core: s\nspare: s:9 pdu:Eth1\ns:1 pdu:mgmt0"
  var job = Job(plan_text: plan, report_text: "s:2 pdu:mgmt0")
  survey = Survey(job.plan_text, job.report_text)
  job.decide(survey.findings[0].id(), :repair)
  list = survey.checklist_for(survey.findings)
  for step, obstacle in around_a_temporary_link {
    job.set_ticked(step, true)
    expect obstacle_to(job, list) == obstacle
  }
}

fn cables_marked(job: Job, decision: Decision?) -> Set<Cable> {
  found = job.marked(decision, Survey(job.plan_text, job.report_text).findings)
  Set.of(found.flat_map(finding => finding.planned() + finding.seen()))
}

test "keeping the work from any tick starts from the row as it stands, and repairs nothing new" {
  set_time_limit(120s)
  var job = decided_job(each(-500..1000))
  survey = Survey(job.plan_text, job.report_text)
  list = survey.checklist_for(job.marked(:repair, survey.findings))
  var floor = Floor(survey.seen.cables), in_repair = cables_marked(job, :repair), borrowed = 0
  for at, chore in list.work.chores {
    job.set_ticked(at, true)
    floor.act(chore.step)
    in_repair.add(chore.step.cable)
    keeping = keep_work(job, list)
    if chore.is_temporary {
      borrowed += if chore.step.verb == :plug { 1 } else { -1 }
    }

    is_loose = floor.cords.any(cord => cord.size == 1)
    expect (keeping is :refused(:loose_end)) == is_loose
    if not is_loose and keeping is :refused(obstacle) {
      expect borrowed > 0 and obstacle == :temporary_link
    }

    :kept(next) = keeping else continue
    resurveyed = Survey(next.plan_text, next.report_text)
    expect resurveyed.report_problems.is_empty()
    expect Floor(resurveyed.seen.cables).layout() == floor.layout()
    expect in_repair.has_all(cables_marked(next, :repair))
    expect cables_marked(job, :accept).has_all(cables_marked(next, :accept))
    expect not cables_marked(next, none).has_any(in_repair)
  }
}

test "keeping the work doesn't make a device count as cut off in the finished row" {
  set_time_limit(120s)
  row = racked_row(each(-1500..0))
  var job = Job(plan_text: row.plan_text(), report_text: row.report_text())
  survey = Survey(job.plan_text, job.report_text)
  for finding in survey.findings { job.decide(finding.id(), :repair) }
  list = survey.checklist_for(survey.findings)
  finished = Floor(list.work.sequence.links)
  for at in 0..list.work.chores.size {
    job.set_ticked(Size(at), true)
    :kept(next) = keep_work(job, list) else continue
    carried = Row { ..row, seen: Survey(next.plan_text, next.report_text).seen }
    expect finished.connected(carried).has_all(finished.connected(row))
  }
}

// Five racks side by side, whose uplinks to s are in place or shifted by 10 or 20, and are decided
// at random. Repairing one can leave the two beside it looking like a bundle.
fn shelf_job(number: Int) -> Job {
  var rng = random.new(number), plan = "core: s t\n", report = ""
  for rack in 1..=5 {
    plan.add("t:{rack} r{rack}:2\ns:{rack} r{rack}:1\n")
    report.add("t:{rack} r{rack}:2\ns:{rack + 10 * rng.below(3)} r{rack}:1\n")
  }

  var job = Job(plan_text: plan, report_text: report)
  choices: List<Decision?> = [:repair, :accept, none]
  for finding in Survey(plan, report).findings { job.decide(finding.id(), choices[rng.below(3)]) }
  job
}

test "each cable's decision is kept with the work, unless it's now bound up with a different one" {
  set_time_limit(120s)
  number = each(0..1000)
  var job = if number % 2 == 0 { shelf_job(number) } else { decided_job(number / 2) }
  survey = Survey(job.plan_text, job.report_text)
  list = survey.checklist_for(job.marked(:repair, survey.findings))
  for at in 0..list.work.chores.size {
    job.set_ticked(Size(at), true)
    :kept(next) = keep_work(job, list) else continue
    for finding in Survey(next.plan_text, next.report_text).findings {
      for decision in Decision.all {
        was_so_decided =
          cables_marked(job, decision).has_all(Set.of(finding.planned() + finding.seen()))
        if was_so_decided { expect next.decision_on(finding) == decision }
        if decision == :accept and not was_so_decided {
          expect next.decision_on(finding) != decision
        }
      }
    }
  }
}

test "keeping the work leaves each skipped cable skipped, and skips no difference that has none" {
  set_time_limit(120s)
  number = each(0..1000)
  var job = if number % 2 == 0 { shelf_job(number) } else { decided_job(number / 2) }
  survey = Survey(job.plan_text, job.report_text)
  usual = checklist_of(job, survey)
  choices = skippable(usual, 0).values()
  if choices.is_empty() { return }

  chosen = choices[number / 2 % choices.size]
  job = with_skip(job, survey, usual, chosen, true) else panic("nothing is ticked")
  list = checklist_of(job, survey)
  for at in 0..list.work.chores.size {
    job.set_ticked(Size(at), true)
    :kept(next) = keep_work(job, list) else continue
    for finding in Survey(next.plan_text, next.report_text).findings {
      is_marked = next.decision_on(finding) == :repair
      expect next.skipped.has(finding.id())
        == (is_marked and cables_in([finding]).has_any(cables_in([chosen])))
      if finding.changes == chosen.changes { expect is_marked }
    }
  }
}

test "work can't be kept while a temporary link would pass for part of a skipped repair" {
  var visit = Visit("core: s / spare: s:9 a:9 / s:1 a:1 / s:3 a:3", "s:2 a:1")
  expect visit.skip("a:3")
  for obstacle in around_a_temporary_link {
    visit.tick(1)
    expect obstacle_to(visit.job, visit.list()) == obstacle
  }
}

test "a skipped repair that comes to look like one bundle with another is still skipped" {
  backups = "t:1 a:2 / t:2 b:2 / t:3 c:2"
  var visit = Visit(
    "core: s t / s:1 a:1 / s:2 b:1 / s:3 c:1 / {backups}",
    "s:11 a:1 / s:22 b:1 / s:13 c:1 / {backups}",
  )
  expect visit.survey.findings.size == 3 and visit.skip("a:1")
  visit.tick(2)
  :kept(next) = keep_work(visit.job, visit.list()) else panic("no end is loose")
  expect next.skipped.keys() == ["a:1 s:1, c:1 s:3 => a:1 s:11, c:1 s:13"]
}

test "keeping the work leaves the same cables unchecked, and can be done after any whole repair" {
  set_time_limit(120s)
  glimpse = glimpse_of(each(-700..2100))
  var job = Job(plan_text: glimpse.row.plan_text(), report_text: glimpse.report_text())
  survey = Survey(job.plan_text, job.report_text)
  list = survey.checklist_for(survey.findings)
  var floor = Floor(survey.seen.cables), begun = Set<Size>()
  for at, chore in list.work.chores {
    job.set_ticked(at, true)
    floor.act(chore.step)
    begun.add(chore.repair)
    :kept(next) = keep_work(job, list) else {
      expect list.work.chores[at + 1..].any(later => begun.has(later.repair))
      continue
    }

    resurveyed = Survey(next.plan_text, next.report_text)
    expect resurveyed.is_complete() and resurveyed.unchecked == glimpse.unchecked
    expect resurveyed.unaccounted.is_empty()
    expect Floor(resurveyed.seen.cables).layout() == floor.layout()
  }
}

test "keeping the work leaves ports assumed, until a table names them" {
  plan = pasted("core: a b / host: h / a:e1 h:e1 / b:e1 h:e2")
  address = "3cec.ef12.34a1 120"
  var job = Job(plan_text: plan, report_text: pasted("a# / e5 h {address} / b# / e1 h {address}"))
  survey = Survey(job.plan_text, job.report_text)
  for step in [0, 1] { job.set_ticked(Size(step), true) }
  :kept(kept) = keep_work(job, survey.checklist_for(survey.findings)) else panic("it's finished")
  for (more, assumed, differences) in [
    ("", "h:e1 h:e2", 0),
    ("a# / e1 h 3cec.ef12.34a1 120", "h:e1 h:e2", 0),
    ("h# / e1 a e1 120", "h:e2", 0),
    ("h# / e2 a e1 120 / e1 b e1 120", "", 1),
  ] {
    next = Survey(plan, kept.report_text + pasted(more))
    expect next.is_complete() and next.findings.size == differences
    expect next.assumed.map(end => end.label()).sorted().join(" ") == assumed
  }
}

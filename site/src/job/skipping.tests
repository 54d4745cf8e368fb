import json
import random
import ../compare/wording { headline }
import ../repair/as_read { act_out, read_copy }
import ../repair/sections { as_text }
import ../rules/cables { Cable }
import ../rules/random_rows { Row, glimpse_of, racked_row }
import ./decided_jobs { Visit }
import ./large_rows { large_row }
import ./plain_reports { four_slips, tangled_plan, tangled_report, three_leaves }

test "a repair that relied on a skipped one gets a temporary link, or else needs downtime" {
  (plan, report) = ("core: s / s:1 b:1 / s:2 c:1 / s:3 c:2", "s:7 c:1")
  var bare = Visit(plan, report), spared = Visit("spare: s:9 c:9 / {plan}", report)
  expect bare.commands()
    == ["Run a cable from b:1 to s:1", "Run a cable from c:2 to s:3", "Unplug s:7", "Plug into s:2"]
  bare.tick(1)
  expect bare.skip("c:2")
  expect bare.commands() == ["Run a cable from b:1 to s:1"] and bare.list().downtime.size == 1

  spared.tick(1)
  expect spared.skip("c:2")
  expect spared.commands()[1..] == [
    "Run a temporary cable from c:9 to s:9",
    "Unplug s:7",
    "Plug into s:2",
    "Remove the temporary cable between c:9 and s:9",
  ]
}

test "a repair that's put back needs downtime if its switch has been connected meanwhile" {
  var visit = Visit("core: s / a:1 b:1 / a:2 s:1", "a:1 b:5")
  expect visit.skip("b:5")
  visit.tick(1)
  expect visit.skip("b:5", is_skipped: false)
  expect visit.commands() == ["Run a cable from a:2 to s:1"] and visit.list().downtime.size == 1
}

test "a repair that's put back while an end is loose comes after that end is in" {
  var visit = Visit(three_leaves, four_slips)
  expect visit.skip("s1:Eth7")
  visit.tick(1)
  expect visit.skip("s1:Eth7", is_skipped: false)
  expect visit.commands()[..4]
    == ["Unplug s2:Eth9", "Plug into s2:Eth3", "Unplug s1:Eth7", "Plug into s1:Eth1"]
}

test "steps keep their order with no tick left, until a text, a decision or a skip is changed" {
  var visit = Visit(three_leaves, four_slips)
  (usual, for_la) = (visit.commands(), visit.list().repairs[0].id())
  expect visit.skip("s1:Eth7")
  visit.tick(1)
  expect visit.skip("s1:Eth7", is_skipped: false)
  unusual = visit.commands()
  visit.untick_last()

  // These change nothing.
  visit.job.set_plan(three_leaves)
  visit.job.set_report(four_slips)
  visit.job.decide(for_la, :repair)
  expect visit.commands() == unusual and unusual != usual

  match each("plan", "report", "decision", "skip") {
    "plan" => visit.job.set_plan("{three_leaves}\n")
    "report" => visit.job.set_report("{four_slips}\n")
    "decision" => {
      visit.job.decide(for_la, none)
      visit.job.decide(for_la, :repair)
    }
    else => expect visit.skip("s2:Eth9") and visit.skip("s2:Eth9", is_skipped: false)
  }

  expect visit.commands() == usual
}

test "a skip lasts through unticking, and until its own decision is changed" {
  var visit = Visit(three_leaves, four_slips)
  visit.tick(2)
  expect visit.skip("s2:Eth9")
  [skipped] = visit.list().skipped else panic("one repair is skipped")
  visit.job.decide(skipped.id(), :accept)
  visit.job.untick_all()
  visit.job.decide(skipped.id(), :repair)
  visit.job.decide(visit.list().repairs[0].id(), none)
  expect visit.list().skipped == [skipped]

  visit.job.decide(skipped.id(), each(some(job.Decision.accept), none))
  visit.job.decide(skipped.id(), :repair)
  expect visit.list().skipped.is_empty()
}

test "a skip ends when its difference is gone, but not while the report is being replaced" {
  (between, lasts) = each(
    ("", true),
    ("{four_slips}\nnonsense", true),
    (four_slips.replace("s1:Eth7", "s1:Eth1"), true),
    (four_slips.replace("s2:Eth9", "s2:Eth3"), false),
    (four_slips.replace("s2:Eth9", "s2:Eth8"), false),
  )

  var visit = Visit(three_leaves, four_slips)
  expect visit.skip("s2:Eth9")
  for report in [between, four_slips] {
    visit.job.set_report(report)
    end_skips_of_gone(edit visit.job)
  }

  expect visit.list().skipped.size == if lasts { 1 } else { 0 }
}

test "a repair can't be skipped once one that needs it is begun, and until then both stop" {
  var visit = Visit(tangled_plan, tangled_report), early = copy visit
  expect early.skip("s:2") and early.commands().is_empty() and early.list().downtime.size == 1

  visit.tick(each(1, 2, 3))
  expect skippable(visit.list(), visit.job.steps_done).size == 1 and not visit.skip("s:2")
}

// These rows have repairs whose steps are mixed, which about one in 7,000 does.
const mixed_rows = [-50_754, -38_841, 2624, 12_514, 12_515, 101_509, 118_594, 140_660, 158_638]

test "among mixed repairs, a skip is found as often when the ticks are out of the usual order" {
  set_time_limit(120s)
  var found = 0, refused = 0
  for number in mixed_rows {
    // Two more cables are missing, and one visit runs them the other way round.
    row = racked_row(number)
    plan = "{row.plan_text()}\n0:1 0:2\n0:5 0:6"
    var usual = Visit(plan, row.report_text()), unusual = copy usual
    first = usual.commands().find("Run a cable from 0:1 to 0:2") else panic("it's always safe")
    usual.tick(first + 2)
    unusual.tick(first)
    expect unusual.skip("0:1")
    unusual.tick(1)
    expect unusual.skip("0:1", is_skipped: false)
    unusual.tick(1)

    while usual.job.steps_done < usual.commands().size {
      done = usual.job.steps_done
      for _, finding in skippable(usual.list(), done) {
        var plain = copy usual, visit = copy unusual
        expect visit.try_skip(finding, true) == plain.try_skip(finding, true)
        if visit.job.skipped.is_empty() {
          refused += 1
          continue
        }

        expect visit.commands()[..done] == unusual.commands()[..done]
        act_out(
          Row { plan: visit.survey.plan, seen: row.seen },
          visit.survey.findings.filter(it => it != finding),
          read_copy(as_text(visit.survey.plan, visit.list(), 0)),
        )
        if up_to_a_break(usual.list().work.chores, done).size > done { found += 1 }
      }

      usual.tick(1)
      unusual.tick(1)
    }
  }

  expect found > 20 and refused > 10
}

// Ticks, unticks, skips and puts back at random, and acts out each checklist that comes of it.
fn wander(row: Row, report: Str, unchecked: [Cable], seed: Int) {
  var visit = Visit(row.plan_text(), report), rng = random.new(seed), skipped = Set<Text>()
  (first, usual) = (copy visit.job, visit.list().work.chores)
  var room = List<Text>(), is_usual = true
  for _ in 0..12 {
    (list, done) = (visit.list(), visit.job.steps_done)
    choices = skippable(list, done).values() + list.skipped
    match rng.below(5) {
      0 | 1 if done < list.work.chores.size => {
        room.push(visit.commands()[done])
        visit.tick(1)
        expect visit.list().work.chores == list.work.chores
      }
      2 if done > 0 => {
        _ = room.pop()
        visit.untick_last()
        expect visit.list().work.chores == list.work.chores
      }
      else => {
        if choices.is_empty() { continue }
        finding = choices[rng.below(choices.size)]
        if skipped.swap_remove(finding.id()) {
          expect visit.try_skip(finding, false)
        } else if visit.try_skip(finding, true) {
          skipped.add(finding.id())
        } else {
          expect ticked(visit.job, list).any(begun => {
            list.work.chores[done..].any(later => later.repair == begun.repair)
          })
        }

        if visit.job.skipped.size != list.skipped.size {
          is_usual = skipped.is_empty() and usual.starts_with(ticked(visit.job, visit.list()))
        }
      }
    }

    visit.job = json.try_decode<Job>(json.encode(visit.job)) else panic("a job reads back")
    now = visit.list()
    expect visit.commands()[..visit.job.steps_done] == room
    expect visit.job.plan_text == first.plan_text and visit.job.report_text == first.report_text
    expect visit.job.decisions == first.decisions
    expect Set.of(now.skipped.map(it => it.id())) == skipped
    if is_usual { expect now.work.chores == usual }

    made = visit.survey.findings.filter(it => not skipped.has(it.id()))
    sheet = read_copy(as_text(visit.survey.plan, now, 0))
    expect sheet.skipped == visit.survey.findings.filter(it => not made.has(it)).map(headline)
    act_out(row, made, sheet, unchecked)
  }
}

test "whatever is skipped and put back, the ticks stay, and a technician keeps the rules" {
  set_time_limit(120s)
  number = each(-300..600)
  row = racked_row(number)
  wander(row, row.report_text(), [], number)
}

test "with unchecked cables, the same is so whichever of them are there" {
  set_time_limit(120s)
  number = each(-210..420)
  glimpse = glimpse_of(number)
  wander(glimpse.row, glimpse.report_text(), glimpse.unchecked, number)
}

test "in a row of 720 cables, a bundle is put back after 319 ticks, with an end still loose" {
  set_time_limit(120s)
  var visit = Visit(large_row(20, false), large_row(20, true))
  bundle = skippable(visit.list(), 0)[0]
  expect visit.try_skip(bundle, true)
  without = visit.commands()
  visit.tick(319)
  expect without.size == 320 and visit.try_skip(bundle, false)
  whole = visit.commands()
  expect whole.size == 480 and whole.starts_with(without)
}

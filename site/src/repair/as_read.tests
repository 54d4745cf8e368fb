// Random rows, from the pasted texts to the words that a technician reads and acts on.
import ../compare/findings { Finding }
import ../compare/wording { headline }
import ../job/survey { Survey }
import ../rules/cables { Cable }
import ../rules/plan { Plan }
import ../rules/random_rows { Row, choices_of, glimpse_of, racked_row, row_named_by_role }
import ./checklist { make_checklist }
import ./floor { Floor, connected_through, doubtful_in }
import ./sections { as_text }
import ./technician { Technician, blanks }

// A checklist as it's read, from the screen or from the copy.
pub data Sheet {
  cut_off: Text? = none,
  not_known: Text? = none,
  steps: List<Text> = [],
  skipped: List<Text> = [],
  waiting: List<Text> = [],
  outages: List<Outage> = [],
}

pub data Outage { reason: Text, steps: List<Text> }

// A blank line begins each repair, and its first line is a heading.
pub fn read_copy(text: Str) -> Sheet {
  var sheet = Sheet { cut_off: cut_off_in(text.lines().map(line => Text(line))) }
  sheet.not_known = text.lines()
    .filter_map(it => blanks("Whether these are connected is not known: _.", it))
    .first()
    .map(it => it[0])
  var heading = ""
  for paragraph in text.split_text("\n\n").list()[1..] {
    lines = paragraph.lines()
    if lines[0] is "SKIPPED" | "WAITING" | "NEEDS DOWNTIME" {
      heading = lines[0]
    } else if heading == "SKIPPED" {
      expect lines.size == 1
      sheet.skipped.push(lines[0])
    } else if heading == "WAITING" {
      expect lines.size == 2 and blanks("At risk: _.", lines[1]) is not none
      sheet.waiting.push(lines[0])
    } else if heading == "NEEDS DOWNTIME" {
      steps = lines[2..].map(line => after("- ", line))
      sheet.outages.push(Outage { reason: lines[1], steps })
    } else {
      for line in lines[1..] {
        sheet.steps.push(after("[ ] {sheet.steps.size + 1}. ", line))
      }
    }
  }

  sheet
}

// The devices that one of these sentences says are already cut off.
pub fn cut_off_in(sentences: [Text]) -> Text? {
  sentences
    .filter_map(it => blanks("Already cut off in the report: _.", it))
    .first()
    .map(it => it[0])
}

fn after(mark: Str, line: Str) -> Text {
  line.strip_prefix(mark) else panic("“{line}” should begin with “{mark}”")
}

// The devices that go down and come back, those that stay down, and those that are not known and
// may go down.
data Harm { briefly: Set<Text> = Set(), for_good: Set<Text> = Set(), perhaps: Set<Text> = Set() }

fn harm_done(edit technician: Technician, steps: [Text]) -> Harm {
  before = technician.connected()
  var down = Set<Text>()
  for words in steps {
    technician.follow(words)
    down.add_all(before.difference(technician.connected()))
  }

  for_good = before.difference(technician.connected())
  Harm { briefly: down.difference(for_good), for_good }
}

// There's a technician for each choice of the unchecked cables, and the first has none of them.
fn harm_in_any_room(edit technicians: List<Technician>, steps: [Text]) -> Harm {
  known = technicians[0].connected()
  var harms = List<Harm>()
  for edit technician in technicians { harms.push(harm_done(edit technician, steps)) }
  down = Set.of(harms.flat_map(harm => harm.briefly.keys() + harm.for_good.keys()))
  Harm { ..harms[0], perhaps: down.difference(known) }
}

// What a repair is said to do straight after the checklist, and what more it does in its turn.
data Warning { alone: Harm = Harm {}, more: Harm = Harm {} }

table Sentence    | pattern: Str {
  strands         | "This would leave _ with no path to the core, even once it's finished."
  interrupts      | "This takes down _ for a moment, and no way round was found."
  interrupts_too  | "It also takes down _ for a moment."
  strands_more    | "After the repairs above it, it also leaves _ with no path to the core."
  interrupts_more | "After the repairs above it, it also takes down _ for a moment."
  endangers       | "Not known, and could go down with it: _."
  endangers_more  | "After the repairs above it, _ could go down with it too."
}

const advice: List<Text> = [
  "A free spare port on each side of the break would allow a temporary link.",
  "It can't lead through a host or a management port.",
  "A management switch can connect only a power strip or another of its kind.",
]

fn read_reason(plan: Plan, reason: Str) -> Warning {
  var warning = Warning {}
  for words in reason.replace(". ", ".\n").lines().filter(it => not advice.has(it)) {
    sentence = Sentence.all.first_where(it => blanks(it.pattern, words) is not none)
      else panic("the technician doesn't know what this means: {words}")
    devices = devices_in(plan, (blanks(sentence.pattern, words) else [])[0])
    match sentence {
      :strands => warning.alone.for_good = devices
      :interrupts | :interrupts_too => warning.alone.briefly = devices
      :strands_more => warning.more.for_good = devices
      :interrupts_more => warning.more.briefly = devices
      :endangers => warning.alone.perhaps = devices
      :endangers_more => warning.more.perhaps = devices
    }
  }

  warning
}

// Reads "a, b in rack R0 and c", which has to put each device in its own rack. A phrase that
// `is_brief` has to say just "rack R0" for all of a rack's devices.
fn devices_in(plan: Plan, phrase: Str, is_brief: Bool = false) -> Set<Text> {
  var devices = Set<Text>()
  for group in phrase.split_text(" and ") {
    if is_brief and group.strip_prefix("rack ") is some(whole) {
      for name in held_in(plan, whole) { expect devices.add(name) }
      continue
    }

    (names, rack) = group.cut_text(" in rack ")
    for name in names.split_text(", ") {
      expect devices.add(name) and plan.racks.get(name) == rack.map(it => Text(it))
    }

    if is_brief and rack is some(partial) { expect not devices.has_all(held_in(plan, partial)) }
  }

  devices
}

fn held_in(plan: Plan, rack: Str) -> Set<Text> {
  Set.of(plan.racks.keys().filter(name => plan.racks[name] == rack))
}

fn devices_said(plan: Plan, phrase: Text?, is_brief: Bool = false) -> Set<Text> {
  phrase.map(it => devices_in(plan, it, is_brief)) else Set()
}

// Follows a whole sheet, which should make just these repairs, but for any that it says wait. It's
// followed once for each choice of the unchecked cables.
pub fn act_out(row: Row, repairs: [Finding], sheet: Sheet, unchecked: [Cable] = []) {
  var technicians = choices_of(unchecked).map(there => Technician(row, there))
  ends = (row.plan.wiring.cables + row.seen.cables).flat_map(cable => [cable.a, cable.b])
  devices = Set.of(row.plan.racks.keys() + ends.map(end => end.device))
  maybe_up = Set.of(technicians.flat_map(it => it.connected().keys()))
  expect devices_said(row.plan, sheet.cut_off) == devices.difference(maybe_up)
  expect devices_said(row.plan, sheet.not_known, is_brief: true)
    == maybe_up.difference(technicians[0].connected())

  for edit technician in technicians {
    for words in sheet.steps {
      before = technician.connected()
      technician.follow(words)
      expect technician.connected().has_all(before)
    }

    expect technician.has_tidied_up()
  }

  finished = copy technicians
  for outage in sheet.outages {
    var first = copy finished
    alone = harm_in_any_room(edit first, outage.steps)
    in_turn = harm_in_any_room(edit technicians, outage.steps)
    down_alone = alone.briefly.union(alone.for_good)
    more = Harm {
      briefly: in_turn.briefly.difference(down_alone),
      for_good: in_turn.for_good.difference(alone.for_good),
      perhaps: in_turn.perhaps.difference(down_alone).difference(alone.perhaps),
    }

    expect read_reason(row.plan, outage.reason) == Warning { alone, more }
    expect technicians[0].has_tidied_up()
  }

  made = repairs.filter(it => not sheet.waiting.has(headline(it)))
  kept = row.seen.cables.filter(cable => not made.any(it => it.seen().has(cable)))
  expect technicians[0].floor.layout() == Floor(kept + made.flat_map(it => it.planned())).layout()
}

test "a technician who follows the copy keeps the rules, and makes the marked repairs" {
  set_time_limit(120s)
  number = each(-1500..3000)
  row = racked_row(number)
  survey = Survey(row.plan_text(), row.report_text())
  expect survey.plan_problems.is_empty() and survey.report_problems.is_empty()
  repairs = survey.findings.filter(it => (it.id().size + number / 2) % 7 != 0)
  copied = as_text(survey.plan, make_checklist(survey.plan, survey.seen, repairs), 0)
  act_out(row, repairs, read_copy(copied))
}

test "the rules are kept where patterns give the roles, whichever text has a device" {
  set_time_limit(120s)
  var row = row_named_by_role(each(-1500..2000))
  doubtful = doubtful_in(row)
  if connected_through(row, doubtful) != connected_through(row, Set()) {
    unsure = Survey(row.plan_text_by_patterns(), row.report_text())
    list = unsure.checklist_for(unsure.findings)
    expect list.work.chores.is_empty() and list.downtime.is_empty()
    row = row.with_planned(doubtful)
  }

  survey = Survey(row.plan_text_by_patterns(), row.report_text())
  expect survey.plan_problems.is_empty() and survey.report_problems.is_empty()
  copied = as_text(survey.plan, survey.checklist_for(survey.findings), 0)
  act_out(row, survey.findings, read_copy(copied))
}

test "with a few devices' tables, the copy is safe and true whichever unchecked cables are there" {
  set_time_limit(120s)
  glimpse = glimpse_of(each(-1000..2000))
  survey = Survey(glimpse.row.plan_text(), glimpse.report_text())
  expect survey.plan_problems.is_empty() and survey.report_problems.is_empty()
  expect survey.unchecked == glimpse.unchecked and survey.unaccounted == glimpse.unaccounted
  list = make_checklist(survey.plan, survey.seen, survey.findings, survey.unchecked)
  copied = as_text(survey.plan, list, 0)
  act_out(glimpse.row, survey.findings, read_copy(copied), glimpse.unchecked)

  offered = survey.checklist_for(survey.findings)
  if glimpse.unaccounted.is_empty() {
    expect as_text(survey.plan, offered, 0) == copied
  } else {
    expect offered.work.chores.is_empty() and offered.downtime.is_empty()
    expect offered.waiting.is_empty()
  }
}

// Random rows, from the pasted texts to the words that a technician reads and acts on.
import ../compare/findings { Finding }
import ../job/survey { Survey }
import ../rules/plan { Plan }
import ../rules/random_rows { Row, racked_row }
import ./checklist { make_checklist }
import ./floor { Floor }
import ./instructions { as_text }
import ./technician { Technician, blanks }

// A checklist as it's read, from the screen or from the copy.
pub data Sheet { steps: List<Text> = [], outages: List<Outage> = [] }
pub data Outage { reason: Text, steps: List<Text> }

// A blank line begins each repair, and its first line is a heading.
pub fn read_copy(text: Str) -> Sheet {
  var sheet = Sheet {}, is_downtime = false
  for paragraph in text.split_text("\n\n").list()[1..] {
    lines = paragraph.lines()
    if lines[0] == "NEEDS DOWNTIME" {
      is_downtime = true
    } else if is_downtime {
      steps = lines[2..].map(line => after("- ", line))
      sheet.outages.push(Outage { reason: lines[1], steps })
    } else {
      for line in lines[1..] {
        sheet.steps.push(after("[ ] {sheet.steps.size + 1}. ", line))
      }
    }
  }

  sheet
}

fn after(mark: Str, line: Str) -> Text {
  line.strip_prefix(mark) else panic("“{line}” should begin with “{mark}”")
}

// The devices that go down and come back, and those that stay down.
data Harm { briefly: Set<Text> = Set(), for_good: Set<Text> = Set() }

fn harm_done(edit technician: Technician, steps: [Text]) -> Harm {
  before = technician.connected()
  var down = Set<Text>()
  for words in steps {
    technician.follow(words)
    down.add_all(before.difference(technician.connected()))
  }

  for_good = before.difference(technician.connected())
  Harm { briefly: down.difference(for_good), for_good }
}

const stranding = "This would leave _ with no path to the core, even once it's finished."
const interrupting = "This takes down _ for a moment, and no way round was found."
const interrupting_too = "It also takes down _ for a moment."

const advice: List<Text> = [
  "A free spare port on each side of the break would allow a temporary link.",
  "It can't lead through a host or a management port.",
]

fn read_reason(plan: Plan, reason: Str) -> Harm {
  var harm = Harm {}
  for sentence in reason.replace(". ", ".\n").lines().filter(it => not advice.has(it)) {
    if blanks(stranding, sentence) is some([names]) {
      harm.for_good = devices_in(plan, names)
    } else if blanks(interrupting, sentence) is some([names]) {
      harm.briefly = devices_in(plan, names)
    } else if blanks(interrupting_too, sentence) is some([names]) {
      harm.briefly = devices_in(plan, names)
    } else {
      panic("the technician doesn't know what this means: {sentence}")
    }
  }

  harm
}

// Reads "a, b in rack R0 and c", which has to put each device in its own rack.
fn devices_in(plan: Plan, phrase: Str) -> Set<Text> {
  var devices = Set<Text>()
  for group in phrase.split_text(" and ") {
    (names, rack) = group.cut_text(" in rack ")
    for name in names.split_text(", ") {
      expect devices.add(name) and plan.racks.get(name) == rack.map(it => Text(it))
    }
  }

  devices
}

// Follows a whole sheet, which should make just these repairs.
pub fn act_out(row: Row, repairs: [Finding], sheet: Sheet) {
  var technician = Technician(row.plan, row.seen.cables)
  for words in sheet.steps {
    before = technician.connected()
    technician.follow(words)
    expect technician.connected().has_all(before)
  }

  expect technician.has_tidied_up()
  finished = copy technician
  for outage in sheet.outages {
    var first = copy finished
    expect read_reason(row.plan, outage.reason) == harm_done(edit first, outage.steps)
    for words in outage.steps { technician.follow(words) }
    expect technician.has_tidied_up()
  }

  kept = row.seen.cables.filter(cable => not repairs.any(it => it.seen().has(cable)))
  expect technician.floor.layout() == Floor(kept + repairs.flat_map(it => it.planned())).layout()
}

test "a technician who follows the copy keeps the rules, and makes the marked repairs" {
  set_time_limit(120s)
  number = each(0..3000)
  row = racked_row(number)
  survey = Survey(row.plan_text(), row.report_text())
  expect survey.plan_problems.is_empty() and survey.report_problems.is_empty()
  repairs = survey.findings.filter(it => (it.id().size + number / 2) % 7 > 0)
  copied = as_text(survey.plan, make_checklist(survey.plan, survey.seen, repairs), 0)
  act_out(row, repairs, read_copy(copied))
}

// Random rows, from the pasted texts to the words that a technician reads and acts on.
import ../compare/findings { Finding }
import ../job/survey { Survey }
import ../rules/random_rows { Row, racked_row }
import ./checklist { make_checklist }
import ./floor { Floor }
import ./instructions { as_text }
import ./technician { Technician, blanks }

// A checklist as it's read, from the screen or from the copy.
pub data Sheet { steps: List<Text> = [], outages: List<Outage> = [] }
pub data Outage { reason: Text, steps: List<Text> }

// A blank line begins each repair, and its first line is a heading.
pub fn read_copy(text: Str) -> Sheet {
  var sheet = Sheet {}, is_downtime = false
  for paragraph in text.split_text("\n\n").list()[1..] {
    lines = paragraph.lines()
    if lines[0] == "NEEDS DOWNTIME" {
      is_downtime = true
    } else if is_downtime {
      steps = lines[2..].map(line => after("- ", line))
      sheet.outages.push(Outage { reason: lines[1], steps })
    } else {
      for line in lines[1..] {
        sheet.steps.push(after("[ ] {sheet.steps.size + 1}. ", line))
      }
    }
  }

  sheet
}

fn after(mark: Str, line: Str) -> Text {
  line.strip_prefix(mark) else panic("“{line}” should begin with “{mark}”")
}

// Follows a whole sheet, which should make just these repairs.
pub fn act_out(row: Row, repairs: [Finding], sheet: Sheet) {
  var technician = Technician(row.plan, row.seen.cables)
  for words in sheet.steps {
    before = technician.connected()
    technician.follow(words)
    expect technician.connected().has_all(before)
  }

  expect technician.has_tidied_up()
  for outage in sheet.outages {
    for words in outage.steps { technician.follow(words) }
    expect technician.has_tidied_up()
  }

  kept = row.seen.cables.filter(cable => not repairs.any(it => it.seen().has(cable)))
  expect technician.floor.layout() == Floor(kept + repairs.flat_map(it => it.planned())).layout()
}

test "a technician who follows the copy keeps the rules, and makes the marked repairs" {
  set_time_limit(120s)
  number = each(0..3000)
  row = racked_row(number)
  survey = Survey(row.plan_text(), row.report_text())
  expect survey.plan_problems.is_empty() and survey.report_problems.is_empty()
  repairs = survey.findings.filter(it => (it.id().size + number / 2) % 7 > 0)
  copied = as_text(survey.plan, make_checklist(survey.plan, survey.seen, repairs), 0)
  act_out(row, repairs, read_copy(copied))
}

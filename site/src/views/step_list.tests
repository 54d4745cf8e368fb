// Random rows, loaded into the page, and acted out from what its screen and its copy say.
import json
import test_tabs { BrowserTab, css }
import ../compare/findings { find_all }
import ../job/job { Job }
import ../repair/as_read { Outage, Sheet, act_out, cut_off_in, read_copy }
import ../rules/random_rows { racked_row }
import ./visits { open_on }

with test_tabs

fn read_screen(tab: BrowserTab) -> Sheet {
  steps = sentences(tab.texts(css(".step .order, .step small")))
  expect tab.texts(css(".step .position")) == List.filled_by(steps.size, at => "{at + 1}")

  // Each reason is followed by its own steps.
  reasons = tab.texts(css(".reason"))
  var runs = List<List<Text>>()
  for text in tab.texts(css(".reason, .window .order, .window small")) {
    if reasons.has(text) { runs.push([]) }
    runs[runs.size - 1].push(text)
  }

  Sheet {
    cut_off: cut_off_in(tab.texts(css(".caution"))),
    steps,
    outages: runs.map(run => Outage { reason: run[0], steps: sentences(run[1..]) }),
  }
}

// An order and its detail are one step.
fn sentences(texts: [Text]) -> List<Text> { texts.chunks(2).map(pair => pair.join(". ")) }

test "a technician who follows the screen keeps the rules, and the copy says the same" {
  set_time_limit(120s)
  tab = open_on("Repair")
  var reasons = ""

  // In the last two, one downtime makes the next one worse.
  for number in List.filled_by(60, at => at - 20) + [984, 1403] {
    row = racked_row(number)
    var job = Job(plan_text: row.plan_text(), report_text: row.report_text())
    found = find_all(row.plan, row.seen)
    repairs = found[..min(found.size, 4)]
    for finding in repairs { job.decide(finding.id(), :repair) }
    if found.get(4) is some(finding) { job.decide(finding.id(), :accept) }
    tab.store(:local, "cables-job", json.encode(job))

    sheet = read_screen(tab)
    act_out(row, repairs, sheet)
    tab.click("Copy")
    expect read_copy(tab.copied() else "") == sheet
    for outage in sheet.outages { reasons.add(outage.reason) }
  }

  expect reasons.contains("After the repairs above it")
}
